.film button { display: flex; flex-direction: column; align-items: stretch; justify-content: start; gap: .2rem; width: 100%; height: 6.75rem; padding: .45rem .6rem; border-radius: 3px; text-align: start; white-space: normal; color: inherit; background: #3a2f29 }
.film button:hover { filter: brightness(1.2) }
.film button.noted { color: #1c1410; background: linear-gradient(140deg, color-mix(in srgb, var(--turn-fill) 35%, white), var(--turn-fill)) }
.noted .edge-print { color: inherit }
.subject { display: -webkit-box; overflow: hidden; font-size: .85rem; line-height: 1.25; overflow-wrap: anywhere; -webkit-box-orient: vertical; -webkit-line-clamp: 4 }
