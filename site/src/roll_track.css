.track { display: grid; grid-template-columns: repeat(6, minmax(0, 1fr)); padding: .4rem 0 0; list-style: none; isolation: isolate }
li { position: relative; display: grid; justify-items: center; align-content: start; gap: .5rem; margin: 0; color: var(--muted-foreground) }
li + li::before { content: ""; position: absolute; z-index: -1; top: 1.05rem; inset-inline-end: 50%; width: 100%; border-top: 2px dashed var(--border) }
li.reached::before { border-top: 2px solid var(--muted-foreground) }
.dot { display: grid; place-items: center; width: 2.2rem; height: 2.2rem; border-radius: 50%; background: var(--muted) }
.reached .dot { color: var(--background); background: var(--turn, var(--foreground)) }
.label { max-width: 100%; overflow: hidden; font-size: .82rem; text-overflow: ellipsis; white-space: nowrap }
small { margin-top: -.4rem; font-size: .7rem; text-align: center }
[aria-current] { color: var(--foreground); font-weight: 600 }
[aria-current] .dot { outline: 2px solid var(--turn, var(--foreground)); outline-offset: 3px }
