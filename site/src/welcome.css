.hero { display: grid; grid-template-columns: 1fr 24rem; gap: 4rem; align-items: center; padding-block: 2rem }
h1 { font-size: clamp(2rem, 4.5vw, 3.25rem); line-height: 1.08 }
.lead { font-size: 1.15rem; color: var(--muted-foreground) }

.samples { display: grid; grid-template-columns: repeat(3, 1fr); gap: .5rem }
.samples svg { width: 100%; height: auto; border-radius: 3px; background: #0b0908; isolation: isolate }
.exposure { mix-blend-mode: screen }

.steps { display: grid; grid-template-columns: repeat(3, 1fr); gap: 2rem; padding: 0; list-style: none }
.steps li { margin: 0; padding-top: 1rem; border-top: 3px solid var(--turn, var(--primary)) }
.steps p { margin-top: .4rem; color: var(--muted-foreground) }

@media (width < 56rem) {
  .hero, .steps { grid-template-columns: 1fr; gap: 1.75rem; padding-block: 0 }
}
