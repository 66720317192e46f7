.pairs { display: grid; gap: 1.25rem; padding: 0; list-style: none }
.pairs > li { display: grid; grid-template-columns: 1fr minmax(0, 24rem) 1fr; gap: .6rem 1.75rem; align-items: center; margin: 0 }
.film { display: grid; gap: .3rem; text-align: center }
.note { overflow-wrap: anywhere }
.note.first { text-align: end }
.name { font-size: .78rem; letter-spacing: .06em }
.words { font: 1.2rem/1.4 var(--font-heading); white-space: pre-line }

@media (width < 56rem) {
  .pairs > li { grid-template-columns: 1fr 1fr; align-items: start }
  .film { grid-area: 1 / 1 / 2 / 3 }
  .note.first { text-align: start }
}
