@import "stet/look";

/* The red of a darkroom's safelight, on warm paper. */
@palette { color: #b8321f; gray: warm }

:root {
  --font-heading: "Iowan Old Style", "Palatino Linotype", Palatino, Georgia, serif;
  --font-edge: ui-monospace, Menlo, Consolas, "Liberation Mono", monospace;
  --font-size: 15px;
  --background: light-dark(#faf6ef, #171311);
  --film: #241c18;
  --edge-print: #f6b75a;
}

h1 { font-size: 2.1rem }
h2, h3 { font-family: var(--font-heading) }
h2 { font-size: 1.45rem }
h3 { font-size: 1.2rem }
main.flow:not(.narrow) { max-width: 72rem }

/* These show what people typed, which may be one long word, such as a link. */
hgroup, dialog, .uploads { overflow-wrap: anywhere }
.uploads { max-width: 100% }

/* Each turn has a color, which follows that photographer through every screen. */
.first { --turn: light-dark(#9a5406, #f6b75a); --turn-fill: #f59e2b }
.second { --turn: light-dark(#0a6c79, #62d2e0); --turn-fill: #2bb8c9 }

.brand { display: flex; align-items: center; gap: .6rem; font: 600 1.15rem var(--font-heading); color: inherit; text-decoration: none }
.brand svg { width: 2rem; height: 1.25rem; isolation: isolate }
.brand circle { fill: var(--turn-fill); mix-blend-mode: multiply }
.account-link { text-decoration: none }

/* A length of film, with sprocket holes along both edges. */
.film {
  --holes: linear-gradient(90deg, transparent 5px, var(--background) 5px 13px, transparent 13px);
  padding: 24px 10px;
  border-radius: 4px;
  color: #f5ece0;
  background: var(--holes) 0 7px / 18px 10px round no-repeat, var(--holes) 0 calc(100% - 7px) / 18px 10px round no-repeat, var(--film);
}
.edge-print { font: 600 .75rem var(--font-edge); color: var(--edge-print) }
.scan { display: block; width: 100%; border-radius: 3px }
dialog.loupe { width: min(52rem, 94vw); max-width: none }
.loupe .scan { max-height: 66vh; object-fit: contain }

.contact-sheet { display: grid; grid-template-columns: repeat(6, minmax(0, 1fr)); row-gap: .6rem; padding: 0; list-style: none }
.contact-sheet > .film { margin: 0; padding-inline: 4px; border-radius: 0 }
@media (width < 56rem) { .contact-sheet { grid-template-columns: repeat(3, minmax(0, 1fr)) } }

.tiles { display: grid; grid-template-columns: repeat(auto-fill, minmax(min(24rem, 100%), 1fr)); gap: 1rem; padding: 0; list-style: none }
.tiles > li { margin: 0; overflow-wrap: anywhere }
.tiles:empty { display: none }
.short-form { max-width: 32rem }
.field-row { display: grid; grid-auto-flow: column; grid-auto-columns: 1fr; gap: .75rem; align-items: start }

.with-aside { display: grid; grid-template-columns: minmax(0, 1fr) 23rem; gap: 1.5rem; align-items: start; overflow-wrap: anywhere }
@media (width < 56rem) { .with-aside { grid-template-columns: minmax(0, 1fr) } }
main > section ~ .with-aside { margin-top: 3rem }
.roll-card { color: inherit; text-decoration: none }
.roll-card:hover { border-color: var(--primary) }

.name { color: var(--turn); overflow-wrap: anywhere }
.next-step { --gap: 1.25rem }
.advice { font-size: 1.05rem }
.parcel-label { display: grid; padding: .8rem 1.1rem; border: 2px dashed var(--border); border-radius: var(--radius); background: var(--background) }
.parcel-label address { font: .95rem/1.5 var(--font-edge); white-space: pre-line }
.film-facts { display: grid; text-align: center }
.history { display: grid; gap: .5rem; padding: 0; list-style: none }
.history li { display: grid; grid-template-columns: 1fr auto; column-gap: 1rem; align-items: baseline; margin: 0 }
.history q { grid-column: 1 / -1; font-style: italic; color: var(--muted-foreground); white-space: pre-line }

.choices { display: grid; gap: .4rem }
.choices label { width: 100%; padding: .55rem .75rem; border: 1px solid var(--border); border-radius: var(--radius) }
.choices label:has(:checked) { border-color: var(--primary); background: color-mix(in srgb, var(--primary) 5%, transparent) }
.choices label small { display: block; color: var(--muted-foreground) }

.speed-scale { display: flex; overflow: hidden; border-radius: 4px; font: .7rem var(--font-edge); white-space: nowrap }
.speed-scale span { flex: auto; padding-block: .45rem; text-align: center; color: var(--muted-foreground); background: var(--muted) }
.speed-scale .accepted { color: var(--edge-print); background: #0b0908 }

.sign-in { width: 100%; max-width: 24rem; margin-inline: auto }
.signed-out { visibility: hidden }
.sign-in-again { width: 26rem; border: 0; background: none; box-shadow: none }
.sign-in-again[open] { display: grid; gap: 1rem }
.sign-in-again > .row { order: -1 }
.sign-in-again::backdrop { background: var(--background) }
fieldset[name=code] { display: contents }
