@import "stet/look";

@palette { color: #2f4b8f; gray: warm }

:root {
  --font-size: 15px;
  --font-heading: "Iowan Old Style", Charter, "Bitstream Charter", Georgia, serif;
  --growth: #e9a820;
}

main { overflow-wrap: anywhere }
.reading-column { width: 100%; max-width: 48rem; margin-inline: auto }
.short-form { max-width: 28rem }
.long-form { max-width: 46rem }
.names-field { display: grid; gap: .4rem }

/* An editor's own words keep their line breaks. */
.written { white-space: pre-wrap; max-width: 70ch }

.purpose h2 { font-size: 1.25rem }

.with-aside { display: grid; grid-template-columns: minmax(0, 1fr) 17rem; gap: 2.5rem; align-items: start }
@media (max-width: 56rem) { .with-aside { grid-template-columns: minmax(0, 1fr) } }

.sign-in { width: 100%; max-width: 24rem; margin-inline: auto }
.signed-out { visibility: hidden }
.sign-in-again { width: 26rem; border: 0; background: none; box-shadow: none }
.sign-in-again[open] { display: grid; gap: 1rem }
.sign-in-again > .row { order: -1 }
.sign-in-again::backdrop { background: var(--background) }
fieldset[name=code] { display: contents }
