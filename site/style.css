@import "stet/look";

@palette { color: #2f4b8f; gray: warm }

:root {
  --font-size: 15px;
  --font-heading: "Iowan Old Style", Charter, "Bitstream Charter", Georgia, serif;
  --growth: #e9a820;
}

main { overflow-wrap: anywhere }
.reading-column { width: 100%; max-width: 50rem; margin-inline: auto }
.grow { flex-grow: 1 }
.short-form { max-width: 28rem }
.own-name { max-width: 12rem; overflow: hidden; text-overflow: ellipsis }
.names-field { display: grid; gap: .4rem }

/* An editor's own words keep their line breaks. */
.written { white-space: pre-wrap; max-width: 70ch }

.card.stack > :is(p, header, hgroup, footer, h2) { margin-block: 0 }
.card h2 { font-family: var(--font-heading); font-size: 1.35rem }
a.row-link { color: var(--primary-text); font-weight: 600 }
.alert { max-width: none }
.stats { margin-block: 1.75rem }

.with-aside { display: grid; grid-template-columns: minmax(0, 1fr) 17rem; gap: 2.5rem; align-items: start }
@media (max-width: 56rem) { .with-aside { grid-template-columns: minmax(0, 1fr) } }

.card-grid { display: grid; grid-template-columns: repeat(auto-fill, minmax(min(100%, 26rem), 1fr)); gap: 1rem }

.standing-covered { --standing: light-dark(#2c8560, #4cb88b) }
.standing-outgrown { --standing: var(--growth) }
.standing-unanswered { --standing: light-dark(#d3cfc8, #57534e) }
.standing-declined { --standing: light-dark(#66759a, #8e9dc4) }
.standing-withdrawn { --standing: light-dark(#a8405a, #de7891) }
.standing { display: inline-flex; align-items: center; gap: .4rem; white-space: nowrap }
.standing::before { content: ""; width: .65em; height: .65em; border-radius: 50%; background: var(--standing) }

/* A printed record names only its customer, and not whoever printed it. */
@media print { .shell:has(.record) > header { display: none } }

.sign-in { width: 100%; max-width: 24rem; margin-inline: auto }
.signed-out { visibility: hidden }
.sign-in-again { width: 26rem; border: 0; background: none; box-shadow: none }
.sign-in-again[open] { display: grid; gap: 1rem }
.sign-in-again > .row { order: -1 }
.sign-in-again::backdrop { background: var(--background) }
fieldset[name=code] { display: contents }
