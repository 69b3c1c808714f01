.periods { margin: 0; padding: 0; list-style: none }
.periods li {
  display: grid; grid-template-columns: 1fr 1fr; gap: .5rem 1.5rem; align-items: start;
  margin: 0; padding-block: .75rem; border-top: 1px solid var(--border); break-inside: avoid;
}
.periods li:last-child { padding-bottom: 0 }
.periods small { display: block; color: var(--muted-foreground) }

@media screen and (max-width: 40rem) { .periods li { grid-template-columns: 1fr } }

@media print {
  button { display: none }
  .purpose { break-inside: auto }
  .purpose hgroup { break-inside: avoid; break-after: avoid }
}
