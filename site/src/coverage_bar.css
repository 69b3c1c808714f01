.headline { color: var(--muted-foreground) }
.headline strong { font-size: 1.6rem; color: var(--foreground) }

.bar { display: flex; gap: 2px; height: .85rem; overflow: hidden; border-radius: .3rem; print-color-adjust: exact }
.bar:not(:has(span)) { background: var(--muted) }
.bar span { min-width: 3px; background: var(--standing) }

.legend { display: flex; flex-wrap: wrap; gap: .3rem 1.1rem; margin: 0; padding: 0; font-size: .9em }
.legend li { margin: 0 }
