footer { padding-top: 1rem; border-top: 1px solid var(--border) }
footer p { flex: 1 1 16rem; font-size: .9em }
footer a { white-space: nowrap }

.answers { display: grid; grid-template-columns: 1fr 1fr; gap: .5rem; flex: 0 1 18rem }
.answers > * { min-height: 2.6rem }
.answers button { border: 1px solid; color: var(--primary-text); font-weight: 600 }
.answers button:not(:hover) { background: none }
.given {
  display: flex; align-items: center; justify-content: center; gap: .4rem;
  border-radius: var(--radius); font-weight: 600;
  background: color-mix(in oklab, currentColor 12%, transparent);
}

@media (max-width: 40rem) { .answers { flex-grow: 1 } }
