.terms { display: grid; grid-template-columns: 3fr 3fr 2fr; gap: 1rem 1.5rem; margin: 0 }
dt {
  display: flex; align-items: center; gap: .4rem; margin-bottom: .3rem;
  font-size: .85em; color: var(--muted-foreground);
}
dd { margin: 0; font-weight: 500 }
ul { display: grid; gap: .2rem; margin: 0; padding: 0; list-style: none }
li { margin: 0 }

@media (max-width: 40rem) { .terms { grid-template-columns: 1fr } }

ins {
  padding: .05rem .3rem; margin-inline-start: -.3rem; border-radius: .25rem; text-decoration: none;
  color: inherit; background: color-mix(in oklab, var(--growth) 30%, transparent);
}
del, small { display: inline; font-weight: 400; color: var(--muted-foreground) }
