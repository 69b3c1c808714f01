.history { margin: 0; padding: 0; list-style: none }
.history li {
  display: grid; grid-template-columns: 1fr auto; gap: .2rem; align-items: baseline;
  margin: 0; padding: .6rem 0 .6rem 1rem; border-inline-start: 2px solid var(--border);
}
.history li.shown { border-color: var(--primary) }
.history a { font-weight: 600 }
.history p { grid-column: 1 / -1; font-size: .9em }
