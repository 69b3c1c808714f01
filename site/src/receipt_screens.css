.outcome { flex: 1 1 16rem; max-width: none }

.paper { padding: clamp(1.25rem, 5vw, 2.5rem); border-top: 6px solid var(--primary) }
.paper hgroup p { font-size: .8em; letter-spacing: .12em; text-transform: uppercase }

.stamp {
  padding: .3rem .9rem; border: 3px double; border-radius: .4rem; rotate: -5deg;
  font-size: 1.1rem; letter-spacing: .12em; text-transform: uppercase;
}

.particulars {
  display: grid; grid-template-columns: max-content 1fr; gap: .4rem 1.5rem; align-items: baseline;
  margin: .5rem 0; padding-block: 1.25rem; border-block: 2px dashed var(--border);
}
.particulars dt { color: var(--muted-foreground) }
.particulars dd { margin: 0 }

@media print { .toolbar :is(button, .button) { display: none } }
