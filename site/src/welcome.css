.welcome {
  display: grid; grid-template-columns: repeat(auto-fit, minmax(min(100%, 22rem), 1fr));
  gap: 2.5rem; align-items: center; min-height: 70dvh;
}
h1 { font-size: clamp(2rem, 5vw, 3.25rem); line-height: 1.1 }
ul { display: grid; gap: 1rem; margin-block: .5rem; padding: 0 }
li { display: flex; gap: .85rem; margin: 0; font-size: 1.1em }
li :global(svg) { flex: none; width: 1.5rem; height: 1.5rem; color: var(--primary-text) }
