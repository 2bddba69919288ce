ul { display: grid; gap: 0.8rem; margin: 0.25rem 0; padding: 0; }
li { display: flex; gap: 0.7rem; margin: 0; }
li :global(svg) { flex: none; width: 18px; height: 18px; margin-top: 2px; color: var(--primary-text); }
