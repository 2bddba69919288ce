ol { margin: 0; padding: 0; list-style: none; }
li { display: grid; grid-template-columns: minmax(0, 1fr); gap: 0.5rem; margin: 0; padding-block: 0.75rem; border-top: 1px solid var(--border); }

.visit { display: grid; grid-template-columns: repeat(2, minmax(0, 1fr)); gap: 0.2rem 0.5rem; width: 100%; padding: 0; text-align: start; }
.title { grid-column: 1 / -1; display: flex; align-items: baseline; justify-content: space-between; }
.title b { color: var(--primary-text); font-size: 1.1rem; text-decoration: underline; }
.state { color: var(--stop); font-weight: 600; }
.side small { display: block; color: var(--muted-foreground); }
.answered .state { color: var(--own); font-weight: 400; }
.pair :global([aria-pressed="true"]) { background: var(--own); color: #1a0d30; }
