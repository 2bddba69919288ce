.boundary, .split { position: absolute; inset-block: 2.1rem 1.9rem; width: 0; pointer-events: none; }

.boundary { border-left: 1px dashed #ffffffa0; }
.boundary.own { border-left: 2px solid var(--own); translate: -1px; }
.boundary span { position: absolute; top: 0.4rem; padding: 0 0.4rem; border-radius: 4px; background: var(--own); color: #1a0d30; font-weight: 600; white-space: nowrap; translate: -50%; }

.grip { top: 0.3rem; width: 14px; height: 1.6rem; border-radius: 4px; background: #dfe7e3; color: #101815; outline: none; }
.grip.own { background: var(--own); }
.grip :global(svg) { width: 14px; }

.split { border-left: 1px dotted var(--own); color: var(--own); }
.split :global(svg) { position: absolute; top: 1.6rem; max-width: none; border-radius: 50%; background: #060b10; translate: -50%; rotate: 90deg; }
