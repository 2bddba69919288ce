#measure { font-size: 0.9rem; }

.choices { display: grid; gap: 3px; }
.choices button { justify-content: start; gap: 0.45rem; width: 100%; font-weight: 400; }
.choices b { width: 16px; flex: none; border-radius: 50%; background: #fff; color: #060b10; font-size: 11px; line-height: 16px; }
.choices .lesser b { background: var(--own); }
