.picture-bar { display: flex; flex-wrap: wrap; align-items: center; gap: 0.5rem 1.25rem; padding: 0.5rem 0.75rem; }
label { font-size: 0.9rem; }

.key { display: flex; flex-wrap: wrap; gap: 0.25rem 1rem; margin: 0 0 0 auto; padding: 0; color: var(--muted-foreground); font-size: 12px; }
.key li { display: flex; align-items: center; gap: 0.35rem; margin: 0; }
.key i { width: 9px; height: 9px; border-radius: 5px; }
.key .ground { background: #e09a55; }
.key .treetop { background: #fff; }
.key .uncertain { border: 1.5px solid var(--uncertain); }
.key .stop { width: 8px; height: 8px; border-radius: 0; background: var(--stop); rotate: 45deg; }

/* These are the colors of the ramp in picture/shading.stet. */
.key .ramp { width: 4rem; background: linear-gradient(90deg, #4257a0, #2f8cc4, #1fa79b, #4fcb72, #b4e04f, #fbe98a, #fff8e0); }

@media (width < 34rem) {
  .key { margin: 0; }
  .key .wide-only { display: none; }
}
