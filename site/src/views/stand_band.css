.band { grid-row: 1; position: relative; height: 2.1rem; }

.name {
  position: absolute;
  inset-block: 0;
  display: block;
  min-height: 0;
  padding: 0;
  border-radius: 0;
  background: color-mix(in srgb, currentColor 13%, transparent);
  box-shadow: inset 0 2px currentColor;
  container-type: inline-size;
  overflow: clip;
  text-align: center;
  white-space: nowrap;
  outline-offset: -2px;
}

.name:hover { background: color-mix(in srgb, currentColor 22%, transparent); }
.name[aria-pressed="true"] { background: color-mix(in srgb, currentColor 32%, transparent); }
.name span { color: var(--foreground); }
.name small { margin-left: 0.4rem; color: var(--foreground); opacity: 0.75; }

@container (width < 17rem) { .name small { display: none; } }
@container (width < 8.5rem) { .name span { display: none; } }
