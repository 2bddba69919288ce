.between { position: absolute; inset-block: 2.1rem 1.5rem; border-inline: 1px solid var(--cursor); background: #7fd4ff0c; pointer-events: none; }

.cursor {
  bottom: 2px;
  width: 1.7rem;
  height: 1.5rem;
  border-radius: 5px;
  background: var(--cursor);
  color: #06202e;
  font-weight: 700;
}
