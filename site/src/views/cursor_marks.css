.between { position: absolute; inset-block: 2.1rem 1.9rem; border-inline: 1px solid var(--cursor); background: #7fd4ff0c; pointer-events: none; }

.cursor {
  bottom: calc(1.9rem - 4px);
  box-shadow: 0 0 0 2px #060b10;
  width: 1.7rem;
  height: 1.5rem;
  border-radius: 5px;
  background: var(--cursor);
  color: #06202e;
  font-weight: 700;
}
