.plot {
  position: absolute;
  top: 1.6rem;
  height: 1.4rem;
  border: 2px solid #060b10;
  border-width: 0 1px;
  border-radius: 4px;
  background: #efe3c8;
  color: #2a2010;
  font-size: 12px;
  line-height: 1.4rem;
  text-align: center;
  pointer-events: none;
}

.plot span { display: block; padding-inline: 3px; overflow: hidden; text-overflow: ellipsis; white-space: nowrap; }
