.handle { position: absolute; display: grid; place-items: center; translate: -50%; cursor: col-resize; touch-action: none; }

/* The grip can be taken a little outside what's drawn of it. */
.handle::before { content: ""; position: absolute; inset: -6px; }
