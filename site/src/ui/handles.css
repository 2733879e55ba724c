/* The font's size undoes the zoom, so a handle is always the same size on the screen. */
.handles { position: absolute; inset: 0 }

button {
  position: absolute;
  width: 1.6em;
  height: 1.6em;
  min-height: 0;
  padding: 0;
  border-radius: 50%;
  font: inherit;
  translate: -50% -50%;
  background: radial-gradient(circle, var(--tool) 0.17em, #fff 0.19em 0.22em, transparent 0.25em);
  outline-offset: -0.2em;
  cursor: move;
  touch-action: none;
  transition: none;
}

button:hover, .lit { background-color: #0b6bcb2b }
button:focus-visible { outline-width: 0.14em }

@media (pointer: coarse) {
  button { width: 2em; height: 2em; background-size: 70% 70%; background-position: center; background-repeat: no-repeat }
}
