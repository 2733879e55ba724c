section { display: flex; flex-direction: column; gap: 0.5rem }

.verdict {
  display: flex;
  align-items: center;
  gap: 0.5rem;
  margin: 0;
  padding: 0.4rem 0.7rem;
  border-radius: 8px;
  background: #2fa85024;
  color: var(--good);
  font-weight: 600;
}

.verdict.idle { background: var(--muted); color: var(--muted-foreground) }
.verdict.troubled { background: #f0503824; color: var(--bad) }

.scroller { max-height: 70vh; overflow-y: auto; scrollbar-width: thin; scroll-padding-bottom: 1.7rem }
ol { margin: 0; padding: 0; list-style: none }

/* This sticks to the bottom of the list, until the blank strip at its end comes up to cover it. */
.more {
  position: sticky;
  bottom: 0;
  display: flex;
  align-items: center;
  justify-content: center;
  gap: 0.3rem;
  height: 1.6rem;
  margin: -1.6rem 0 0;
  border-top: 1px solid var(--border);
  background: var(--muted);
  font-size: 0.8rem;
  font-weight: 600;
}

ol::after { content: ""; position: relative; z-index: 1; display: block; height: 1.6rem; background: var(--background) }
.spread button { flex: none }
li + li { border-top: 1px solid var(--border) }

li .plain {
  display: grid;
  grid-template-columns: auto minmax(0, 1fr);
  align-items: start;
  gap: 0 0.6rem;
  width: 100%;
  padding: 0.4rem 0.3rem;
  text-align: start;
  overflow-wrap: anywhere;
  outline-offset: -2px;
}

li .plain:hover { background: var(--muted) }
.remedy { margin: -0.2rem 0 0.4rem 2.25rem }

.pin {
  grid-row: span 3;
  width: 1.35rem;
  border-radius: 50%;
  background: var(--alarm);
  color: #fff;
  font: 700 0.75rem/1.35rem var(--font-sans);
  text-align: center;
}

/* A long list ends at the bottom of the window, so that its sign and its button stay in view. */
@media (min-width: 1180px) {
  section { flex: none; max-height: 100% }
}
