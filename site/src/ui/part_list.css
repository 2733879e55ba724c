section { display: flex; flex-direction: column; gap: 0.4rem; min-height: 14rem }
header { display: flex; align-items: center; flex-wrap: wrap }
.tally { margin-inline: 0.7rem auto }

ul {
  max-height: 60vh;
  margin: 0 -0.4rem;
  padding: 0;
  overflow-y: auto;
  scrollbar-width: thin;
  list-style: none;
  border-top: 1px solid var(--border);
}

li {
  display: grid;
  grid-template-columns: auto minmax(0, 1fr) 1.8rem 7.2rem 1.6rem;
  align-items: center;
  gap: 0.35rem;
  padding: 0.15rem 0.4rem;
  border-bottom: 1px solid var(--border);
}

li.selected { background: #f5a62324; box-shadow: inset 3px 0 var(--amber) }

.name, select { width: 100%; min-width: 0 }
li:not(:hover, .selected) :is(.name, select) { border-color: transparent; background-color: transparent; box-shadow: none }
.name { font-weight: 600 }
.name::placeholder { font-weight: 400; font-style: italic }
.dropped :is(.name, select) { color: var(--muted-foreground); font-weight: 400 }
.part-key { color: var(--key); font-weight: 700 }

/* Delete takes its room from the name, and only in the rows that have it. */
li:not(:has(button)) .name { grid-column: span 2 }
li button { grid-area: 1 / 3; width: 100%; min-width: 0; padding: 0; color: var(--muted-foreground) }
