section { display: grid; gap: 0.6rem }

ul {
  display: grid;
  grid-template-columns: repeat(auto-fill, minmax(215px, 1fr));
  gap: 0.5rem;
  margin: 0;
  padding: 0;
  list-style: none;
}

li {
  display: grid;
  grid-template-columns: 46px minmax(0, 1fr);
  align-items: center;
  align-content: start;
  gap: 0.2rem 0.4rem;
  padding: 0.4rem 0.5rem;
  border-radius: 8px;
  background: var(--background);
}

svg.ink { width: 100%; stroke: currentColor }
strong { overflow: hidden; text-overflow: ellipsis; white-space: nowrap }
input, select { width: 100%; min-width: 0; text-overflow: ellipsis }
input { padding-inline: 0; color: var(--key); font-weight: 700; text-align: center }
p { grid-column: span 2; margin: 0; font-size: 0.8rem }

@media (pointer: fine) {
  input, select { height: 1.7rem; min-height: 0; padding-block: 0; font-size: 0.8rem }
}
