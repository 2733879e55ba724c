@import "stet/look";

@palette { color: #17507f; gray: warm }

:root {
  --font-size: 14px;
  --font-heading: "Iowan Old Style", Charter, Georgia, "Liberation Serif", serif;
  --desk: light-dark(#ece6da, #262320);
  --amber: #f5a623;
}

h2 { display: flex; align-items: center; gap: 0.5rem; margin: 0; font-size: 1.2rem }

.step {
  display: grid;
  place-items: center;
  width: 1.4rem;
  height: 1.4rem;
  border-radius: 50%;
  background: var(--primary);
  color: var(--primary-foreground);
  font: 600 0.8rem var(--font-sans);
}

.ink { fill: none; stroke: #000; stroke-linecap: round }
