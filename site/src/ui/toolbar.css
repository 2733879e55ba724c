header {
  display: flex;
  flex-wrap: wrap;
  align-items: center;
  gap: 0.7rem;
  padding: 0.65rem 1.1rem;
  border-bottom: 1px solid var(--border);
}

hgroup { flex: 1 1 15rem; display: block }
h1 { margin: 0; font: 700 1.4rem/1.15 var(--font-heading) }
.buttons { display: flex; flex-wrap: wrap; gap: 0.4rem }
