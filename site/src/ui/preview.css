header { display: flex; align-items: center; justify-content: space-between; gap: 1rem }

.mount { margin: 0 auto; border-radius: 3px; box-shadow: 0 1px 2px #0003, 0 8px 24px #3b2a0a26 }
.mount + .mount { margin-top: 1rem }
.mount.upright { max-width: 56vh }

.reading {
  fill: #b4380c;
  font: 700 33px var(--font-sans);
  text-anchor: middle;
  letter-spacing: 3px;
}
