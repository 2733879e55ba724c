.preview { display: grid; gap: 0.6rem }
header { display: flex; align-items: center; justify-content: space-between; gap: 1rem }

.mount { margin: 0 auto; border-radius: 3px; box-shadow: 0 1px 2px #0003, 0 8px 24px #3b2a0a26 }
.mount + .mount { margin-top: 1rem }
.mount.upright { max-width: 51vh }

/* The frame would otherwise shrink round the sheet, which has no width of its own. */
.mount :global(.zoomable-fit) { width: 100% }
.sheet { position: relative }

/* The zoom buttons go under the sheet, where they hide none of it. */
.mount :global(div:has(> button):not(.handles)) { inset: calc(100% + 0.4rem) 0 auto auto }
