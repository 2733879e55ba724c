section { display: grid; gap: 0.6rem }

.blueprint { border-radius: 8px; overflow: hidden }

svg {
  display: block;
  box-sizing: border-box;
  width: 100%;
  height: clamp(250px, 34vh, 420px);
  /* The zoom buttons sit in the padding at the bottom. */
  padding: 6px 0 36px;
  background:
    linear-gradient(#ffffff0a 1px, transparent 0) 0 0 / 16px 16px,
    linear-gradient(90deg, #ffffff0a 1px, transparent 0) 0 0 / 16px 16px,
    #123a5e;
}

.shape { cursor: pointer }
path { fill: none; vector-effect: non-scaling-stroke; stroke-linejoin: round }
.reach { stroke: transparent; stroke-width: 9 }
.closed .reach { fill: transparent; stroke-width: 0 }

.line { stroke: #6f9bc2; stroke-width: 1; transition: fill 0.12s }
.as-doorway .line { stroke-width: 4 }
.kept .line { stroke: #fff; stroke-width: 2 }
.kept.as-area .line { fill: #ffffff17 }
.kept.as-route .line { stroke-dasharray: 6 4 }
.kept.as-doorway .line { stroke: #6fe0c8; stroke-width: 4 }
.kept.as-landmark.closed .line { fill: #fff }

.shape:hover .line, .shape.shape.selected .line { stroke: var(--amber) }
.shape.closed:hover .line { fill: #f5a62326 }
.shape.closed.selected .line { fill: #f5a62359 }
