figure { --level-height: 3.9rem; margin: 0; overflow-x: auto }

div {
  position: relative;
  min-width: calc(var(--columns) * 5rem);
  height: calc(var(--levels) * var(--level-height));
}

svg { display: block; width: 100%; height: 100% }
path {
  fill: none;
  stroke: color-mix(in srgb, var(--foreground) 28%, var(--background));
  stroke-width: 1.5;
  vector-effect: non-scaling-stroke;
}
path.mirror { stroke: var(--tint); stroke-width: 2 }

.node {
  position: absolute;
  top: calc((var(--level) + 0.5) * var(--level-height));
  left: calc(var(--across) * 100%);
  width: max-content;
  max-width: calc(100% / var(--columns) - 0.5rem);
  padding: 0.25rem 0.55rem;
  border: 1px solid color-mix(in srgb, var(--foreground) 22%, var(--background));
  border-radius: 0.6rem;
  background: var(--background);
  font-size: 0.75rem;
  line-height: 1.2;
  text-align: center;
  translate: -50% -50%;
}
.node span { display: -webkit-box; overflow: hidden; overflow-wrap: anywhere; -webkit-box-orient: vertical; -webkit-line-clamp: 2 }
.node.mirror { border-color: var(--tint); background: color-mix(in srgb, var(--tint) 11%, var(--background)) }
.goal { font-weight: 600 }
