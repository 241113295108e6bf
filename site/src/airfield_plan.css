figure { overflow: hidden; margin: 0; border-radius: 0.9rem; background: #0b1a2a; color: #c3d5e6; print-color-adjust: exact }
figure > :global(div) { border: 0; background: none }

/* The zoom buttons go beside the caption, since in the picture's corner they could cover a marker. */
figure :global(.zoomable-buttons) { position: static; float: right; margin: 0.25rem 0.6rem 0.6rem 0 }

svg { display: block; width: 100%; height: auto; background: #0b1a2a }

/* In a crowded layout, --scale shrinks a marker with its outline and its label. */
text { font-size: calc(14px * var(--scale)); font-weight: 650; text-anchor: middle; dominant-baseline: central; pointer-events: none }

.scope circle { fill: #5aa9e60a; stroke: #26435f }
.scope line { stroke: #4a6d8e }
.scope text { fill: #8ba8c4; font-size: 12px; font-weight: 400 }
.scope .cab { fill: #16304a; stroke: #5d87ad; stroke-width: 2 }

.ray { stroke: #5fdc9c; stroke-width: 1.6; opacity: 0.75 }
.ray.dashed { stroke: #f5c451; stroke-dasharray: 5 5 }

.tether { stroke: #e4effa; stroke-width: calc(0.9px * var(--scale)) }
.true-place { fill: #e4effa }

.plan-desk rect { fill: #16304a; stroke: #5d87ad; stroke-width: calc(1px * var(--scale)); transition: fill 0.2s }
.plan-desk text { fill: #a6bfd6 }
.plan-desk.lit rect { fill: #d7ecff; stroke: #d7ecff }
.plan-desk.lit text { fill: #0b1a2a }

[data-tone] { --fill: #0b1a2a; --edge: var(--fill); --number: #0b1a2a }
[data-tone=plain] { --edge: #a6bfd6; --number: #e4effa }
[data-tone=seated] { --fill: #5fdc9c }
[data-tone=standing] { --fill: #f5c451 }
[data-tone=hidden], [data-tone=lost] { --fill: #d92d3a; --edge: #ff8a92; --number: white }
[data-tone=never_covered] { --edge: #ff8a92; --number: #ffb8bd }

/* An outline has to stay within the `reach` that marker_placement.stet leaves for it. */
.plan-point circle { fill: var(--fill); stroke: var(--edge); stroke-width: calc(2px * var(--scale)); transition: fill 0.2s, stroke-width 0.2s }
.plan-point text { fill: var(--number) }
.plan-point:is([data-tone=hidden], [data-tone=lost]) circle { stroke-width: calc(6px * var(--scale)); paint-order: stroke }
.plan-point[data-tone=never_covered] circle { stroke-dasharray: calc(4px * var(--scale)) calc(3px * var(--scale)) }

.plan-point.critical[data-tone] circle { fill: white; stroke: white; stroke-width: calc(2px * var(--scale)); stroke-dasharray: none }
.plan-point polygon { fill: var(--fill); stroke: #0b1a2a; stroke-width: calc(1.2px * var(--scale)); stroke-linejoin: round; pointer-events: none; transition: fill 0.2s }
.plan-point[data-tone=never_covered] polygon { stroke: var(--edge); stroke-width: calc(2px * var(--scale)); stroke-dasharray: calc(4px * var(--scale)) calc(3px * var(--scale)) }

figcaption { display: flex; flex-wrap: wrap; gap: 0.3rem 1.1rem; margin: 0; padding: 0.5rem 1rem 0.9rem; color: inherit; font-size: 0.82rem }
.legend { display: flex; align-items: center; gap: 0.4rem }
.legend::before { content: ""; width: 0.8rem; height: 0.8rem; border: 1.5px solid var(--edge); border-radius: 50%; background: var(--fill) }
.legend[data-tone=never_covered]::before { border-style: dashed }
.legend.critical::before { content: none }
.legend svg { width: 1rem; background: none }
.legend circle { fill: white }
.legend polygon { fill: var(--fill) }
