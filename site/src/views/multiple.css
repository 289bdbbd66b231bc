.panel { display: flex; align-items: center; gap: 1.5rem }
.story { flex: 1; min-width: 0; max-width: 22rem }
p { margin: 0; white-space: nowrap }
.caption { font: var(--label); letter-spacing: 0.1em; text-transform: uppercase }
.multiple { font: 700 clamp(2rem, 6vw, 3rem)/1 var(--font-heading); color: var(--bright-bronze) }
.source { display: flex; justify-content: space-between; align-items: baseline; gap: 0.5rem }
.readings { max-height: 7.5rem; margin: 0; padding: 0; overflow: auto; list-style: none }
.link { color: var(--bright-bronze) }

svg { display: block; width: 100% }
.band { fill: #dba75826; transition: x 0.4s, width 0.4s }
.axis { fill: none; stroke: #8d9188 }
text { font: 11px var(--font-heading); text-anchor: middle; fill: var(--chalk) }
circle { fill: transparent; stroke: var(--chalk); transition: cx 0.4s }
circle.counted { fill: var(--bright-bronze); stroke: var(--bench) }
