.entry {
  --pen: var(--faded);
  --page: calc((100% - var(--gutter)) / 2);
  display: grid;
  grid-template:
    "waxes leaders castings controls" auto
    "remark . choices choices" auto
    "fresh . choices choices" auto
    / var(--page) var(--gutter) minmax(0, 1fr) var(--controls);
  scroll-margin: 30vh;
  break-inside: avoid;
}

.tied { --pen: var(--pencil) }
.flagged, .left-over { --pen: var(--wax) }
.set-aside { --pen: var(--faded) }
.awaited { --pen: var(--plum) }
.confirmed { --pen: var(--bronze) }

/* The wash runs a little into the margins, as a highlighter would. */
.tied, .flagged, .left-over {
  margin-inline: -0.6rem;
  padding-inline: 0.6rem;
  background: color-mix(in srgb, var(--pen) 8%, transparent);
}

.waxes, .castings { display: grid; grid-auto-rows: 1fr }
.waxes, .castings, .controls { border-top: 1px solid var(--rule) }
.waxes { grid-area: waxes }
.castings { grid-area: castings }
.fresh { grid-area: fresh }
.choices { grid-area: choices }

.controls {
  grid-area: controls;
  display: flex;
  align-items: center;
  justify-content: end;
  gap: 0.3rem;
}

.absent, .remark { margin: 0; font-style: italic; color: var(--pen) }
.absent { align-self: center; padding-block: 0.5rem }
.remark { grid-area: remark; padding: 0.2rem 0 0.6rem; line-height: 1.3 }

.leaders { grid-area: leaders; position: relative; display: grid; place-items: center; align-content: center }
.leaders svg { position: absolute; inset: 0; width: 100%; height: 100% }

.leaders path {
  fill: none;
  stroke: var(--pen);
  stroke-width: 1.3;
  stroke-dasharray: 4 3;
  vector-effect: non-scaling-stroke;
}

.confirmed path { stroke-width: 2.5; stroke-dasharray: none; stroke-linecap: round }

.evidence, .close {
  position: relative;
  padding: 0.05rem 0.45rem;
  border: 1px solid var(--pen);
  border-radius: 1rem;
  background: var(--paper);
  font: var(--label);
  color: var(--pen);
}

.close { border-color: var(--bronze); background: var(--bright-bronze); color: var(--ink) }

/* With no room for two pages, each casting goes under its wax. */
@media screen and (width < 60rem) {
  .entry {
    grid-template:
      "waxes waxes" "castings castings" "leaders controls" "remark remark" "choices choices"
      "fresh fresh"
      / minmax(0, 1fr) auto;
    padding-bottom: 0.5rem;
    border-top: 1px solid var(--faded);
  }

  .waxes, .controls { border: 0 }
  .castings { border-top-style: dashed }
  .leaders { display: flex; gap: 0.3rem }
  .leaders svg { display: none }
}
