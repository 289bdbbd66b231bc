.figures { display: grid; grid-template-columns: repeat(auto-fill, minmax(min(15rem, 100%), 1fr)); gap: 2rem }

figure {
  display: grid;
  grid-row: span 2;
  grid-template-rows: subgrid;
  gap: 0;
  margin: 0;
  scroll-margin: 6rem;
  break-inside: avoid;
}

figcaption { font-size: 1rem; color: var(--ink) }
.paints { position: absolute; width: 0; height: 0 }
.drawing { display: block; width: 100%; max-width: 20rem; margin: 0 auto 0.6rem }

.key { display: flex; flex-wrap: wrap; gap: 0.2rem 1rem; margin: 0; padding: 0; font: var(--label) }
.key li { display: flex; align-items: center; gap: 0.3rem; margin: 0 }
.key svg { width: 20px }

.is-sound { --pen: var(--ink); --paint: url(#metal) }
.is-proposed { --pen: var(--faded); --paint: url(#hatching) }
.is-suspect { --pen: var(--wax); --paint: url(#red-hatching) }
.is-tied { --pen: var(--pencil); --paint: #b9d0ee }
.is-short { --pen: var(--wax); --paint: #d4604b }
.is-missing { --pen: var(--wax); --paint: #f6e0d2 }
.is-missing .outline { stroke-dasharray: 3 2.5 }
.is-awaited { --pen: var(--plum); --paint: #dfcdea }
.is-awaited .outline { stroke-dasharray: 7 2 1 2 }

.part { cursor: pointer }
.outline { fill: var(--paint); stroke: var(--pen); stroke-width: 1.2; stroke-linejoin: round }
.leader { stroke: var(--pen); stroke-width: 0.7 }
.pin { fill: var(--pen) }
.balloon { fill: var(--paper); stroke: var(--pen) }
text { font: 700 12px var(--font-heading); text-anchor: middle; fill: var(--pen) }
.lit .outline { stroke-width: 2.2 }
.lit .balloon { fill: var(--pen) }
.lit text { fill: var(--paper) }
li.lit { background: #8a5a1c1a }

h3 { margin: 0; font-size: 1.2rem; overflow-wrap: anywhere }
.gates { margin: 0.3rem 0; font-size: 0.92rem; font-style: italic }

.readiness {
  margin: 0.35rem 0;
  padding: 0.25rem;
  border: 1.5px solid var(--faded);
  font: 700 0.95rem var(--font-heading);
  letter-spacing: 0.12em;
  text-align: center;
  text-transform: uppercase;
  color: var(--faded);
  print-color-adjust: exact;
}

.miniature {
  display: grid;
  flex: none;
  grid-template-columns: 100%;
  gap: 0;
  width: 4rem;
  padding: 0;
  overflow: hidden;
  border-radius: 3px;
  background: var(--paper);
  color: var(--faded);
}

.miniature svg { width: 100%; height: 4.6rem; margin-top: 0.2rem }
.miniature .outline { stroke-width: 3 }
.miniature span { font: var(--label); text-align: center }

.is-ready { border-color: var(--patina); background: var(--patina); color: var(--paper) }
.is-waiting_for_recast { border-color: var(--plum); background: var(--plum); color: var(--paper) }
.is-needs_wax { border-color: var(--wax); background: var(--wax); color: var(--paper) }

ol { margin: 0; padding: 0; list-style: none }
ol li { margin: 0; border-bottom: 1px solid var(--rule) }

ol button {
  display: grid;
  grid-template-columns: 1.4rem minmax(0, 1fr) auto;
  align-items: baseline;
  gap: 0.3rem;
  width: 100%;
  padding: 0.2rem;
  font: 0.95rem/1.3 var(--font-sans);
  letter-spacing: 0;
  text-align: left;
  overflow-wrap: anywhere;
}

b, .standing { font: var(--label); color: var(--pen) }
