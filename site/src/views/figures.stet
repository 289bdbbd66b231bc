// The numbered parts diagrams, one for each sculpture.
import ../desk
import ../drawing/diagram { Diagram, draw }
import ../drawing/shape { Shape, canvas_width }
import ../rules/sculptures { Part, Sculpture, Standing }
import ../wording { casting_name, listed, part_name }
import ./spread { go_to_wax }

pub view Figures() {
  <section id="diagrams" class="leaf" aria-label="Parts diagrams">
    <header>
      <h2><small>"Plate 1"</small>" Parts diagrams"</h2>
      <ul class="key" aria-label="Key">
        for standing in Standing.all {
          <li class="is-{standing.name}">
            <svg viewBox="0 0 20 14" aria-hidden="true">
              <path class="outline" d="M1 1h18v12H1Z"/>
            </svg>
            {standing.label}
          </li>
        }
      </ul>
    </header>
    <Paints/>
    <div class="figures">
      for i, sculpture in desk.sculptures { <Figure number={i + 1} sculpture={sculpture}/> }
    </div>
    <p class="footnote">"The drawings are schematic, and go by the sections' names."</p>
  </section>
}

view Figure(number: Int, sculpture: Sculpture) {
  live picture = picture_of(sculpture)
  var pointed_at: Int? = none

  <figure id="figure-{number}">
    <svg class="drawing" viewBox="0 0 {canvas_width} {@picture.height}" aria-hidden="true">
      for i, part in sculpture.parts {
        <g
          class="part is-{part.standing.name}"
          role="presentation"
          class.lit={@pointed_at == part.wax}
          on.pointerenter={@pointed_at = part.wax}
          on.pointerleave={@pointed_at = none}
          on.click={go_to_wax(part.wax)}
        >
          <NumberedShape number={i + 1} drawn={@picture.shapes[i]}/>
        </g>
      }
    </svg>
    <figcaption>
      <h3><small>"Fig. {number}"</small>" {sculpture.name}"</h3>
      <Verdict sculpture={sculpture}/>
      <ol>
        for i, part in sculpture.parts {
          <li
            class="is-{part.standing.name}"
            class.lit={@pointed_at == part.wax}
            on.pointerenter={@pointed_at = part.wax}
            on.pointerleave={@pointed_at = none}
          >
            <PartLine number={i + 1} part={part}/>
          </li>
        }
      </ol>
    </figcaption>
  </figure>
}

// A small copy of a figure, which leads to the full one.
pub view Miniature(number: Int, sculpture: Sculpture) {
  live picture = picture_of(sculpture)
  live summary = "{sculpture.name}: {sculpture.readiness.label.lower_ascii()}"

  <button
    class="plain miniature"
    aria-label={@summary}
    data-tip={@summary}
    on.click={Window.scroll_to("figure-{number}")}
  >
    <svg viewBox="0 0 {canvas_width} {@picture.height}" aria-hidden="true">
      for i, part in sculpture.parts {
        <g class="is-{part.standing.name}"><Outline drawn={@picture.shapes[i]}/></g>
      }
    </svg>
    <span class="is-{sculpture.readiness.name}">{sculpture.readiness.brief}</span>
  </button>
}

fn picture_of(sculpture: Sculpture) -> Diagram {
  draw(sculpture.parts.map(part => desk.pour.waxes[part.wax]))
}

view Outline(drawn: Shape) {
  <path class="outline" d={drawn.outline} transform="translate({drawn.shift.0} {drawn.shift.1})"/>
}

view NumberedShape(number: Int, drawn: Shape) {
  ((dx, dy), (x, y)) = (drawn.shift, drawn.balloon)

  <Outline drawn={drawn}/>
  <path class="leader" d="M{x} {y} L{drawn.anchor.0 + dx} {drawn.anchor.1 + dy}"/>
  <circle class="pin" cx={drawn.anchor.0 + dx} cy={drawn.anchor.1 + dy} r="1.5"/>
  <circle class="balloon" cx={x} cy={y} r="10"/>
  <text x={x} y={y + 4}>"{number}"</text>
}

view Verdict(sculpture: Sculpture) {
  gates = sculpture.gates_to_cut(desk.pour).map(casting => casting_name(desk.pour, casting))

  <p class="readiness is-{sculpture.readiness.name}">{sculpture.readiness.label}</p>
  if not gates.is_empty() {
    <p class="gates">"Cut the gate on {listed(gates)} before welding."</p>
  }
}

// A part that's in bronze says which casting to take to the welder.
view PartLine(number: Int, part: Part) {
  wax = desk.pour.waxes.get(part.wax) else return

  <button class="plain" on.click={go_to_wax(part.wax)}>
    <b>"{number}"</b>
    <span class="part-name">{part_name(wax, desk.shared_marks)}</span>
    <span class="standing">
      if part.standing == :sound and desk.pour.casting_of(part.wax) is some(casting) {
        {casting_name(desk.pour, casting)}
      } else {
        {part.standing.label}
      }
    </span>
  </button>
}

// The fills that the style sheet refers to.
view Paints() {
  <svg class="paints" aria-hidden="true">
    <defs>
      <linearGradient id="metal" x1="0" y1="0" x2="1" y2="0.6">
        <stop offset="0" stop-color="#b9853a"/>
        <stop offset="0.3" stop-color="#e2b469"/>
        <stop offset="1" stop-color="#6f4514"/>
      </linearGradient>
      <pattern
        id="hatching"
        width="5"
        height="5"
        patternUnits="userSpaceOnUse"
        patternTransform="rotate(45)"
      >
        <rect width="5" height="5" fill="#f3e6c6"/>
        <rect width="1.2" height="5" fill="#b9853a"/>
      </pattern>
      <pattern
        id="red-hatching"
        width="5"
        height="5"
        patternUnits="userSpaceOnUse"
        patternTransform="rotate(-45)"
      >
        <rect width="5" height="5" fill="#f6e0d2"/>
        <rect width="1.2" height="5" fill="#c8503c"/>
      </pattern>
    </defs>
  </svg>
}
