// The multiple, where it came from, and its settings.
import widgets/menus
import ../desk
import ../rules/gauge { Gauge, Hundredths, Reading, pairs_to_settle }
import ../wording { casting_name }

pub view MultiplePanel() {
  pairs = desk.gauge.pairs_counted()

  <section class="panel" aria-label="The multiple">
    <div>
      <p class="caption">"Bronze = wax"</p>
      <p class="multiple">"× {desk.gauge.multiple}"</p>
    </div>
    <div class="story">
      <Scale gauge={desk.gauge}/>
      <div class="source">
        <span>
          if pairs == 0 {
            "A guess, until you confirm a pair."
          } else {
            "Learned from {pairs.with_noun("confirmed pair", "confirmed pairs")}."
          }
        </span>
        <Adjust/>
      </div>
    </div>
  </section>
}

// The multiple is in the middle, with the tolerance to either side. Each match is a dot.
view Scale(gauge: Gauge) {
  (low, high) = (place_of(-gauge.tolerance), place_of(gauge.tolerance))

  <svg
    viewBox="0 0 320 46"
    role="img"
    aria-label="A casting fits within {gauge.tolerance / 10}% of its prediction"
  >
    <rect class="band" x={low} y="2" width={high - low} height="28"/>
    <path class="axis" d="M2 30H318M160 0V34"/>
    <text x={low} y="43">"−{gauge.tolerance / 10}%"</text>
    <text x={high} y="43">"+{gauge.tolerance / 10}%"</text>
    <text x="14" y="43">"light"</text>
    <text x="303" y="43">"heavy"</text>
    for i, reading in gauge.readings {
      <circle
        class.counted={reading.is_counted}
        cx={place_of(reading.ratio * 1000 / gauge.multiple.units - 1000)}
        cy={24 - i % 4 * 5}
        r="3"
        data-tip={described(reading)}
      />
    }
  </svg>
}

fn described(reading: Reading) -> Text {
  ending = if reading.is_counted { "" } else { ", left out" }
  "{casting_name(desk.pour, reading.casting)}: × {Hundredths.units(reading.ratio)}{ending}"
}

// The scale runs to 20% each way, and what's further off sits at its end.
fn place_of(deviation: Int) -> Int { 160 + deviation.clamp(-200, 200) * 3 / 4 }

view Adjust() {
  settings = desk.job.settings

  <menus.Popover class="link" popup_label="Adjust the multiple" popup_class="light">
    view label() { "Adjust" }
    <div class="stack">
      <label>
        "Starting multiple"
        <input
          inputmode="decimal"
          value={settings.starting_multiple}
          on.change={desk.set_starting_multiple(value)}
        />
      </label>
      <label>
        "Tolerance, in percent"
        <input
          inputmode="numeric"
          value={settings.tolerance}
          on.change={desk.set_tolerance(value)}
        />
      </label>
      <small>
        "Confirmed pairs take over from the starting multiple. "
        "Until there are {pairs_to_settle}, the tolerance is doubled. "
        "Confirmed matches stay as they are."
      </small>
      if not desk.gauge.readings.is_empty() {
        <ul class="readings" aria-label="Each match's own multiple" tabindex="0">
          for reading in desk.gauge.readings { <li>{described(reading)}</li> }
        </ul>
      }
    </div>
  </menus.Popover>
}
