// One line of the wax list, and one of the bench list.
import ../desk
import ../rules/pour { Pairing }
import ../wording { signed_percent, wax_version }

pub view WaxLine(at: Int, names_sculpture: Bool) {
  wax = desk.pour.waxes.get(at) else return

  <div class="piece wax" class.replaced={desk.pour.is_replaced(at)}>
    <Tag mark={wax.mark}/>
    <span class="name">
      {wax.section}
      if names_sculpture { " ({wax.sculpture})" }
      if wax_version(desk.pour, at) is some(version) { " " <span class="version">{version}</span> }
      if not wax.note.is_empty() { " " <small>{wax.note}</small> }
    </span>
    <span class="weight">{desk.job.show_wax(wax.weight)}</span>
    <span class="predicted">{desk.job.show_estimate(desk.gauge.predict(wax.weight))}</span>
  </div>
}

// With a pairing, it also shows how far the casting is from its predicted weight.
pub view CastingLine(at: Int, pairing: Pairing? = none) {
  casting = desk.pour.castings.get(at) else return

  <div class="piece casting">
    <span class="bench-number">"{desk.pour.casting_number(at)}"</span>
    <span class="name">
      <Tag mark={casting.mark}/>
      if not casting.note.is_empty() { " " <small>{casting.note}</small> }
    </span>
    <span class="weight">{desk.job.show_bronze(casting.weight)}</span>
    if pairing is some(paired) { <Deviation pairing={paired}/> }
  </div>
}

pub view Deviation(pairing: Pairing) {
  <span class="deviation" class.off={desk.gauge.fit(desk.pour, pairing) != :fits}>
    {signed_percent(desk.gauge.deviation(desk.pour, pairing))}
  </span>
}

view Tag(mark: Str) {
  if mark.is_empty() {
    <span class="tag blank">"none"</span>
  } else {
    <span class="tag">{mark}</span>
  }
}

pub view WaxTitles() {
  <div class="piece titles wax-titles" aria-hidden="true">
    <span>"Mark"</span><span>"Section"</span><span>"Wax"</span><span>"Predicts"</span>
  </div>
}

pub view CastingTitles() {
  <div class="piece titles casting-titles" aria-hidden="true">
    <span>"No."</span><span>"Mark"</span><span>"Bronze"</span><span>"Off by"</span>
  </div>
}
