// The dialog in which she records a fresh wax for a section.
import widgets/dialog
import ../desk
import ../paste/weights { read_lone_weight }
import ../wording { wax_names }

var replacing: Int? = none

pub fn open(wax: Int) { @replacing = wax }

// If another tab changes the pour, the wax may have been replaced, or have moved.
task close_when_pour_changes {
  restart on desk.pour

  @replacing = none
}

pub view FreshWaxDialog() {
  if @replacing is some(wax) and desk.pour.can_replace(wax) {
    <dialog.Dialog class="fresh-wax" aria-label="Record a fresh wax" on.close={@replacing = none}>
      <WeightForm replaced={wax}/>
    </dialog.Dialog>
  }
}

view WeightForm(replaced: Int) {
  var unit = desk.job.unit_of(replaced)
  var written = @unit.write(desk.pour.waxes[replaced].weight)

  live weight = read_lone_weight(@written, @unit)
  live number = desk.pour.wax_number(replaced) + 1

  fn record() {
    desk.record_fresh_wax(replaced, @weight else return)
    @replacing = none
  }

  <form on.submit={record()}>
    <h2>"Wax {@number} of {wax_names(desk.pour, [replaced], desk.shared_marks)}"</h2>
    <p>
      "Record it before you list its casting. No casting that's listed now will be offered for it."
    </p>
    <label>"Weight" <input autofocus spellcheck="false" value={edit @written}/></label>
    <p class="reading" class.danger={@weight is none} role="status">
      if @weight is some(read) {
        predicted = desk.job.show_estimate(desk.gauge.predict(read))
        "That's {desk.job.show_wax(read)}, so its casting should weigh {predicted}."
      } else {
        "Give just one weight, above zero. A number by itself is in {@unit.name}."
      }
    </p>
    <footer>
      <button type="button" class="ghost" on.click={@replacing = none}>"Cancel"</button>
      <button class="primary" disabled={@weight is none}>"Record wax {@number}"</button>
    </footer>
  </form>
}
