// A dialog for a match that the page didn't propose, or a verdict that it didn't offer.
import widgets/dialog
import ../desk
import ../rules/gauge { Fit }
import ../rules/pour { Pairing, Verdict }
import ../wording { casting_name, signed_percent, wax_name, wax_version }

data Draft { casting: Int?, wax: Int?, second: Int? }

var draft: Draft? = none

pub fn open(casting: Int?, wax: Int?, second: Int? = none) {
  @draft = Draft { casting, wax, second }
}

// If another tab changes the pour, the draft's pieces may have been taken, or have moved.
task close_when_pour_changes {
  restart on desk.pour

  @draft = none
}

live chosen: Pairing? = if @draft
    is some(Draft { casting: some(casting), wax: some(wax), second }) {
  Pairing { casting, wax, second }
} else {
  none
}

live can_confirm = @chosen is some(pairing) and desk.pour.can_confirm(pairing)

fn confirm(verdict: Verdict) {
  desk.confirm(@chosen else return, verdict)
  @draft = none
}

pub view ByHandDialog() {
  if @draft is some(draft) {
    <dialog.Dialog class="by-hand" aria-label="Match by hand" on.close={@draft = none}>
      <form on.submit={confirm(:sound)}>
        <h2>"Match by hand"</h2>
        <label>
          "Casting"
          <select value={edit draft.casting}>
            <option value="">"Choose a casting"</option>
            for at in desk.pour.free_castings() {
              weight = desk.job.show_bronze(desk.pour.castings[at].weight)
              <option value="{at}">"{casting_name(desk.pour, at)}, {weight}"</option>
            }
          </select>
        </label>
        <WaxField label="Came from" blank="Choose a wax" wax={edit draft.wax}/>
        <WaxField label="Still joined to" blank="Nothing" wax={edit draft.second}/>
        <p class="reading" role="status"><Reading/></p>
        <footer>
          <button type="button" class="ghost" on.click={@draft = none}>"Cancel"</button>
          <button type="button" disabled={not @can_confirm} on.click={confirm(:short)}>
            "Match as a short pour"
          </button>
          <button class="primary" disabled={not @can_confirm}>"Match as sound"</button>
        </footer>
      </form>
    </dialog.Dialog>
  }
}

view WaxField(label: Str, blank: Str, edit wax: Int?) {
  <label>
    {label}
    <select value={edit @wax}>
      <option value="">{blank}</option>
      for at in desk.pour.free_waxes().sorted_by(it => desk.pour.line_of(it)) {
        free = desk.pour.waxes[at]
        version = wax_version(desk.pour, at).map(it => ", {it}") else ""
        <option value="{at}">"{wax_name(free)}, {free.sculpture}{version}"</option>
      }
    </select>
  </label>
}

table comment_on(fit: Fit) -> Str {
  :light => "That's light, so it may be a short pour."
  :fits  => "That fits."
  :heavy => "That's heavy."
}

view Reading() {
  if @chosen is some(pairing) {
    if @can_confirm {
      predicted = desk.job.show_estimate(desk.gauge.predict(desk.pour.wax_weight(pairing)))
      deviation = signed_percent(desk.gauge.deviation(desk.pour, pairing))
      "It should weigh {predicted}, and is off by {deviation}. "
      {comment_on(desk.gauge.fit(desk.pour, pairing))}
    } else {
      "A wax can't be joined to itself."
    }
  } else {
    "Any piece that isn't confirmed or replaced can be chosen."
  }
}
