// The page's state. Only the job is stored, and all the rest follows from it.
import storage
import extra/undo
import ./job { Job }
import ./paste/sheet { Sheet }
import ./rules/pour { Pairing, Verdict }
import ./rules/close { close_pairings }
import ./rules/entries as entry_rules
import ./rules/gauge { Multiple, Percent, learn }
import ./rules/order { order_for }
import ./rules/proposals { propose }
import ./rules/routine { routine_pairings }
import ./rules/sculptures as sculpture_rules
import ./rules/weight { Weight }
import ./sample { sample_job }
import ./wording { find_shared_marks }

pub var history = undo.History<Job>.new(200)

// Another tab's change clears the history, or stepping back would erase that tab's work.
live saved = storage.slot("wax-to-bronze", sample_job(), on.outside_change: @history.clear())

pub live is_unreadable = @saved.is_unreadable
pub live job = @saved.value
pub live pour = @job.pour
pub live shared_marks = find_shared_marks(@pour.waxes)
pub live gauge = learn(@pour, @job.settings)
live proposals = propose(@pour, @gauge)
pub live entries = entry_rules.entries(@pour, @proposals)
pub live sculptures = sculpture_rules.sculptures(@pour, @gauge, @proposals)
pub live wax_order = order_for(@pour, @sculptures, @entries)
pub live routine_matches = routine_pairings(@pour, @job.settings, @proposals)
pub live close_matches = close_pairings(@pour, @gauge, @proposals)

fn change(make_change: pure fn(edit Job)) {
  before = copy @job
  @saved.change(make_change)
  if @job != before { @history.record(before) }
}

pub fn step_back() {
  var restored = copy @job
  if @history.undo(edit restored) { @saved.set(restored) }
}

pub fn step_forward() {
  var restored = copy @job
  if @history.redo(edit restored) { @saved.set(restored) }
}

pub fn load_sample() { change(it => it = sample_job()) }

pub fn confirm(pairing: Pairing, verdict: Verdict) {
  change(it => it.pour.confirm(pairing, verdict))
}

pub fn unmatch(casting: Int) { change(it => it.pour.unmatch(casting)) }

pub fn rule_out(pairings: [Pairing]) {
  change(it => {
    for pairing in pairings { it.pour.rule_out(pairing) }
  })
}

pub fn reconsider(casting: Int) { change(it => it.pour.reconsider(casting)) }

pub fn set_ticked(waxes: [Int], is_ticked: Bool) {
  change(it => {
    for wax in waxes { it.pour.set_ticked(wax, is_ticked) }
  })
}

pub fn record_fresh_wax(replaced: Int, weight: Weight) {
  change(it => it.pour.record_fresh_wax(replaced, weight))
}

pub fn say_never_came_out(wax: Int) { change(it => it.pour.say_never_came_out(wax)) }

pub fn take_back(wax: Int) { change(it => it.pour.take_back(wax)) }

pub fn confirm_routine() { confirm_all(@routine_matches) }

pub fn confirm_close() { confirm_all(@close_matches) }

fn confirm_all(take pairings: List<Pairing>) {
  change(it => it.pour = it.pour.with_sound_matches(pairings))
}

pub fn set_starting_multiple(multiple: Multiple) {
  change(it => it.settings.starting_multiple = multiple)
}

pub fn set_tolerance(percent: Percent) { change(it => it.settings.tolerance = percent) }

// The settings belong to the foundry and not to one pour, so they're kept.
pub fn start_pour(waxes: Sheet, bench: Sheet) {
  change(it => it = Job { settings: it.settings }.with_lists(waxes, bench))
}

pub fn correct_lists(waxes: Sheet, bench: Sheet) { change(it => it = it.with_lists(waxes, bench)) }
