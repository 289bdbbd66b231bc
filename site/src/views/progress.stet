// How far along she is, and the two buttons that do the routine part.
import ../desk
import ./figures { Miniature }

pub view Progress() {
  waxes = desk.pour.line_count()
  confirmed = waxes - desk.pour.free_waxes().size

  <section class="progress" aria-label="Progress" tabindex="-1">
    <div class="tally">
      <p role="status">"{confirmed} of {waxes.with_noun("wax", "waxes")} confirmed"</p>
      <div class="mold">
        <div class="metal" style.width="{100 * confirmed / max(waxes, 1)}%"></div>
      </div>
      <ConfirmButtons/>
    </div>
    if not desk.pour.castings.is_empty() {
      <div class="shelf">
        for i, sculpture in desk.sculptures { <Miniature number={i + 1} sculpture={sculpture}/> }
      </div>
    }
  </section>
}

view ConfirmButtons() {
  if desk.routine_matches.is_empty() and desk.close_matches.is_empty() { return }

  <div class="buttons">
    if not desk.routine_matches.is_empty() {
      <button on.click={desk.confirm_routine()}>
        "Confirm the {desk.routine_matches.size} where mark and weight agree"
      </button>
    }
    if not desk.close_matches.is_empty() {
      // A double click's second half would confirm castings that she hasn't seen called close.
      <button on.click={if event.click_count < 2 { desk.confirm_close() }}>
        "Confirm the {desk.close_matches.size} within 2% by weight"
      </button>
    }
  </div>
}
