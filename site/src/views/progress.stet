// How far along she is, and the one button that does the routine part.
import ../desk

pub view Progress() {
  waxes = desk.pour.waxes.size
  confirmed = waxes - desk.pour.free_waxes().size

  <section class="progress" aria-label="Progress" tabindex="-1">
    <div class="tally">
      <div class="ingots" aria-hidden="true">
        for sculpture in desk.sculptures {
          for part in sculpture.parts { <span class="ingot is-{part.standing.name}"></span> }
        }
      </div>
      <p role="status">"{confirmed} of {waxes.with_noun("wax", "waxes")} confirmed"</p>
    </div>
    if not desk.routine_matches.is_empty() {
      <button on.click={desk.confirm_routine()}>
        "Confirm the {desk.routine_matches.size} where mark and weight agree"
      </button>
    }
  </section>
}
