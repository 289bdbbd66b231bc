// The title, and the buttons that act on the whole pour.
import icons { Icon }
import widgets/dialog
import ../desk
import ../sample { is_sample }
import ./paste_dialog { Purpose }

action offer_sample() {
  skip if running

  detail = "It replaces the lists and the matches that are here now."
  if await dialog.confirm("Start over with the sample pour?", detail, accept: "Load the sample") {
    desk.load_sample()
  }
}

pub view Masthead(on.open: Purpose) {
  <header>
    <hgroup>
      <h1>"Wax " <i>"to"</i> " Bronze"</h1>
      <p>
        "Which casting is which, and what never came out."
        if desk.is_unreadable {
          " " <strong role="alert">"The saved pour couldn't be read."</strong>
        }
        if is_sample(desk.job) { " This pour is a sample." }
      </p>
    </hgroup>
    <div class="tools">
      <button
        class="icon"
        aria-label="Undo the last step"
        data-tip="Undo the last step"
        disabled={not desk.history.can_undo()}
        on.click={desk.step_back()}
      >
        <Icon name={icons.undo_2}/>
      </button>
      <button
        class="icon"
        aria-label="Redo"
        data-tip="Redo"
        disabled={not desk.history.can_redo()}
        on.click={desk.step_forward()}
      >
        <Icon name={icons.redo_2}/>
      </button>
      <button on.click={offer_sample()}>"Sample"</button>
      <button on.click={on.open(:correction)}>
        <Icon class="wide-only" name={icons.pencil}/>"Edit lists"
      </button>
      <button on.click={on.open(:new_pour)}>
        <Icon class="wide-only" name={icons.clipboard_paste}/>"New pour"
      </button>
    </div>
  </header>
}
