import icons { Icon }
import widgets/dialog
import widgets/tooltips
import ./desk
import ./views/by_hand { ByHandDialog }
import ./views/figures { Figures }
import ./views/multiple { MultiplePanel }
import ./views/paste_dialog { PasteDialog, Purpose }
import ./views/progress { Progress }
import ./views/spread { Spread }

var pasting: Purpose? = none

view Page() {
  <main class="light">
    <Masthead/>
    <div class="readouts"><MultiplePanel/><Progress/></div>
    <Spread/>
    if desk.pour.castings.is_empty() { <NothingWeighed/> } else { <Figures/> }

    if @pasting is some(purpose) {
      <PasteDialog purpose={purpose} on.close={@pasting = none}/>
    }
    <ByHandDialog/>
    <dialog.ConfirmDialog/>
    <tooltips.Tooltips/>
  </main>
}

view Masthead() {
  <header class="masthead">
    <hgroup>
      <h1>"Wax " <i>"to"</i> " Bronze"</h1>
      <p>"Which casting is which, and what never came out."</p>
    </hgroup>
    <div class="tools">
      <button on.click={@pasting = :correction}><Icon name={icons.pencil}/>"Edit lists"</button>
      <button on.click={@pasting = :new_pour}>
        <Icon name={icons.clipboard_paste}/>"New pour"
      </button>
    </div>
  </header>
}

view NothingWeighed() {
  <section class="leaf row">
    <p>"The parts diagrams will be drawn here once there are castings on the bench."</p>
    <button class="small" on.click={@pasting = :correction}>"Add the weights"</button>
  </section>
}
