import widgets/dialog
import widgets/shortcuts
import widgets/toasts
import widgets/tooltips
import ./desk
import ./views/by_hand { ByHandDialog }
import ./views/figures { Figures }
import ./views/fresh_wax { FreshWaxDialog }
import ./views/masthead { Masthead }
import ./views/multiple { MultiplePanel }
import ./views/paste_dialog { PasteDialog, Purpose }
import ./views/progress { Progress }
import ./views/spread { Spread }
import ./views/wax_order { WaxOrder }

type Shortcut = undo | redo

const commands = [
  shortcuts.Command { id: Shortcut.undo, label: "Undo the last step", keys: "mod+z" },
  shortcuts.Command { id: Shortcut.redo, label: "Redo", keys: "mod+shift+z" },
]

var listener = shortcuts.Listener()
var pasting: Purpose? = none

fn press(key: KeyEvent) {
  shortcut = @listener.press(key, commands) else return
  match shortcut {
    :undo => desk.step_back()
    :redo => desk.step_forward()
  }
}

view Page() {
  <main class="light" on.keydown={press(event)}>
    <Masthead on.open={@pasting = value}/>
    <div class="readouts"><MultiplePanel/><Progress/></div>
    <Spread/>
    if desk.pour.castings.is_empty() {
      <NothingWeighed/>
    } else {
      <Figures/>
      <WaxOrder/>
    }

    if @pasting is some(purpose) {
      <PasteDialog purpose={purpose} on.close={@pasting = none}/>
    }
    <ByHandDialog/>
    <FreshWaxDialog/>
    <dialog.ConfirmDialog/>
    <toasts.ToastList/>
    <tooltips.Tooltips/>
  </main>
}

view NothingWeighed() {
  <section class="leaf row">
    <p>"The parts diagrams will be drawn here once there are castings on the bench."</p>
    <button class="small" on.click={@pasting = :correction}>"Add the weights"</button>
  </section>
}
