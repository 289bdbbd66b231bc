import widgets/tooltips
import ./views/by_hand { ByHandDialog }
import ./views/figures { Figures }
import ./views/multiple { MultiplePanel }
import ./views/progress { Progress }
import ./views/spread { Spread }

view Page() {
  <main class="light">
    <header class="masthead">
      <hgroup>
        <h1>"Wax " <i>"to"</i> " Bronze"</h1>
        <p>"Which casting is which, and what never came out."</p>
      </hgroup>
    </header>
    <div class="readouts"><MultiplePanel/><Progress/></div>
    <Spread/>
    <Figures/>
    <ByHandDialog/>
    <tooltips.Tooltips/>
  </main>
}
