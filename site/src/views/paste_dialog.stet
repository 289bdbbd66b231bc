// The dialog in which the two lists are pasted or corrected.
import router
import widgets/dialog
import ../desk
import ../paste/bench_list { read_castings }
import ../paste/sheet { Sheet }
import ../paste/wax_list { read_waxes }
import ../rules/numbering { count_renumbered }
import ../rules/pour { Pour }
import ../rules/weight { Unit }
import ./previews { CastingPreview, Notices, WaxPreview }

pub type Purpose = new_pour | correction

const wax_example = "D1, Dancer, Head, 212 g\nD2, Dancer, Left hand, 38 g\n\nHeron:\nH1 Head 88"

const bench_example =
  "#1 D1 2,010 g\n#2 D? 361 g\n#3 no mark 0.83 kg rough edge\n#4 H1+H2 5 lb 8 oz"

pub view PasteDialog(purpose: Purpose, on.close) {
  var original = starting_sheets(purpose)
  var wax_sheet = @original.0
  var bench_sheet = @original.1

  live waxes = read_waxes(@wax_sheet)
  live castings = read_castings(@bench_sheet, @waxes.pieces)
  live outcome = desk.job.with_lists(@wax_sheet, @bench_sheet)
  live problems = @waxes.problems.size + @castings.problems.size
  live renumbered = if purpose == :new_pour {
    0
  } else {
    count_renumbered(desk.pour, @outcome.pour)
  }

  live title = if purpose == :new_pour { "Paste a new pour" } else { "Edit the lists" }
  live is_untouched = (@wax_sheet, @bench_sheet) == @original

  task guard_what_she_typed {
    run while not @is_untouched

    await router.ask_before_leaving("Discard what you've entered?")
  }

  fn apply() {
    match purpose {
      :new_pour => desk.start_pour(@wax_sheet, @bench_sheet)
      :correction => desk.correct_lists(@wax_sheet, @bench_sheet)
    }

    on.close()
  }

  action cancel() {
    skip if running

    if @is_untouched
        or await dialog.confirm(
          "Discard what you've entered?",
          accept: "Discard",
          decline: "Keep editing",
        ) {
      await on.close()
    }
  }

  <dialog.AlertDialog class="paste" aria-label={@title} on.close={cancel()}>
    <form on.submit={apply()}>
      <h2>{@title}</h2>
      <div class="sides">
        <section id="wax-side">
          <SheetField
            label="Wax room's list"
            unit_label="Wax unit"
            example={wax_example}
            pasted={edit @wax_sheet}
          >
            "One section to a line: mark, sculpture, section, weight. Spreadsheet rows work too."
          </SheetField>
          <Notices problems={@waxes.problems} headings={@waxes.headings}/>
          <WaxPreview job={@outcome}/>
        </section>
        <section id="bench-side">
          <SheetField
            label="Weights after cutoff"
            unit_label="Bronze unit"
            example={bench_example}
            pasted={edit @bench_sheet}
          >
            "One casting to a line: #number, mark, weight, note. Put ? for a letter you can't read."
          </SheetField>
          <Notices problems={@castings.problems} headings={@castings.headings}/>
          <CastingPreview job={@outcome}/>
        </section>
      </div>
      <footer>
        <p class="caution" role="status">
          if @outcome.has_odd_units() {
            "These weights are far from their waxes', so check the units. "
          }
          if @problems > 0 {
            "Mend or delete {@problems.with_noun("line", "lines")} first."
          } else if @original != starting_sheets(purpose) {
            "Another tab has changed the lists. This will replace them."
          } else {
            <Losses kept={if purpose == :new_pour { Pour([], []) } else { @outcome.pour }}/>
            if @renumbered > 0 {
              "This will renumber {@renumbered.with_noun("casting", "castings")}."
            }
          }
        </p>
        <button type="button" class="ghost" on.click={cancel()}>"Cancel"</button>
        <button class="primary" disabled={@problems > 0 or @waxes.pieces.is_empty()}>
          "Match these lists"
        </button>
      </footer>
    </form>
  </dialog.AlertDialog>
}

fn starting_sheets(purpose: Purpose) -> (Sheet, Sheet) {
  (waxes, bench) = (desk.job.wax_sheet, desk.job.bench_sheet)
  match purpose {
    :new_pour => (Sheet { unit: waxes.unit }, Sheet { unit: bench.unit })
    :correction => (waxes, bench)
  }
}

view Losses(kept: Pour) {
  matches = desk.pour.matches.size - kept.matches.size
  fresh = desk.pour.fresh.size - kept.fresh.size
  ticks = desk.pour.ticked.size - kept.ticked.size

  if matches > 0 {
    "This will undo {matches.with_noun("confirmed match", "confirmed matches")}. "
  }
  if fresh > 0 {
    "{fresh.with_noun("fresh wax", "fresh waxes")} will be lost. "
  }
  if ticks > 0 {
    "{ticks.with_noun("tick", "ticks")} on the order will be lost. "
  }
}

view SheetField(label: Str, unit_label: Str, example: Str, edit pasted: Sheet, children: view()) {
  <div class="field-head">
    <h3>{label}</h3>
    <label>
      {unit_label}
      <select value={edit @pasted.unit}>
        for unit in Unit.all { <option value={unit.name}>{unit.name}</option> }
      </select>
    </label>
  </div>
  <textarea
    aria-label={label}
    placeholder={example}
    spellcheck="false"
    value={edit @pasted.text}
  ></textarea>
  <small class="muted">children()</small>
}
