// The sections that the wax room has to make again, and those that it has been asked for already.
import fields
import extra/data_table { actions_column, column }
import widgets/toasts
import ../desk
import ../rules/entries { shows }
import ../rules/sculptures { Part }
import ../wording { describe_shortfall, wax_names }
import ./fresh_wax

data OrderRow { at: Int, mark: Text, sculpture: Text, section: Text, reason: Text, needs_wax: Bool }
OrderRow is fields.Fields

fn row_for(part: Part) -> OrderRow {
  wax = desk.pour.waxes[part.wax]
  OrderRow {
    at: part.wax,
    mark: wax.mark,
    sculpture: wax.sculpture,
    section: wax.section,
    reason: part.standing.label,
    needs_wax: part.needs_fresh_wax(),
  }
}

live needed = desk.wax_order.definite.map(part => row_for(part))
live already_ordered = desk.wax_order.already_ordered.map(part => row_for(part))
live to_cancel = desk.wax_order.to_cancel.map(part => row_for(part))

const shortfall_title = "Don't make these until it's decided which"
const cancel_title = "Cancel these, which have turned up sound"

live shortfalls = desk.wax_order.shortfalls.map(it => describe_shortfall(desk.pour, it))

fn OrderRow.line(self) -> Text {
  "{@mark} {@section}, {@sculpture} ({@reason.lower_ascii()})".trim()
}

live order_text = [
  ("Fresh waxes needed", @needed.map(it => it.line())),
  (shortfall_title, @shortfalls),
  (cancel_title, @to_cancel.map(it => it.line())),
]
  .filter(((_, lines)) => not lines.is_empty())
  .map(((title, lines)) => "{title}:\n{lines.join("\n")}")
  .join("\n\n")

action copy_order() {
  skip if running

  if await Clipboard.write(@order_text) {
    toasts.show("The order is copied.", kind: :success)
  } else {
    toasts.show("This browser wouldn't copy the order.", kind: :error)
  }
}

pub view WaxOrder() {
  live undecided = desk.entries.count(entry => shows(:undecided, entry.finding))

  <section id="order" class="leaf" aria-label="Order for the wax room" tabindex="-1">
    <header>
      <h2><small>"Table 3"</small>" Order for the wax room"</h2>
      <div class="row screen-only">
        <button
          class="small"
          disabled={@needed.is_empty()}
          on.click={desk.set_ticked(@needed.map(row => row.at), true)}
        >
          "Tick all as ordered"
        </button>
        <button class="small" disabled={@order_text.is_empty()} on.click={copy_order()}>
          "Copy the order"
        </button>
        <button class="small" on.click={Window.print()}>"Print the page"</button>
      </div>
    </header>
    if not @needed.is_empty() {
      <div class="needed"><Slip label="Fresh waxes" reason="Why" rows={@needed}/></div>
    } else if desk.wax_order.asks_for_nothing() {
      if @already_ordered.is_empty() {
        <p>"No fresh wax is needed so far."</p>
      } else {
        <p>"There's nothing more to order so far."</p>
      }
    }
    if not @shortfalls.is_empty() {
      <div class="shortfalls">
        <h3>{shortfall_title}</h3>
        <ul>
          for at, sentence in @shortfalls key at { <li>{sentence}</li> }
        </ul>
      </div>
    }
    if not @to_cancel.is_empty() {
      <div class="to-cancel">
        <h3>{cancel_title}</h3>
        <Slip label="Waxes to cancel" reason="Now" rows={@to_cancel}/>
        <p class="footnote screen-only">"Untick each one when you've told the wax room."</p>
      </div>
    }
    if not @already_ordered.is_empty() {
      <div class="already-ordered">
        <h3>"Already ordered"</h3>
        <Slip label="Waxes already ordered" reason="Now" rows={@already_ordered}/>
      </div>
    }
    if @undecided > 0 {
      <p class="footnote">
        "This may change, with {@undecided.with_noun("entry", "entries")} still to decide."
      </p>
    }
  </section>
}

view Slip(label: Str, reason: Str, rows: List<OrderRow>) {
  live columns = [
    column("section", "Section"),
    column("mark", "Mark"),
    column("sculpture", "Sculpture"),
    column("reason", reason),
    actions_column("Fresh wax", width: 190),
  ]

  // It's all one page, so that all of it is printed. A table with no pages only draws what's in
  // view.
  var query = data_table.Query { page_size: 1_000_000 }
  live table =
    data_table.table(rows, row => "{row.at}", @columns, query: @query, on.query: @query = value)

  <data_table.Table table={@table} label={label} class="slip">
    view cell(row, field) {
      match field {
        "section" => <Tick row={row}/>
        "actions" => if row.needs_wax { <RecordButton wax={row.at}/> }
        else => "{@table.cell_text(row, field)}"
      }
    }
  </data_table.Table>
}

view Tick(row: OrderRow) {
  <label class="tick">
    <input
      type="checkbox"
      aria-label="{wax_names(desk.pour, [row.at], desk.shared_marks)} is ordered"
      checked={desk.pour.ticked.has(row.at)}
      on.change={desk.set_ticked([row.at], checked)}
    />
    {row.section}
  </label>
}

view RecordButton(wax: Int) {
  <button
    class="small screen-only"
    aria-label="Record a fresh wax for {wax_names(desk.pour, [wax], desk.shared_marks)}"
    on.click={fresh_wax.open(wax)}
  >
    "Record a fresh wax"
  </button>
}
