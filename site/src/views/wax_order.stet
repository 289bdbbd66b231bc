// The sections that the wax room has to make again.
import fields
import extra/data_table { column }
import widgets/toasts
import ../desk
import ../rules/entries { shows }

data FreshWax { at: Int, mark: Text, sculpture: Text, section: Text, reason: Text }
FreshWax is fields.Fields

live needed = desk.wax_order.definite.map(part => {
  wax = desk.pour.waxes[part.wax]
  FreshWax {
    at: part.wax,
    mark: wax.mark,
    sculpture: wax.sculpture,
    section: wax.section,
    reason: part.standing.label,
  }
})

fn FreshWax.line(self) -> Text {
  "{@mark} {@section}, {@sculpture} ({@reason.lower_ascii()})".trim()
}

action copy_order() {
  skip if running

  if await Clipboard.write("Fresh waxes needed:\n{@needed.map(it => it.line()).join("\n")}") {
    toasts.show("The order is copied.", kind: :success)
  } else {
    toasts.show("This browser wouldn't copy the order.", kind: :error)
  }
}

pub view WaxOrder() {
  live columns = [
    column("section", "Section"), column("mark", "Mark"), column("sculpture", "Sculpture"),
    column("reason", "Why"),
  ]

  // It's all one page, so that all of it is printed. A table with no pages only draws what's in
  // view.
  var query = data_table.Query { page_size: 1_000_000 }
  live table =
    data_table.table(@needed, row => "{row.at}", @columns, query: @query, on.query: @query = value)
  live undecided = desk.entries.count(entry => shows(:undecided, entry.finding))

  <section id="order" class="leaf" aria-label="Order for the wax room">
    <header>
      <h2><small>"Table 3"</small>" Order for the wax room"</h2>
      <div class="row screen-only">
        <button class="small" disabled={desk.wax_order.is_empty()} on.click={copy_order()}>
          "Copy the order"
        </button>
        <button class="small" on.click={Window.print()}>"Print the page"</button>
      </div>
    </header>
    if desk.wax_order.is_empty() {
      <p>"No fresh wax is needed so far."</p>
    } else {
      <data_table.Table table={@table} label="Fresh waxes" class="slip"/>
    }
    if @undecided > 0 {
      <p class="footnote">
        "This may change, with {@undecided.with_noun("entry", "entries")} still to decide."
      </p>
    }
  </section>
}
