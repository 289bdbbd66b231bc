// The sections that the wax room has to make again.
import fields
import extra/data_table { column }
import widgets/toasts
import ../desk
import ../rules/entries { shows }
import ../wording { describe_shortfall }

data FreshWax { at: Int, mark: Text, sculpture: Text, section: Text, reason: Text }
FreshWax is fields.Fields

live needed = desk.wax_order.definite.map(part => {
  wax = desk.pour.waxes[part.wax]
  FreshWax {
    at: part.wax,
    mark: wax.mark,
    sculpture: wax.sculpture,
    section: wax.section,
    reason: part.standing.label,
  }
})

const shortfall_title = "Don't make these until it's decided which"

live shortfalls = desk.wax_order.shortfalls.map(it => describe_shortfall(desk.pour, it))

fn FreshWax.line(self) -> Text {
  "{@mark} {@section}, {@sculpture} ({@reason.lower_ascii()})".trim()
}

fn order_text() -> Text {
  var parts = List<Text>()
  if not @needed.is_empty() {
    parts.push("Fresh waxes needed:\n{@needed.map(it => it.line()).join("\n")}")
  }

  if not @shortfalls.is_empty() { parts.push("{shortfall_title}:\n{@shortfalls.join("\n")}") }
  parts.join("\n\n")
}

action copy_order() {
  skip if running

  if await Clipboard.write(order_text()) {
    toasts.show("The order is copied.", kind: :success)
  } else {
    toasts.show("This browser wouldn't copy the order.", kind: :error)
  }
}

pub view WaxOrder() {
  live columns = [
    column("section", "Section"), column("mark", "Mark"), column("sculpture", "Sculpture"),
    column("reason", "Why"),
  ]

  // It's all one page, so that all of it is printed. A table with no pages only draws what's in
  // view.
  var query = data_table.Query { page_size: 1_000_000 }
  live table =
    data_table.table(@needed, row => "{row.at}", @columns, query: @query, on.query: @query = value)
  live undecided = desk.entries.count(entry => shows(:undecided, entry.finding))

  <section id="order" class="leaf" aria-label="Order for the wax room">
    <header>
      <h2><small>"Table 3"</small>" Order for the wax room"</h2>
      <div class="row screen-only">
        <button class="small" disabled={desk.wax_order.is_empty()} on.click={copy_order()}>
          "Copy the order"
        </button>
        <button class="small" on.click={Window.print()}>"Print the page"</button>
      </div>
    </header>
    if desk.wax_order.is_empty() {
      <p>"No fresh wax is needed so far."</p>
    } else if not @needed.is_empty() {
      <data_table.Table table={@table} label="Fresh waxes" class="slip"/>
    }
    if not @shortfalls.is_empty() {
      <div class="shortfalls">
        <h3>{shortfall_title}</h3>
        <ul>
          for at, sentence in @shortfalls key at { <li>{sentence}</li> }
        </ul>
      </div>
    }
    if @undecided > 0 {
      <p class="footnote">
        "This may change, with {@undecided.with_noun("entry", "entries")} still to decide."
      </p>
    }
  </section>
}
