// The two lists, on facing pages. Each casting is opposite the wax that it's matched with.
import widgets/tabs
import ../desk
import ../rules/entries { Entry, Filter, shows }
import ./entry_row { EntryRow }
import ./pieces { CastingTitles, WaxTitles }

var filter = Filter.everything

// A fresh wax comes just after the one that it replaces.
live shown = desk.entries
  .filter(entry => shows(@filter, entry.finding))
  .sorted_by(entry => entry.line(desk.pour) else 0)

task show_new_lists_in_full {
  restart on desk.pour.waxes, desk.pour.castings

  @filter = :everything
}

pub fn go_to_wax(wax: Int) {
  entry = desk.entries.first_where(it => it.pieces.waxes.has(wax)) else return
  if not shows(@filter, entry.finding) { @filter = :everything }
  Window.focus("entry-{entry.id()}")
}

pub view Spread() {
  <section aria-label="The two lists">
    <tabs.Tabs
      id="lists"
      class="thumb-index"
      aria-label="Show"
      items={Filter.all}
      selected={@filter}
      on.select={@filter = value}
    >
      view label(choice) {
        "{choice.label} {desk.entries.count(entry => shows(choice, entry.finding))}"
      }
    </tabs.Tabs>
    <tabs.Panel id="lists" class="spread">
      <PageHeads/>
      for sculpture in desk.sculptures {
        lines = sculpture.parts.map(part => desk.pour.line_of(part.wax))
        <Chapter
          title={sculpture.name}
          entries={@shown.filter(entry => entry.line(desk.pour) is some(line) and lines.has(line))}
        />
      }
      <Chapter
        title="On the bench, with no wax"
        entries={@shown.filter(entry => entry.pieces.waxes.is_empty())}
      />
      if @shown.is_empty() { <p class="nothing">{@filter.when_empty}</p> }
    </tabs.Panel>
  </section>
}

view PageHeads() {
  waxes = desk.pour.newest_waxes().map(at => desk.pour.waxes[at])
  castings = desk.pour.castings

  <header class="page-heads">
    <div class="verso">
      <h2><small>"Table 1"</small>" Waxes sent"</h2>
      <p class="total">
        "{waxes.size.with_noun("section", "sections")}, {desk.job.show_wax(waxes.sum(it => Int(it.weight)))}"
      </p>
      <div class="column-titles"><WaxTitles/></div>
    </div>
    <div class="recto">
      <h2><small>"Table 2"</small>" Bronzes on the bench"</h2>
      <p class="total">
        "{castings.size.with_noun("casting", "castings")}, {desk.job.show_bronze(castings.sum(it => Int(it.weight)))}"
      </p>
      <div class="column-titles"><CastingTitles/></div>
    </div>
  </header>
}

view Chapter(title: Str, entries: [Entry]) {
  if entries.is_empty() { return }

  <h3>{title}</h3>
  <ul>
    for entry in entries key entry.id() { <EntryRow entry={entry}/> }
  </ul>
}
