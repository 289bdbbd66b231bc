// The two lists, on facing pages. Each casting is opposite the wax that it's matched with.
import ../desk
import ../rules/entries { Entry }
import ./entry_row { EntryRow }
import ./pieces { CastingTitles, WaxTitles }

pub fn go_to_wax(wax: Int) {
  entry = desk.entries.first_where(it => it.pieces.waxes.has(wax)) else return
  Window.focus("entry-{entry.id()}")
}

pub view Spread() {
  <section class="spread" aria-label="The two lists">
    <PageHeads/>
    for sculpture in desk.sculptures {
      <Chapter
        title={sculpture.name}
        entries={desk.entries.filter(
          entry => sculpture.parts.any(part => entry.pieces.waxes.first() == part.wax)
        )}
      />
    }
    <Chapter
      title="On the bench, with no wax"
      entries={desk.entries.filter(entry => entry.pieces.waxes.is_empty())}
    />
  </section>
}

view PageHeads() {
  (waxes, castings) = (desk.pour.waxes, desk.pour.castings)

  <header class="page-heads">
    <div class="verso">
      <h2><small>"Table 1"</small>" Waxes sent"</h2>
      <p class="total">
        "{waxes.size.with_noun("section", "sections")}, {desk.job.show_wax(waxes.sum(it => Int(it.weight)))}"
      </p>
      <div class="column-titles"><WaxTitles/></div>
    </div>
    <div class="recto">
      <h2><small>"Table 2"</small>" Bronzes on the bench"</h2>
      <p class="total">
        "{castings.size.with_noun("casting", "castings")}, {desk.job.show_bronze(castings.sum(it => Int(it.weight)))}"
      </p>
      <div class="column-titles"><CastingTitles/></div>
    </div>
  </header>
}

view Chapter(title: Str, entries: [Entry]) {
  if entries.is_empty() { return }

  <h3>{title}</h3>
  <ul>
    for entry in entries key entry.id() { <EntryRow entry={entry}/> }
  </ul>
}
