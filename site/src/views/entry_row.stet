// One entry, across both pages: its waxes, the lines that join them to its castings, and those.
import ../desk
import ../rules/entries { Entry }
import ../rules/pour { Evidence }
import ../wording { remark }
import ./decisions { Choices, Controls, FreshWaxChoices }
import ./pieces { CastingLine, WaxLine }

pub view EntryRow(entry: Entry) {
  is_off = entry.finding is :proposed(pairing) and desk.gauge.fit(desk.pour, pairing) != :fits

  <li id="entry-{entry.id()}" class="entry {kind_of(entry)}" class.flagged={is_off} tabindex="-1">
    <div class="waxes">
      for wax in entry.pieces.waxes {
        <WaxLine at={wax} names_sculpture={entry.spans_sculptures(desk.pour)}/>
      }
      if entry.pieces.waxes.is_empty() {
        <p class="absent">"Left over: no wax accounts for it."</p>
      }
    </div>
    <Leaders entry={entry}/>
    <div class="castings">
      for casting in entry.pieces.castings { <CastingLine at={casting} pairing={entry.pairing()}/> }
      if entry.pieces.castings.is_empty() {
        <p class="absent">"Left over: {why_alone(entry.pieces.waxes[0])}."</p>
      }
    </div>
    <div class="controls"><Controls entry={entry}/></div>
    if remark(desk.job, desk.gauge, entry) is some(text) { <p class="remark">{text}</p> }
    <div class="fresh"><FreshWaxChoices entry={entry}/></div>
    <div class="choices"><Choices entry={entry}/></div>
  </li>
}

fn kind_of(entry: Entry) -> Literal {
  match entry.finding {
    :confirmed(_) => "confirmed"
    :proposed(_) => "proposed"
    :tied(_) => "tied"
    :left_over if entry.pieces.waxes.any(it => desk.pour.is_replaced(it)) => "left-over set-aside"
    :left_over if entry.pieces.waxes.any(it => desk.pour.is_awaited(it)) => "left-over awaited"
    :left_over => "left-over"
  }
}

fn why_alone(wax: Int) -> Text {
  if desk.pour.is_replaced(wax) { return "replaced by wax {desk.pour.wax_number(wax) + 1}" }
  if desk.pour.is_awaited(wax) { "its recast is awaited" } else { "no casting found" }
}

table evidence_label(evidence: Evidence) -> Str {
  :whole_mark             => "mark"
  :part_mark              => "part mark"
  :no_mark or :other_mark => "weight"
}

view Leaders(entry: Entry) {
  <div class="leaders">
    <svg viewBox="0 0 100 100" preserveAspectRatio="none" aria-hidden="true">
      for i, pairing in entry.shortlist(desk.pour, desk.gauge) key i {
        for wax in pairing.waxes() {
          from = height_of(wax, entry.pieces.waxes)
          to = height_of(pairing.casting, entry.pieces.castings)
          <path d="M8 {from} C50 {from} 50 {to} 92 {to}"/>
        }
      }
    </svg>
    if entry.pairing() is some(pairing) {
      if pairing.is_joined() {
        <span class="evidence">"gate"</span>
      } else if entry.finding is :proposed(_) {
        <span class="evidence">{evidence_label(desk.pour.evidence(pairing))}</span>
      }
      if desk.close_matches.has(pairing) { <span class="close">"close"</span> }
    }
  </div>
}

// The pieces on a side share its height equally. This is how far down one's middle is, in percent.
fn height_of(piece: Int, side: [Int]) -> Int {
  at = side.find(piece) else panic("an entry has all the pieces of its pairings")
  (100 * at + 50) / side.size
}
