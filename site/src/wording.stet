// What the page calls things, and how it explains what it has found.
import unicode
import ./rules/entries { Entry }
import ./rules/gauge { Gauge }
import ./rules/groups { Group }
import ./rules/marks { Mark, could_be_joined, count_marks, marks_in }
import ./rules/order { Shortfall }
import ./rules/pour { Pairing, Pour, Wax }
import ./rules/sculptures { is_same_name }
import ./job { Job }

pub fn wax_name(wax: Wax) -> Text { "{wax.mark} {wax.section}".trim() }

fn with_sculpture(wax: Wax) -> Text { "{wax_name(wax)} ({wax.sculpture})" }

// The marks that don't say which sculpture a wax is from, as with the casts of an edition. That
// includes any that only read alike with their sections, such as "A", "1 Head" and "A 1", "Head".
pub fn find_shared_marks(waxes: [Wax]) -> Set<Text> {
  var sculptures_by_mark = Map<Mark, Set<Text>>(), sculptures_by_name = Map<Text, Set<Text>>()
  marked = waxes.filter(wax => not wax.mark.is_empty())
  for wax in marked {
    sculpture = unicode.name_key(wax.sculpture)
    sculptures_by_mark.get_or_insert(Mark(wax.mark), Set()).add(sculpture)
    sculptures_by_name.get_or_insert(wax_name(wax), Set()).add(sculpture)
  }

  shared = marked.filter(
    wax => sculptures_by_mark[Mark(wax.mark)].size > 1 or sculptures_by_name[wax_name(wax)].size > 1
  )
  Set.of(shared.map(wax => wax.mark))
}

pub fn part_name(wax: Wax, shared_marks: Set<Text>) -> Text {
  if shared_marks.has(wax.mark) { with_sculpture(wax) } else { wax_name(wax) }
}

// Without a mark, two sculptures' heads would have the same name.
fn full_name(wax: Wax, shared_marks: Set<Text>) -> Text {
  if wax.mark.is_empty() { with_sculpture(wax) } else { part_name(wax, shared_marks) }
}

pub fn wax_names(pour: Pour, waxes: [Int], shared_marks: Set<Text>) -> Text {
  listed(waxes.map(wax => full_name(pour.waxes[wax], shared_marks)))
}

// Which of its section's waxes this is, if that has had more than one.
pub fn wax_version(pour: Pour, wax: Int) -> Text? {
  if pour.is_replaced(wax) { return "wax {pour.wax_number(wax)}, replaced" }
  if pour.is_fresh(wax) { "wax {pour.wax_number(wax)}" } else { none }
}

pub fn casting_name(pour: Pour, casting: Int) -> Text { "No. {pour.casting_number(casting)}" }

pub fn listed(names: [Text]) -> Text {
  if names.size < 2 { return names.join("") }
  "{names[..names.size - 1].join(", ")} and {names[names.size - 1]}"
}

// A sculpture is named once for each run of its waxes.
pub fn describe_shortfall(pour: Pour, shortfall: Shortfall) -> Text {
  waxes = shortfall.waxes.map(at => pour.waxes[at])
  var names = List<Text>()
  for at, wax in waxes {
    is_same = at > 0 and is_same_name(waxes[at - 1].sculpture, wax.sculpture)
    names.push(if is_same { wax_name(wax) } else { "{wax.sculpture}'s {wax_name(wax)}" })
  }

  "At least {shortfall.at_least} of {listed(names)} will be needed."
}

pub fn signed_percent(tenths: Int) -> Text {
  sign = if tenths < 0 { "−" } else if tenths > 0 { "+" } else { "" }
  "{sign}{tenths.abs() / 10}.{tenths.abs() % 10}%"
}

// A sentence or two about an entry that needs a closer look. A routine one has none.
pub fn remark(job: Job, gauge: Gauge, entry: Entry) -> Text? {
  about_weight: Text? = match entry.finding {
    :proposed(pairing) => proposal_remark(job, gauge, pairing)
    :tied(_) => tie_remark(job.pour, entry.pieces)
    :confirmed(_) | :left_over => return none
  }

  pairings = entry.pairings()
  var sentences = entry.pieces.castings.flat_map(
    casting => mark_remarks(job.pour, casting, pairings.filter(it => it.casting == casting))
  )
  if about_weight is some(sentence) { sentences.insert(0, sentence) }
  if sentences.is_empty() { none } else { sentences.join(" ") }
}

// What a casting's offers leave unexplained of its marks.
fn mark_remarks(pour: Pour, casting: Int, offers: [Pairing]) -> List<Text> {
  (name, sections) = (casting_name(pour, casting), pour.sections_on(casting))
  if sections == :several {
    waxes = Set.of(offers.flat_map(it => it.waxes()))
    lacks_wax = waxes.size < count_marks(pour.castings[casting].mark)
    lack = if lacks_wax { ", but has no free wax to go with one of them" } else { "" }
    return ["{name} shows more than two marks{lack}. Cut its gates, and list each piece's weight."]
  }

  var sentences = List<Text>()
  if sections == :two and offers.any(it => not it.is_joined()) {
    sentences.push(
      "{name} has a second mark, but no free wax to go with it. Look for another section on it."
    )
  }

  if offers.any(it => goes_against_mark(pour, it)) {
    sentences.push("The mark on {name} doesn't agree, so check that it's misread.")
  }

  sentences
}

fn goes_against_mark(pour: Pour, pairing: Pairing) -> Bool {
  second = pairing.second else return pour.evidence(pairing) == :other_mark
  marks = marks_in(pour.castings[pairing.casting].mark)
  not could_be_joined(marks, Mark(pour.waxes[pairing.wax].mark), Mark(pour.waxes[second].mark))
}

fn proposal_remark(job: Job, gauge: Gauge, pairing: Pairing) -> Text? {
  excess = job.pour.castings[pairing.casting].weight - gauge.predict(job.pour.wax_weight(pairing))
  amount = job.show_estimate(excess.abs())
  match gauge.fit(job.pour, pairing) {
    :light => "Possible short pour: it's {amount} light. Look for rounded or missing edges."
    :heavy => "It's {amount} heavy. Look for a sprue or core left in, or a misread mark."
    :fits if pairing.is_joined() =>
      "It weighs as much as these two together. Look for a gate joining them."
    :fits => none
  }
}

// A casting with three marks has to be cut up first, as its own remark says.
fn tie_remark(pour: Pour, pieces: Group) -> Text? {
  if pieces.castings.any(it => pour.sections_on(it) == :several) { return none }

  surplus = if pieces.waxes.size > pieces.castings.size {
    " There are more waxes than castings."
  } else {
    ""
  }

  "Your call: the marks and weights can't settle this, so go by eye.{surplus}"
}
