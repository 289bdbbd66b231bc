// Lays the two lists side by side. An entry is a match, a tie, or one piece that's left over.
import ./gauge { Gauge }
import ./groups { Group, each_piece_is_linked, groups }
import ./pour { Match, Pairing, Pour }
import ./proposals { Proposals }

part proofs/entries

pub type Finding = confirmed(Match) | proposed(Pairing) | tied(List<Pairing>) | left_over

pub data Entry { pieces: Group, finding: Finding }

pub fn entries(pour: Pour, proposals: Proposals) -> List<Entry> {
  // Every piece on either list is in exactly one entry.
  claim every wax in 0..pour.waxes.size {
    result.sum(entry => entry.pieces.waxes.count(it => it == wax)) == 1
  }

  claim every casting in 0..pour.castings.size {
    result.sum(entry => entry.pieces.castings.count(it => it == casting)) == 1
  }

  // An entry has just the pieces of its match or its tie, or else one piece that's in neither.
  claim if proposals.are_for(pour) {
    every entry in result { entry.is_faithful(pour, proposals) }
  }

  // Each match, proposal and option of a tie is shown as what it is.
  claim if proposals.are_for(pour) { shows_all(result, pour, proposals) }

  offers = (proposals.clear + proposals.tied).map(offer => offer.pairing)
  links = pour.matches.map(made => made.pairing) + offers
  grouped = groups(pour, links)
  found = grouped.map(pieces => Entry { pieces, finding: finding_for(pieces, pour, proposals) })
  prove are_links(links, pour, proposals)
  prove if proposals.are_for(pour) {
    every entry in found { entry.is_faithful(pour, proposals) }
  } by {
    prove links.all(it => pour.lists(it))
    prove every entry in found { entry.is_faithful(pour, proposals) } by {
      group_is_faithful(entry, links, pour, proposals)
    }
  }

  prove if proposals.are_for(pour) { shows_all(found, pour, proposals) } by {
    nothing_is_hidden(found, pour, proposals)
  }

  found
}

spec fn Entry.is_faithful(self, pour: Pour, proposals: Proposals) -> Bool {
  match @finding {
    :confirmed(made) => pour.matches.has(made) and are_pieces_of(@pieces, [made.pairing])
    :proposed(pairing) =>
      proposals.clear.any(it => it.pairing == pairing) and are_pieces_of(@pieces, [pairing])
    :tied(options) => options.all(option => proposals.tied.any(it => it.pairing == option))
      and are_pieces_of(@pieces, options)
    :left_over => is_one_piece(@pieces)
      and not pour.matches.any(it => touches(@pieces, it.pairing))
      and not proposals.clear.any(it => touches(@pieces, it.pairing))
      and not proposals.tied.any(it => touches(@pieces, it.pairing))
  }
}

spec fn are_pieces_of(pieces: Group, pairings: [Pairing]) -> Bool {
  pieces.waxes.all(wax => pairings.any(it => it.has_wax(wax)))
    and pieces.castings.all(casting => pairings.any(it => it.casting == casting))
    and pairings.all(it => pieces.castings.has(it.casting) and pieces.keeps_whole(it))
}

// No piece is listed twice, by the first two claims.
spec fn is_one_piece(pieces: Group) -> Bool {
  if pieces.waxes.first() is some(wax) {
    pieces.castings.is_empty() and pieces.waxes.all(it => it == wax)
  } else {
    pieces.castings.first() is some(casting) and pieces.castings.all(it => it == casting)
  }
}

spec fn touches(pieces: Group, pairing: Pairing) -> Bool {
  pieces.castings.has(pairing.casting) or pieces.waxes.any(wax => pairing.has_wax(wax))
}

spec fn shows_all(shown: [Entry], pour: Pour, proposals: Proposals) -> Bool {
  pour.matches.all(made => shown.any(entry => entry.finding == :confirmed(made)))
    and proposals.clear.all(offer => shown.any(entry => entry.finding == :proposed(offer.pairing)))
    and proposals.tied.all(
      offer => shown.any(entry => entry.finding is :tied(options) and options.has(offer.pairing))
    )
}

fn finding_for(pieces: Group, pour: Pour, proposals: Proposals) -> Finding {
  claim is_finding_for(result, pieces, pour, proposals)

  for made in pour.matches {
    if pieces.castings.has(made.pairing.casting) { return :confirmed(made) }
  }

  for offer in proposals.clear {
    if pieces.castings.has(offer.pairing.casting) { return :proposed(offer.pairing) }
  }

  options = proposals.tied.filter(offer => pieces.castings.has(offer.pairing.casting))
  if options.is_empty() { :left_over } else { :tied(options.map(offer => offer.pairing)) }
}

pub fn Entry.pairings(self) -> List<Pairing> {
  match @finding {
    :confirmed(made) => [made.pairing]
    :proposed(pairing) => [pairing]
    :tied(options) => options
    :left_over => []
  }
}

// A tie among many is better settled by hand than from a wall of buttons.
const shortlist_size = 6

// The pairings that are worth drawing: for each casting, the closest few, in the wax list's order.
pub fn Entry.shortlist(self, pour: Pour, gauge: Gauge) -> List<Pairing> {
  pairings = @pairings()
  @pieces.castings.flat_map(casting => {
    var closest = pairings.filter(it => it.casting == casting)
    closest.sort_by(it => gauge.deviation(pour, it).abs())
    closest.truncate(shortlist_size)
    closest.sorted_by(it => it.wax)
  })
}

pub fn Entry.spans_sculptures(self, pour: Pour) -> Bool {
  Set.of(@pieces.waxes.map(wax => pour.waxes[wax].sculpture)).size > 1
}

// The pairing of an entry that has just one.
pub fn Entry.pairing(self) -> Pairing? {
  if @pairings() is [only] { only } else { none }
}

// The line of the wax list that it's shown at. A stray has none.
pub fn Entry.line(self, pour: Pour) -> Int? { pour.line_of(try @pieces.waxes.first()) }

// An entry is known by its first piece, so it keeps its place on the page as it's decided.
pub fn Entry.id(self) -> Int { @pieces.waxes.first() else (-1 - @pieces.castings[0]) }

pub table Filter | label: Str  | when_empty: Str {
  everything     | "All"       | "Both lists are empty."
  undecided      | "To decide" | "There's nothing left to decide."
  left_over      | "Left over" | "No piece on either list is left over."
  confirmed      | "Confirmed" | "Nothing has been confirmed yet."
}

pub table shows(filter: Filter, finding: Finding) -> Bool {
  :everything | _                        => true
  :undecided  | :proposed(_) or :tied(_) => true
  :left_over  | :left_over               => true
  :confirmed  | :confirmed(_)            => true
  _           | _                        => false
}
