// Works out which sculptures are ready to weld, and which need a fresh wax.
import unicode
import ./gauge { Gauge }
import ./pour { Pour, Wax }
import ./proposals { Proposals }

pub table Standing | label: Str {
  sound            | "In bronze"
  proposed         | "Proposed"
  suspect          | "Possibly short"
  tied             | "Your call"
  short            | "Short pour"
  missing          | "No casting"
  awaited          | "Awaiting recast"
}

pub data Part { key wax: Int, standing: Standing }

pub fn Part.needs_fresh_wax(self) -> Bool { @standing is :short | :missing }

pub table Readiness  | label: Str             | brief: Str {
  ready              | "Ready to weld"        | "Ready"
  still_to_confirm   | "Still to confirm"     | "Waiting"
  waiting_for_recast | "Waiting for a recast" | "Recast"
  needs_wax          | "Needs a fresh wax"    | "New wax"
}

pub data Sculpture { key name: Text, parts: List<Part>, readiness: Readiness }

// Its sound castings that are still two sections joined by a gate.
pub fn Sculpture.gates_to_cut(self, pour: Pour) -> List<Int> {
  pour.matches
    .filter(made => made.verdict == :sound and made.pairing.is_joined())
    .filter(made => @parts.any(part => made.pairing.has_wax(part.wax)))
    .map(made => made.pairing.casting)
}

// They're in the order that the wax list first names them.
pub fn sculptures(pour: Pour, gauge: Gauge, proposals: Proposals) -> List<Sculpture> {
  // Each wax has exactly one sculpture of its name. Unless it has been replaced, it's a part of
  // that once, and of no other.
  claim every wax in pour.waxes {
    result.count(it => is_same_name(it.name, wax.sculpture)) == 1
  }

  claim every found in result {
    every at, wax in pour.waxes {
      found.parts.count(part => part.wax == at)
        == Int(is_same_name(found.name, wax.sculpture) and not pour.is_replaced(at))
    }
  }

  // However often a section has been recast, it counts once.
  claim every found in result {
    every line, wax in pour.lines() {
      found.parts.count(part => pour.line_of(part.wax) == line)
        == Int(is_same_name(found.name, wax.sculpture))
    }
  }

  // Nothing is drawn that isn't on the wax list.
  claim every found in result {
    not found.parts.is_empty() and found.parts.all(part => 0 <= part.wax < pour.waxes.size)
  }

  claim every found in result { (found.readiness == :ready) == is_complete(found.name, pour) }

  // The wax room is asked for just the short pours, and the waxes that nothing is offered for and
  // that aren't awaited.
  claim every found in result {
    every part in found.parts { part.needs_fresh_wax() == is_lost(part.wax, pour, proposals) }
  }

  claim every found in result {
    (found.readiness == :needs_wax) == found.parts.any(part => part.needs_fresh_wax())
  }

  claim every found in result {
    spec has_one_to_come =
      found.parts.any(part => pour.is_awaited(part.wax) and not is_offered(part.wax, proposals))
    (found.readiness == :waiting_for_recast) == (has_one_to_come and found.readiness != :needs_wax)
  }

  sculpture_names(pour.lines()).map(name => sculpture(name, pour, gauge, proposals))
}

// The name of each sculpture that a wax list makes, and how many sections it has.
pub fn section_counts(waxes: [Wax]) -> List<(Text, Int)> {
  sculpture_names(waxes)
    .map(name => (name, Int(waxes.count(wax => is_same_name(name, wax.sculpture)))))
}

fn sculpture_names(waxes: [Wax]) -> List<Text> {
  claim every wax in waxes { result.count(name => is_same_name(name, wax.sculpture)) == 1 }
  claim every name in result { waxes.any(wax => wax.sculpture == name) }

  var names = List<Text>()
  for next, wax in waxes {
    invariant every at, other in waxes {
      Int(at < next) <= names.count(name => is_same_name(name, other.sculpture)) <= 1
    }

    if not names.any(name => is_same_name(name, wax.sculpture)) { names.push(wax.sculpture) }
  }

  names
}

pub fn is_same_name(one: Str, other: Str) -> Bool {
  unicode.name_key(one) == unicode.name_key(other)
}

// The welder is called just when she has passed a casting for each section's newest wax.
spec fn is_complete(name: Str, pour: Pour) -> Bool {
  every at, wax in pour.waxes {
    if is_same_name(name, wax.sculpture) and not pour.is_replaced(at) {
      pour.matches.any(made => made.pairing.has_wax(at) and made.verdict == :sound)
    }
  }
}

spec fn is_lost(wax: Int, pour: Pour, proposals: Proposals) -> Bool {
  if pour.is_wax_free(wax) {
    not is_offered(wax, proposals) and not pour.is_awaited(wax)
  } else {
    pour.matches.any(made => made.pairing.has_wax(wax) and made.verdict == :short)
  }
}

spec fn is_offered(wax: Int, proposals: Proposals) -> Bool {
  proposals.clear.any(offer => offer.pairing.has_wax(wax))
    or proposals.tied.any(offer => offer.pairing.has_wax(wax))
}

fn sculpture(name: Str, pour: Pour, gauge: Gauge, proposals: Proposals) -> Sculpture {
  claim (result.readiness == :ready) == is_complete(name, pour)
  claim every at, wax in pour.waxes {
    result.parts.count(part => part.wax == at)
      == Int(is_same_name(name, wax.sculpture) and not pour.is_replaced(at))
  }

  claim every line, wax in pour.lines() {
    result.parts.count(part => pour.line_of(part.wax) == line)
      == Int(is_same_name(name, wax.sculpture))
  }

  claim every part in result.parts {
    part.needs_fresh_wax() == is_lost(part.wax, pour, proposals)
      and (part.standing == :awaited)
        == (pour.is_awaited(part.wax) and not is_offered(part.wax, proposals))
  }

  newest = pour.newest_waxes()
  own = newest.filter(wax => is_same_name(name, pour.waxes[wax].sculpture))
  prove every at, wax in pour.waxes {
    own.count(it => it == at)
      == if is_same_name(name, wax.sculpture) { newest.count(it => it == at) } else { 0 }
  }

  prove every line, wax in pour.lines() {
    own.count(it => pour.line_of(it) == line)
      == if is_same_name(name, wax.sculpture) {
        newest.count(it => pour.line_of(it) == line)
      } else {
        0
      }
  }

  parts = own.map(wax => Part { wax, standing: standing_of(wax, pour, gauge, proposals) })
  Sculpture { name, readiness: readiness_of(parts), parts }
}

fn readiness_of(parts: [Part]) -> Readiness {
  if parts.any(part => part.needs_fresh_wax()) { return :needs_wax }
  if parts.any(part => part.standing == :awaited) { return :waiting_for_recast }
  if parts.all(part => part.standing == :sound) { :ready } else { :still_to_confirm }
}

fn standing_of(wax: Int, pour: Pour, gauge: Gauge, proposals: Proposals) -> Standing {
  // Her verdict stands, whatever the multiple and the proposals have become.
  claim (result is :sound | :short) == pour.matches.any(made => made.pairing.has_wax(wax))
  claim every made in pour.matches {
    if made.pairing.has_wax(wax) { (result == :sound) == (made.verdict == :sound) }
  }

  if pour.matches.first_where(made => made.pairing.has_wax(wax)) is some(made) {
    return if made.verdict == :sound { :sound } else { :short }
  }

  if proposals.clear.first_where(offer => offer.pairing.has_wax(wax)) is some(offer) {
    return if gauge.fit(pour, offer.pairing) == :light { :suspect } else { :proposed }
  }

  if proposals.tied.any(offer => offer.pairing.has_wax(wax)) { return :tied }
  if pour.is_awaited(wax) { :awaited } else { :missing }
}
