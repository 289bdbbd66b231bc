// Works out which sculptures are ready to weld, and which need a fresh wax.
import unicode
import ./gauge { Gauge }
import ./pour { Pour, positions }
import ./proposals { Proposals }

pub table Standing | label: Str {
  sound            | "In bronze"
  proposed         | "Proposed"
  suspect          | "Possibly short"
  tied             | "Your call"
  short            | "Short pour"
  missing          | "No casting"
}

pub data Part { key wax: Int, standing: Standing }

pub fn Part.needs_fresh_wax(self) -> Bool { @standing is :short | :missing }

pub table Readiness | label: Str          | brief: Str {
  ready             | "Ready to weld"     | "Ready"
  waiting           | "Still to confirm"  | "Waiting"
  needs_wax         | "Needs a fresh wax" | "New wax"
}

pub data Sculpture { key name: Text, parts: List<Part>, readiness: Readiness }

// Its sound castings that are still two sections joined by a gate.
pub fn Sculpture.gates_to_cut(self, pour: Pour) -> List<Int> {
  pour.matches
    .filter(made => made.verdict == :sound and made.pairing.is_joined())
    .filter(made => @parts.any(part => made.pairing.has_wax(part.wax)))
    .map(made => made.pairing.casting)
}

// They're in the order that the wax list first names them.
pub fn sculptures(pour: Pour, gauge: Gauge, proposals: Proposals) -> List<Sculpture> {
  var names = List<Text>()
  for wax in pour.waxes {
    if not names.any(name => is_same_name(name, wax.sculpture)) { names.push(wax.sculpture) }
  }

  names.map(name => sculpture(name, pour, gauge, proposals))
}

pub fn is_same_name(one: Str, other: Str) -> Bool {
  unicode.name_key(one) == unicode.name_key(other)
}

fn sculpture(name: Str, pour: Pour, gauge: Gauge, proposals: Proposals) -> Sculpture {
  // The welder is called just when she has passed a casting for every one of its waxes.
  spec is_complete = every at, wax in pour.waxes {
    if is_same_name(name, wax.sculpture) {
      pour.matches.any(made => made.pairing.has_wax(at) and made.verdict == :sound)
    }
  }

  claim (result.readiness == :ready) == is_complete

  parts = positions(pour.waxes.size)
    .filter(wax => is_same_name(name, pour.waxes[wax].sculpture))
    .map(wax => Part { wax, standing: standing_of(wax, pour, gauge, proposals) })
  Sculpture { name, readiness: readiness_of(parts), parts }
}

fn readiness_of(parts: [Part]) -> Readiness {
  if parts.any(part => part.needs_fresh_wax()) { return :needs_wax }
  if parts.all(part => part.standing == :sound) { :ready } else { :waiting }
}

fn standing_of(wax: Int, pour: Pour, gauge: Gauge, proposals: Proposals) -> Standing {
  // Her verdict stands, whatever the multiple and the proposals have become.
  claim (result is :sound | :short) == not pour.is_wax_free(wax)
  claim every made in pour.matches {
    if made.pairing.has_wax(wax) { (result == :sound) == (made.verdict == :sound) }
  }

  if pour.matches.first_where(made => made.pairing.has_wax(wax)) is some(made) {
    return if made.verdict == :sound { :sound } else { :short }
  }

  if proposals.clear.first_where(offer => offer.pairing.has_wax(wax)) is some(offer) {
    return if gauge.fit(pour, offer.pairing) == :light { :suspect } else { :proposed }
  }

  if proposals.tied.any(offer => offer.pairing.has_wax(wax)) { :tied } else { :missing }
}
