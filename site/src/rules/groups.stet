// Gathers the pieces that pairings tie together. A piece that's in no pairing is a group by itself.
import ./pour { Pairing, Pour, positions }

pub data Group { waxes: List<Int>, castings: List<Int> }

// The groups are in the order of the wax list, and lone castings come last.
pub fn groups(pour: Pour, pairings: [Pairing]) -> List<Group> {
  claim every wax in 0..pour.waxes.size {
    result.sum(group => group.waxes.count(it => it == wax)) == 1
  }

  claim every casting in 0..pour.castings.size {
    result.sum(group => group.castings.count(it => it == casting)) == 1
  }

  labels = label_pieces(pour.waxes.size, pour.castings.size, pairings)
  gather(labels[..pour.waxes.size], labels[pour.waxes.size..], labels.size)
}

fn gather(wax_labels: [Int], casting_labels: [Int], limit: Size) -> List<Group> {
  claim every wax, label in wax_labels {
    if 0 <= label < limit { result.sum(group => group.waxes.count(it => it == wax)) == 1 }
  }

  claim every casting, label in casting_labels {
    if 0 <= label < limit {
      result.sum(group => group.castings.count(it => it == casting)) == 1
    }
  }

  var found = List<Group>()
  for next in 0..limit {
    invariant every wax, label in wax_labels {
      found.sum(group => group.waxes.count(it => it == wax))
        == if 0 <= label < next { 1 } else { 0 }
    }

    invariant every casting, label in casting_labels {
      found.sum(group => group.castings.count(it => it == casting))
        == if 0 <= label < next { 1 } else { 0 }
    }

    group = Group { waxes: labeled(wax_labels, next), castings: labeled(casting_labels, next) }
    if not group.waxes.is_empty() or not group.castings.is_empty() { found.push(group) }
  }

  found
}

fn labeled(labels: [Int], wanted: Int) -> List<Int> {
  claim every at, label in labels {
    result.count(it => it == at) == if label == wanted { 1 } else { 0 }
  }

  var found = List<Int>()
  for next, label in labels {
    invariant every at, other in labels {
      found.count(it => it == at) == if at < next and other == wanted { 1 } else { 0 }
    }

    if label == wanted { found.push(next) }
  }

  found
}

// Labels each piece with the first one in its group. The castings are counted after the waxes.
fn label_pieces(waxes: Size, castings: Size, pairings: [Pairing]) -> List<Int> {
  claim result.size == waxes + castings
  claim every label in result { 0 <= label < result.size }

  var labels = positions(waxes + castings)
  for pairing in pairings {
    for wax in pairing.waxes() { merge(edit labels, wax, waxes + pairing.casting) }
  }

  labels
}

fn merge(edit labels: List<Int>, one: Int, other: Int) {
  (kept, dropped) = (min(labels[one], labels[other]), max(labels[one], labels[other]))
  if kept == dropped { return }
  for edit label in labels {
    if label == dropped { label = kept }
  }
}
