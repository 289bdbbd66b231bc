// Gathers the pieces that pairings tie together. A piece that's in no pairing is a group by itself.
import ./pour { Pairing, Pour, positions }

pub data Group { waxes: List<Int>, castings: List<Int> }

// It has all of the pairing's pieces, or none.
pub spec fn Group.keeps_whole(self, pairing: Pairing) -> Bool {
  @waxes.has(pairing.wax) == @castings.has(pairing.casting)
    and @waxes.has(pairing.second else pairing.wax) == @castings.has(pairing.casting)
}

// It has all of the other's pieces, or none.
pub spec fn Group.keeps_together(self, other: Group) -> Bool {
  (other.waxes.all(it => @waxes.has(it)) and other.castings.all(it => @castings.has(it)))
    or (other.waxes.all(it => not @waxes.has(it))
      and other.castings.all(it => not @castings.has(it)))
}

// It can't be split without splitting one of the pairings.
pub spec fn Group.is_linked_by(self, pairings: [Pairing]) -> Bool {
  every side: Group {
    if pairings.all(it => side.keeps_whole(it)) { side.keeps_together(self) }
  }
}

pub spec fn Group.is_from(self, pour: Pour) -> Bool {
  @waxes.size + @castings.size > 0
    and @waxes.all(it => 0 <= it < pour.waxes.size)
    and @castings.all(it => 0 <= it < pour.castings.size)
}

// The groups are in the order of the wax list, and lone castings come last.
pub fn groups(pour: Pour, pairings: [Pairing]) -> List<Group> {
  claim every wax in 0..pour.waxes.size {
    result.sum(group => group.waxes.count(it => it == wax)) == 1
  }

  claim every casting in 0..pour.castings.size {
    result.sum(group => group.castings.count(it => it == casting)) == 1
  }

  claim every group in result { group.is_from(pour) }
  claim if pairings.all(it => pour.lists(it)) {
    every group in result { pairings.all(it => group.keeps_whole(it)) }
  }

  claim if pairings.all(it => pour.lists(it)) {
    every group in result { group.is_linked_by(pairings) }
  }

  labels = label_pieces(pour, pairings)
  gather(labels[..pour.waxes.size], labels[pour.waxes.size..], labels.size)
}

fn gather(wax_labels: [Int], casting_labels: [Int], limit: Size) -> List<Group> {
  claim every wax, label in wax_labels {
    if 0 <= label < limit { result.sum(group => group.waxes.count(it => it == wax)) == 1 }
  }

  claim every casting, label in casting_labels {
    if 0 <= label < limit {
      result.sum(group => group.castings.count(it => it == casting)) == 1
    }
  }

  claim every group in result {
    any label in 0..limit { group.is_labeled(wax_labels, casting_labels, label) }
  }

  var found = List<Group>()
  for next in 0..limit {
    invariant every wax, label in wax_labels {
      found.sum(group => group.waxes.count(it => it == wax))
        == if 0 <= label < next { 1 } else { 0 }
    }

    invariant every casting, label in casting_labels {
      found.sum(group => group.castings.count(it => it == casting))
        == if 0 <= label < next { 1 } else { 0 }
    }

    group = Group { waxes: labeled(wax_labels, next), castings: labeled(casting_labels, next) }
    if not group.waxes.is_empty() or not group.castings.is_empty() { found.push(group) }
  }

  found
}

spec fn Group.is_labeled(self, wax_labels: [Int], casting_labels: [Int], label: Int) -> Bool {
  @waxes.size + @castings.size > 0
    and are_labeled(@waxes, wax_labels, label)
    and are_labeled(@castings, casting_labels, label)
}

spec fn are_labeled(pieces: [Int], labels: [Int], wanted: Int) -> Bool {
  pieces.all(it => 0 <= it < labels.size and labels[it] == wanted) and every at, label in labels {
    if label == wanted { pieces.has(at) }
  }
}

fn labeled(labels: [Int], wanted: Int) -> List<Int> {
  claim are_labeled(result, labels, wanted)
  claim every at, label in labels {
    result.count(it => it == at) == if label == wanted { 1 } else { 0 }
  }

  var found = List<Int>()
  for next, label in labels {
    if label == wanted { found.push(next) }
  }

  found
}

// Labels each piece with the first one in its group. The castings are counted after the waxes.
fn label_pieces(pour: Pour, pairings: [Pairing]) -> List<Int> {
  spec are_listed = pairings.all(it => pour.lists(it))
  claim result.size == pour.waxes.size + pour.castings.size
  claim every label in result { 0 <= label < result.size }
  claim if are_listed { pairings.all(it => has_one_label(result, pour, it)) }
  claim if are_listed { follows_links(result, pour, pairings) }

  var labels = positions(pour.waxes.size + pour.castings.size)
  for next, pairing in pairings {
    invariant if are_listed { pairings[..next].all(it => has_one_label(labels, pour, it)) }
    invariant if are_listed { follows_links(labels, pour, pairings) }

    casting = pour.waxes.size + pairing.casting
    merge(edit labels, pairing.wax, casting)
    if pairing.second is some(second) { merge(edit labels, second, casting) }
  }

  labels
}

spec fn has_one_label(labels: [Int], pour: Pour, pairing: Pairing) -> Bool {
  labels.get(pairing.wax) == labels.get(pour.waxes.size + pairing.casting)
    and labels.get(pairing.second else pairing.wax) == labels.get(pairing.wax)
}

// The pairings link each piece to the one that it's labeled with.
spec fn follows_links(labels: [Int], pour: Pour, pairings: [Pairing]) -> Bool {
  every side: Group {
    if pairings.all(it => side.keeps_whole(it)) {
      every at, label in labels { side.has_piece(pour, at) == side.has_piece(pour, label) }
    }
  }
}

spec fn Group.has_piece(self, pour: Pour, at: Int) -> Bool {
  if at < pour.waxes.size { @waxes.has(at) } else { @castings.has(at - pour.waxes.size) }
}

fn merge(edit labels: List<Int>, one: Int, other: Int) {
  (kept, dropped) = (min(labels[one], labels[other]), max(labels[one], labels[other]))
  if kept == dropped { return }
  for edit label in labels {
    if label == dropped { label = kept }
  }
}

// In a group that has both waxes and castings, each piece is in one of the pairings.
pub proof fn each_piece_is_linked(group: Group, pairings: [Pairing]) {
  require group.is_linked_by(pairings)
  claim every wax in group.waxes {
    if not group.castings.is_empty() { pairings.any(it => it.has_wax(wax)) }
  } by {
    prove not Group { waxes: [wax], castings: [] }.keeps_together(group)
  }

  claim every casting in group.castings {
    if not group.waxes.is_empty() { pairings.any(it => it.casting == casting) }
  } by {
    prove not Group { waxes: [], castings: [casting] }.keeps_together(group)
  }
}
