// A candidate that has one twin has a mirror image, with the other twin and nearly the same score.
part of twins

pub spec fn mirror(pairing: Pairing, left: Size, right: Size) -> Pairing {
  second = pairing.second else return Pairing { ..pairing, wax: right }
  other = if pairing.wax == left { second } else { pairing.wax }
  Pairing { ..pairing, wax: min(other, right), second: max(other, right) }
}

pub spec fn is_as_plausible(turn: Turn, pairing: Pairing, image: Pairing) -> Bool {
  turn.admits(image) and turn.doubt(image) < turn.doubt(pairing) + turn.gauge.tolerance * 3 / 5
}

pub proof fn twin_wax_is_as_plausible(turn: Turn, pairing: Pairing, left: Size, right: Size) {
  require are_twin_waxes(turn.pour, turn.gauge, left, right)
  require turn.waxes.has(right) and turn.castings.all(it => turn.pour.has_free_casting(it))
  require turn.admits(pairing) and turn.miss(pairing) <= turn.gauge.tolerance
  require pairing.has_wax(left) and not pairing.has_wax(right)
  claim is_as_plausible(turn, pairing, mirror(pairing, left, right))

  (pour, image) = (turn.pour, mirror(pairing, left, right))
  (left_mark, right_mark) = (mark_of(pour, left), mark_of(pour, right))

  prove every casting in turn.castings {
    turn.marks(casting).all(it => it.could_be(left_mark) == it.could_be(right_mark))
  }

  prove if turn.is_spoken_for(right) { right_mark.could_be(left_mark) }
  prove turn.considers(image)
  prove weigh_alike(wax_in(pour, pairing), wax_in(pour, image), turn.gauge.tolerance)
  alike_waxes_tie(pour, turn.gauge, pairing, image)
}

pub proof fn twin_casting_is_as_plausible(turn: Turn, pairing: Pairing, other: Size) {
  require are_twin_castings(turn.pour, turn.gauge, pairing.casting, other)
    and turn.castings.has(other)
    and turn.waxes.all(it => turn.pour.has_free_wax(it))
  require turn.admits(pairing) and turn.miss(pairing) <= turn.gauge.tolerance
  claim is_as_plausible(turn, pairing, Pairing { ..pairing, casting: other })

  (pour, image) = (turn.pour, Pairing { ..pairing, casting: other })
  filter_same(
    marks_on(pour, other),
    mark => is_believed(pour, pairing.casting, mark, turn.waxes),
    mark => is_believed(pour, other, mark, turn.waxes),
  )
  alike_bronzes_tie(pour, turn.gauge, pairing, image)
}
