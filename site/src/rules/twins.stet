// What the claims mean by two pieces that nothing tells apart, such as a left and a right hand.
import ./evidence { Turn, is_believed, mark_of, marks_on, marks_written, predates, strain }
import ./gauge { Gauge, Tolerance, bronze_in, nearest, wax_in }
import ./pour { Pairing, Pour }

part proofs/mirrors
part proofs/twin_weights

// No mark on the bench fits one and not the other, and she has ruled nothing out for either. Below
// a gram, rounding to milligrams could tell them apart. So could their being of different pours.
pub spec fn are_twin_waxes(pour: Pour, gauge: Gauge, left: Int, right: Int) -> Bool {
  if left == right or not pour.has_free_wax(left) or not pour.has_free_wax(right) { return false }
  (one, other) = (pour.waxes[left].weight, pour.waxes[right].weight)
  min(one, other) >= 1000
    and weigh_alike(one, other, gauge.tolerance)
    and pour.is_fresh(left) == pour.is_fresh(right)
    and not pour.ruled_out.any(it => it.has_wax(left) or it.has_wax(right))
    and every casting in 0..pour.castings.size {
      if pour.is_casting_free(casting) {
        predates(pour, casting, left) == predates(pour, casting, right)
          and marks_on(pour, casting)
            .all(it => it.could_be(mark_of(pour, left)) == it.could_be(mark_of(pour, right)))
      }
    }
}

pub spec fn are_twin_castings(pour: Pour, gauge: Gauge, one: Int, other: Int) -> Bool {
  one != other
    and pour.has_free_casting(one)
    and pour.has_free_casting(other)
    and weigh_alike(pour.castings[one].weight, pour.castings[other].weight, gauge.tolerance)
    and not pour.ruled_out.any(it => it.casting == one or it.casting == other)
    and marks_on(pour, one) == marks_on(pour, other)
    and marks_written(pour, one) == marks_written(pour, other)
    and every wax in 0..pour.waxes.size {
      if pour.is_wax_free(wax) { predates(pour, one, wax) == predates(pour, other, wax) }
    }
}

// Two weights are within two fifths of the tolerance of each other, so 2% if that's 5%.
spec fn weigh_alike(one: Int, other: Int, tolerance: Int) -> Bool {
  2500 * (one - other).abs() <= min(one, other) * tolerance
}
