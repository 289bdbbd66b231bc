// Decides which of several pairings that want the same piece is proposed, and when none is.
import ./pour { Pairing }

// The less doubt a candidate has, the more plausible it is. A near miss is just outside the
// tolerance. It never wins, but it can tie with a candidate that's just inside.
pub data Candidate { pairing: Pairing, doubt: Size, is_near_miss: Bool = false }

// Rivals whose doubts differ by less than this are equally plausible.
pub type Margin = Size where it >= 1

pub fn Candidate.is_rival(self, other: Candidate) -> Bool {
  self != other and @pairing.shares_piece(other.pairing)
}

pub fn Candidate.beats(self, other: Candidate, margin: Margin) -> Bool {
  @is_rival(other) and @doubt + margin <= other.doubt
}

pub fn is_taken(candidate: Candidate, winners: [Candidate]) -> Bool {
  winners.any(winner => winner.pairing.shares_piece(candidate.pairing))
}

// A candidate wins if it clearly beats each rival that an earlier winner hasn't put out.
pub fn clear_winners(candidates: [Candidate], margin: Margin) -> List<Candidate> {
  claim every winner in result { candidates.has(winner) and not winner.is_near_miss }
  claim every later in 0..result.size {
    every earlier in 0..later {
      not result[earlier].pairing.shares_piece(result[later].pairing)
    }
  }

  // A candidate only loses a piece if some winner clearly beats it.
  claim every winner in result {
    every loser in candidates {
      if winner.is_rival(loser) { result.any(other => other.beats(loser, margin)) }
    }
  }

  // A tie is never broken by chance: the loser has to have lost to a third candidate.
  claim every winner in result {
    every loser in candidates {
      if winner.is_rival(loser) and loser.doubt <= winner.doubt {
        result.any(third => third != winner and third.is_rival(loser) and third.doubt < loser.doubt)
      }
    }
  }

  // A clear favorite isn't kept waiting.
  claim every favorite in candidates {
    if not favorite.is_near_miss and is_unopposed(favorite, candidates, [], margin) {
      result.has(favorite)
    }
  }

  // Nor is any other, unless a rival that it can't beat is waiting too.
  claim every waiting in candidates {
    waiting.is_near_miss
      or is_taken(waiting, result)
      or not is_unopposed(waiting, candidates, result, margin)
  }

  var winners = List<Candidate>()
  best_first = candidates.sorted_by(candidate => candidate.doubt)
  for at, candidate in best_first {
    invariant every winner in winners { best_first[..at].has(winner) }
    invariant every favorite in best_first[..at] {
      if not favorite.is_near_miss and is_unopposed(favorite, candidates, [], margin) {
        winners.has(favorite)
      }
    }

    invariant every waiting in best_first[..at] {
      waiting.is_near_miss
        or is_taken(waiting, winners)
        or not is_unopposed(waiting, candidates, winners, margin)
    }

    if candidate.is_near_miss or is_taken(candidate, winners) { continue }
    if is_unopposed(candidate, candidates, winners, margin) { winners.push(candidate) }
  }

  winners
}

fn is_unopposed(
  candidate: Candidate,
  all: [Candidate],
  winners: [Candidate],
  margin: Margin,
) -> Bool {
  all.all(
    other => not candidate.is_rival(other)
      or candidate.beats(other, margin)
      or is_taken(other, winners)
  )
}

// For each piece, the most doubtful candidate that fits it. A near miss that holds up any candidate
// holds up one of these, and there are only dozens of them where there may be 100,000 joins.
pub fn weakest_fits(candidates: [Candidate]) -> List<Candidate> {
  claim every kept in result { candidates.has(kept) and not kept.is_near_miss }
  claim every other in candidates { other.is_near_miss or stand_in_for(result, other) }

  var weakest = List<Candidate>()
  worst_first = candidates.sorted_by(candidate => -Int(candidate.doubt))
  for at, candidate in worst_first {
    invariant every other in worst_first[..at] {
      other.is_near_miss or stand_in_for(weakest, other)
    }

    if not candidate.is_near_miss and not stand_in_for(weakest, candidate) {
      weakest.push(candidate)
    }
  }

  weakest
}

// Each of the candidate's pieces is in one of these that's at least as doubtful.
fn stand_in_for(weakest: [Candidate], candidate: Candidate) -> Bool {
  (pairing, doubt) = (candidate.pairing, candidate.doubt)
  weakest.any(it => it.pairing.casting == pairing.casting and it.doubt >= doubt)
    and weakest.any(it => it.pairing.has_wax(pairing.wax) and it.doubt >= doubt)
    and weakest.any(it => it.pairing.has_wax(pairing.second else pairing.wax) and it.doubt >= doubt)
}
