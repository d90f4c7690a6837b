// Chooses neighbors for the places in a mesh. Inviting and trimming both go by this rule.
import random
import ./ids { Peer }
import ./tuning { Points }

pub data Candidate { peer: Peer, score: Points, is_dialed: Bool }
pub data Selection { chosen: List<Candidate> = [], passed_over: List<Candidate> = [] }

pub fn count_dialed(candidates: [Candidate]) -> Size {
  candidates.count(candidate => candidate.is_dialed)
}

// Gives `reserved` places to the best dialed neighbors, and the other places to the best of the
// rest. The reserved ones are filled even if that takes more than `places`. Ties are drawn by lot.
pub fn select(
  take candidates: List<Candidate>,
  places: Size,
  reserved: Size,
  edit rng: random.Rng,
) -> Selection {
  claim every one in result.chosen { (old candidates).has(one) }
  claim every one in result.passed_over { (old candidates).has(one) }

  // Each candidate is either chosen or passed over.
  claim is_permutation(result.chosen + result.passed_over, old candidates)
  claim every one in old candidates { result.chosen.has(one) or result.passed_over.has(one) }
  claim if (old candidates).all_distinct(one => one.peer) {
    result.chosen.all_distinct(one => one.peer) and result.passed_over.all_distinct(one => one.peer)
  }

  // A better score loses only to a dialed neighbor that's needed for a reserved place.
  claim every winner in result.chosen {
    every loser in result.passed_over {
      winner.score >= loser.score
        or (winner.is_dialed
          and not loser.is_dialed
          and result.chosen.count(one => one.is_dialed) <= reserved)
    }
  }

  // However well the others score, they can't crowd out the neighbors that this node chose.
  claim result.chosen.count(one => one.is_dialed)
    >= min(reserved, (old candidates).count(one => one.is_dialed))

  claim result.chosen.count(one => one.is_dialed) + result.passed_over.count(one => one.is_dialed)
    == (old candidates).count(one => one.is_dialed)
  claim every loser in result.passed_over {
    if loser.is_dialed { result.chosen.count(one => one.is_dialed) >= reserved }
  }

  // No place is left empty while there's a candidate for it, and none is added but a reserved one.
  claim result.chosen.size == max(
    min(places, (old candidates).size),
    min(reserved, (old candidates).count(one => one.is_dialed)),
  )

  claim result.chosen.size + result.passed_over.size == (old candidates).size
  claim result.chosen.size <= places or every one in result.chosen { one.is_dialed }

  rng.shuffle(edit candidates)
  candidates.sort_by(candidate => -candidate.score)

  var reserved_left = min(reserved, count_dialed(candidates))
  var open_left = max(places - reserved_left, 0)
  var selection = Selection {}
  spec owed = reserved_left
  for index, candidate in candidates {
    invariant reserved_left >= 0 and open_left >= 0
    invariant reserved_left == max(owed - candidates[..index].count(one => one.is_dialed), 0)
    invariant selection.chosen.count(one => one.is_dialed) + reserved_left >= owed
    invariant selection.chosen.size + reserved_left + open_left == max(places, owed)
    invariant is_permutation(selection.chosen + selection.passed_over, candidates[..index])

    invariant selection.chosen.count(one => one.is_dialed)
        + selection.passed_over.count(one => one.is_dialed)
      == candidates[..index].count(one => one.is_dialed)
    invariant selection.passed_over.is_empty() or open_left == 0
    invariant every winner in selection.chosen {
      every later in candidates[index..] { winner.score >= later.score }
    }

    invariant every winner in selection.chosen {
      every loser in selection.passed_over {
        winner.score >= loser.score
          or (winner.is_dialed
            and not loser.is_dialed
            and selection.chosen.count(one => one.is_dialed) + reserved_left == owed)
      }
    }

    if candidate.is_dialed and reserved_left > 0 {
      reserved_left -= 1
      selection.chosen.push(candidate)
    } else if open_left > 0 {
      open_left -= 1
      selection.chosen.push(candidate)
    } else {
      selection.passed_over.push(candidate)
    }
  }

  selection
}
