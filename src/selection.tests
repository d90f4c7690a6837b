// Each candidate is a score, and whether it was dialed. Its position is its number.
fn numbered(entries: [(i8, Bool)]) -> List<Candidate> {
  List.filled_by(entries.size, at => Candidate {
    peer: Peer(at),
    score: Points(entries[at].0),
    is_dialed: entries[at].1,
  })
}

fn chosen(entries: [(i8, Bool)], places: Size, reserved: Size, seed: Int = 0) -> List<Int> {
  var rng = random.new(seed)
  select(numbered(entries), places, reserved, edit rng).chosen.map(one => Int(one.peer)).sorted()
}

expect chosen([], 3, 1) == []
expect chosen([(1, false), (9, false), (5, false)], 2, 1) == [1, 2]
expect chosen([(0, true), (1, true), (9, false), (8, false)], 2, 1) == [1, 2]
expect chosen([(7, true), (6, true), (1, false)], 2, 1) == [0, 1]
expect chosen([(0, true), (9, false)], 0, 1) == [0]

test "a tie doesn't always go the same way" {
  tied: List<(i8, Bool)> = [(0, false), (0, false), (0, false)]
  expect Set.of(List.filled_by(40, seed => chosen(tied, 1, 0, seed)[0])).size == 3
}

type Few = Int where 0 <= it <= 5

test "a better score loses only to a reserved place" (
  entries: List<(i8, Bool)>,
  places: Few,
  reserved: Few,
  seed: Int,
) {
  var rng = random.new(seed)
  selection = select(numbered(entries), places, reserved, edit rng)
  everyone = selection.chosen + selection.passed_over
  expect everyone.sorted_by(one => Int(one.peer)) == numbered(entries)

  for winner in selection.chosen {
    for loser in selection.passed_over.filter(one => one.score > winner.score) {
      expect winner.is_dialed and not loser.is_dialed
      expect count_dialed(selection.chosen) <= reserved
    }
  }
}
