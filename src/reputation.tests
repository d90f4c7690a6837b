test "the score is the credit less both penalties" {
  var reputation = Reputation {}
  expect not reputation.is_negative()

  for _ in 0..3 { reputation.reward_first(Tuning {}) }
  expect reputation.score() == 3

  reputation.penalize_missed(2, Tuning {})
  expect reputation.score() == -1 and reputation.is_negative()

  reputation.penalize_invalid(Tuning {})
  expect reputation == Reputation { credit: 3, missed: 4, invalid: 20 }
  expect reputation.score() == -21
}

test "a long good record doesn't pay for one invalid message" {
  var reputation = Reputation {}
  for _ in 0..1000 { reputation.reward_first(Tuning {}) }
  expect reputation.score() == 10

  reputation.penalize_invalid(Tuning {})
  expect reputation.is_negative()
}

test "good and bad behavior fade gradually, and are gone in the end" {
  var reputation = Reputation { credit: 10, missed: 2, invalid: 20 }
  reputation.fade(5)
  expect reputation == Reputation { credit: 9.5, missed: 1.9, invalid: 19 }

  for _ in 0..30 { reputation.fade(5) }
  expect reputation.is_negative()

  for _ in 0..80 { reputation.fade(5) }
  expect reputation == Reputation {}
}

test "rounding never fades a good score into a negative one" (
  missed: u8,
  invalid: u8,
  percent: FadePercent,
) {
  var reputation = Reputation {
    credit: Points.units(Int(missed) + invalid),
    missed: Points.units(missed),
    invalid: Points.units(invalid),
  }

  reputation.fade(percent)
  expect not reputation.is_negative()
}
