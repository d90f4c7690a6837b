// What one node remembers of one neighbor's behavior, and the score that comes of it.
import ./tuning { Amount, FadePercent, Points, Tuning }

pub data Reputation {
  credit: Amount = 0,   // for first deliveries
  missed: Amount = 0,   // for missed duties
  invalid: Amount = 0,  // for invalid messages
}

pub fn Reputation.score(self) -> Points {
  claim result.units == exact_score(self)

  @credit - @missed - @invalid
}

// This is in hundredths of a point.
pub spec fn exact_score(reputation: Reputation) -> Int {
  reputation.credit.units - reputation.missed.units - reputation.invalid.units
}

pub fn Reputation.is_negative(self) -> Bool {
  claim result == (@missed.units + @invalid.units > @credit.units)

  @credit - @missed < @invalid
}

pub fn Reputation.reward_first(edit self, tuning: Tuning) {
  @credit = min(@credit + tuning.first_credit, tuning.credit_cap)
}

pub fn Reputation.penalize_missed(edit self, duties: Size, tuning: Tuning) {
  @missed += tuning.missed_penalty * duties
}

pub fn Reputation.penalize_invalid(edit self, tuning: Tuning) { @invalid += tuning.invalid_penalty }

pub fn Reputation.fade(edit self, percent: FadePercent) {
  // Rounding never turns a good score into a negative one.
  claim if not (old self).is_negative() { not @is_negative() }

  @credit = faded(@credit, percent)
  @missed = faded(@missed, percent)
  @invalid = faded(@invalid, percent)
}

fn faded(amount: Amount, percent: FadePercent) -> Amount {
  claim fades_to(amount.units, result.units, percent)

  // Rounding down means that every penalty reaches zero in the end.
  claim if percent > 0 and amount > 0 { result < amount }

  amount.mul_div(100 - percent, 100, :floor) else never
}

// An amount, in hundredths of a point, loses the given share and less than one hundredth more.
pub spec fn fades_to(before: Int, after: Int, percent: Int) -> Bool {
  after * 100 <= before * (100 - percent) < (after + 1) * 100
}
