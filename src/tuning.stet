// The numbers that every node in a run goes by.

pub type Points = Decimal(2)

// A credit or a penalty. Only a score, which is their difference, can be negative.
pub type Amount = Points where it >= 0

// The bound leaves room to add up some ninety billion of these.
pub type Weight = Points where 0 <= it <= 1_000_000

// At 100%, a penalty would be gone before any heartbeat could act on it.
pub type FadePercent = Int where 0 <= it <= 99

pub type Period = Duration where it > 0s

pub data Tuning {
  mesh_size: Size = 4,  // A node invites partners until it has this many for a topic.
  mesh_max: Size = 6,   // With more than this, it trims back to mesh_size.
  mesh_own: Size = 2,   // This many places are kept for neighbors that it dialed.
  heartbeat: Period = 1s,
  deadline: Period = 500ms,  // How long a partner has to do a duty.
  wait: Period = 10s,        // How long two nodes stay apart after a dismissal or a refusal.
  gossip: Duration = 0s,     // How long a node offers a message. Zero turns gossip off.
  fade: FadePercent = 5,     // How much of each credit and penalty goes at a heartbeat.
  first_credit: Weight = 1,
  credit_cap: Weight = 10,  // Without a cap, a long good record would pay for a long bad one.
  missed_penalty: Weight = 2,
  invalid_penalty: Weight = 20,
}

pub fn Tuning.has_gossip(self) -> Bool { @gossip > 0s }
