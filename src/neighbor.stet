// All that a node knows about one neighbor. The record outlives the connection, and only this
// module can change it. Times are counted from the start of the run.
import ./ids { MessageId, Topic }
import ./reputation { Reputation, fades_to }
import ./tuning { Tuning }

pub data Connection {
  is_dialed: Bool,             // This node chose the neighbor, and not the other way around.
  topics: Frozen<Set<Topic>>,  // what the neighbor subscribes to, shared by all who know it
}

pub type Neighbor {
  pub readonly connection: Connection? = none,
  pub readonly reputation: Reputation = Reputation {},
  pub readonly first_deliveries: Size = 0,  // Unlike the credit for them, this doesn't fade.
  pub readonly partner_since: Map<Topic, Duration> = Map(),
  pub readonly judged_until: Map<Topic, Duration> = Map(),  // for meshes that it lost with its link
  pub readonly waits_until: Map<Topic, Duration> = Map(),
  pub readonly duties: Map<MessageId, Duration> = Map(),  // the deadline of each
}
  // Nothing shortens a waiting period.
  claim every method { keeps_waits(old self, self) }

  // Only time makes a penalty smaller.
  claim every method except [age] { keeps_penalties(old self, self) }

  // Nobody becomes a partner with a negative score, or during a waiting period.
  claim every method { admits_fairly(old self, self) }

pub spec fn keeps_waits(before: Neighbor, after: Neighbor) -> Bool {
  every topic, until in before.waits_until {
    after.waits_until.get(topic) is some(later) and later >= until
  }
}

pub spec fn keeps_penalties(before: Neighbor, after: Neighbor) -> Bool {
  after.reputation.missed >= before.reputation.missed
    and after.reputation.invalid >= before.reputation.invalid
}

pub spec fn keeps_account(before: Neighbor, after: Neighbor) -> Bool {
  after.reputation == before.reputation and identical(after.duties, before.duties)
}

// An answer that's in time closes its own duty, and no other.
pub spec fn answers_duty(before: Neighbor, after: Neighbor, id: MessageId, now: Duration) -> Bool {
  every duty: MessageId {
    deadline = before.duties.get(duty)
    is_done = duty == id and deadline is some(due) and now <= due
    after.duties.get(duty) == if is_done { none } else { deadline }
  }
}

// Forgiving leaves the score, and just the overdue duties, for the next heartbeat to charge.
pub spec fn is_forgiven(before: Neighbor, after: Neighbor, now: Duration) -> Bool {
  after.reputation == before.reputation and every id: MessageId {
    deadline = before.duties.get(id)
    after.duties.get(id) == if deadline is some(due) and due < now { deadline } else { none }
  }
}

pub spec fn owes_only_overdue(neighbor: Neighbor, now: Duration) -> Bool {
  every _, deadline in neighbor.duties { deadline < now }
}

// Credit and penalties fade by the set share, and each overdue duty is charged and closed. None of
// this depends on whether the neighbor is connected.
pub spec fn ages_once(before: Neighbor, after: Neighbor, now: Duration, tuning: Tuning) -> Bool {
  was = before.reputation
  charge = tuning.missed_penalty.units * before.duties.count((_, deadline) => deadline < now)
  fades_to(was.credit.units, after.reputation.credit.units, tuning.fade)
    and fades_to(was.invalid.units, after.reputation.invalid.units, tuning.fade)
    and fades_to(was.missed.units, after.reputation.missed.units - charge, tuning.fade)
    and identical(
      after.duties.entry_list(),
      before.duties.entry_list().filter(duty => duty.value >= now),
    )
}

// A former partner is judged no longer if its time is up and its score isn't negative.
pub spec fn ages_judging(before: Neighbor, after: Neighbor, now: Duration) -> Bool {
  every topic: Topic {
    until = before.judged_until.get(topic)
    is_over = until is some(end) and end <= now and not after.reputation.is_negative()
    after.judged_until.get(topic) == if is_over { none } else { until }
  }
}

pub spec fn admits_fairly(before: Neighbor, after: Neighbor) -> Bool {
  every topic, since in after.partner_since {
    before.partner_since.get(topic) == since
      or (has_waited(before, topic, since) and not after.reputation.is_negative())
  }
}

pub spec fn has_waited(neighbor: Neighbor, topic: Topic, now: Duration) -> Bool {
  (neighbor.waits_until.get(topic) else now) <= now
}

pub spec fn is_in_good_standing(neighbor: Neighbor, topic: Topic, now: Duration) -> Bool {
  has_waited(neighbor, topic, now) and not neighbor.reputation.is_negative()
}

// Why a neighbor can't become a partner.
pub table Refusal | text: Str {
  not_subscribed  | "not subscribed"
  negative_score  | "negative score"
  waiting         | "waiting period"
  mesh_full       | "mesh full"
}

pub fn Neighbor.new() -> Neighbor { Neighbor {} }

pub fn Neighbor.is_partner(self, topic: Topic) -> Bool { @partner_since.has(topic) }

// Whether a negative score would get it dismissed from the topic's mesh.
pub fn Neighbor.is_judged(self, topic: Topic) -> Bool {
  // The claims about former partners call this, so they would share any slip in it.
  claim result == (@partner_since.has(topic) or @judged_until.has(topic))

  @is_partner(topic) or @judged_until.has(topic)
}

pub fn Neighbor.is_dialed(self) -> Bool {
  // The claims about kept places call this, so they would share any slip in it.
  claim result == (@connection is some(connection) and connection.is_dialed)

  @connection?.is_dialed else false
}

// Whether it's connected, and subscribes to the topic.
pub fn Neighbor.shares(self, topic: Topic) -> Bool {
  @connection is some(connection) and connection.topics.has(topic)
}

pub fn Neighbor.gain_link(edit self, take connection: Connection) { @connection = connection }

// Its duties still stand, and it's still judged for its meshes, or it could escape by reconnecting.
pub fn Neighbor.lose_link(edit self, judged_until: Duration) {
  claim every topic: Topic {
    @judged_until.get(topic)
      == if (old @partner_since).has(topic) { judged_until } else { (old @judged_until).get(topic) }
  }

  @connection = none
  for topic, _ in @partner_since { @judged_until[topic] = judged_until }
  @partner_since.clear()
}

pub fn Neighbor.refusal(self, topic: Topic, now: Duration) -> Refusal? {
  claim (result is none)
    == (is_in_good_standing(self, topic, now)
      and @connection is some(connection)
      and connection.topics.has(topic))

  if not @shares(topic) { return :not_subscribed }
  if @reputation.is_negative() { return :negative_score }
  if @waits_until.get(topic) is some(until) and now < until { return :waiting }
  none
}

// A former partner is still judged, or it could escape by refusing an invitation.
pub fn Neighbor.admit(edit self, topic: Topic, now: Duration) {
  proved require is_in_good_standing(self, topic, now)

  @partner_since[topic] = now
}

pub fn Neighbor.stop_judging(edit self, topic: Topic) { @judged_until.swap_remove(topic) }

// Takes it out of the topic's mesh, if it's there, and keeps it out until the given time at least.
pub fn Neighbor.keep_out(edit self, topic: Topic, until: Duration) {
  claim not @partner_since.has(topic)
  claim @waits_until.get(topic) is some(end) and end >= until

  @partner_since.swap_remove(topic)
  @waits_until[topic] = max(until, @waits_until.get(topic) else until)
}

pub fn Neighbor.reward_first(edit self, tuning: Tuning) {
  @first_deliveries += 1
  @reputation.reward_first(tuning)
}

pub fn Neighbor.penalize_invalid(edit self, tuning: Tuning) { @reputation.penalize_invalid(tuning) }

// A duty that's open already keeps its deadline, even if that has passed.
pub fn Neighbor.assign_duty(edit self, id: MessageId, deadline: Duration) {
  _ = @duties.get_or_insert(id, deadline)
}

// If the duty is open, it's due by the given time at the latest.
pub fn Neighbor.hasten_duty(edit self, id: MessageId, latest: Duration) {
  if edit @duties.get(id) is some(deadline) { deadline = min(deadline, latest) }
}

// Drops the duties whose deadlines are at the given time or later.
pub fn Neighbor.withdraw_duties(edit self, due_from: Duration) {
  @duties.retain((_, deadline) => deadline < due_from)
}

// A late answer leaves the duty in place, for the next heartbeat to count as missed.
pub fn Neighbor.answer_duty(edit self, id: MessageId, now: Duration) {
  if @duties.get(id) is some(deadline) and now <= deadline { @duties.swap_remove(id) }
}

// Lets one heartbeat pass: old behavior fades, and then overdue duties count as missed.
pub fn Neighbor.age(edit self, now: Duration, tuning: Tuning) {
  claim ages_once(old self, self, now, tuning)
  claim ages_judging(old self, self, now)

  @reputation.fade(tuning.fade)
  @reputation.penalize_missed(@duties.count((_, deadline) => deadline < now), tuning)
  @duties.retain((_, deadline) => deadline >= now)

  // With a negative score, a former partner is judged until this heartbeat has dismissed it.
  if not @reputation.is_negative() { @judged_until.retain((_, until) => now < until) }
}
