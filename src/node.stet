// The rules that one node follows. It has no clock and no network: each method is told what
// happened and when, and returns what the node has to send.
import random
import ./ids { MessageId, Peer, Topic }
import ./mending {
  changes_only_meshes, is_culled, is_filled, is_trimmed, keeps_mesh, keeps_other_meshes,
}
import ./mesh {
  changes_only_place, changes_only_record, is_available, is_in_mesh, is_left_out, is_mended,
  is_true_reason, is_truthful, lists_joiners, lists_leavers, own_count, partner_count,
  was_overcrowded,
}
import ./neighbor {
  Connection, Neighbor, Refusal, admits_fairly, ages_once, answers_duty, has_waited,
  is_in_good_standing, keeps_account, keeps_penalties, keeps_waits,
}
import ./reputation { Reputation, exact_score }
import ./selection { Candidate, count_dialed, select }
import ./tuning { Points, Tuning }

pub type Node {
  tuning: Tuning,
  pub readonly topics: Set<Topic>,
  pub readonly neighbors: Map<Peer, Neighbor> = Map(),  // including those that have disconnected
  pub readonly seen: Map<MessageId, Duration> = Map(),  // when each valid message first came
  rng: random.Rng,
}
  // No neighbor is forgotten, and nothing shortens a waiting period.
  claim every method {
    every peer, before in old @neighbors {
      @neighbors.get(peer) is some(after) and keeps_waits(before, after)
    }
  }

  // Only time makes a penalty smaller, and heartbeat says by how much.
  claim every method except [heartbeat] {
    every peer, before in old @neighbors {
      @neighbors.get(peer) is some(after) and keeps_penalties(before, after)
    }
  }

  // Only messages, receipts and time touch a score or a duty. So reconnecting escapes neither.
  claim every method except [heartbeat, receive_message, receive_receipt, record_sent] {
    every peer, before in old @neighbors {
      @neighbors.get(peer) is some(after) and keeps_account(before, after)
    }
  }

  // A neighbor that's new to the node starts with no penalty and no duty.
  claim every method {
    every peer, after in @neighbors {
      (old @neighbors).has(peer) or (after.reputation == Reputation {} and after.duties.is_empty())
    }
  }

  // Nothing else changes who's in a mesh, so the claims of these cover every joining and leaving.
  // Those after heartbeat are its private steps.
  claim every method except [
    disconnect,
    receive_invitation,
    receive_rejection,
    heartbeat,
    mend,
    dismiss_negative,
    fill,
    admit,
    trim,
    dismiss,
  ] {
    every peer, before in old @neighbors {
      @neighbors.get(peer) is some(after) and identical(after.partner_since, before.partner_since)
    }
  }

  // The settings and the subscriptions that the other claims go by never change.
  claim every method { @tuning == old @tuning and identical(@topics, old @topics) }

  // Nobody becomes a partner with a negative score, or during a waiting period.
  claim every method {
    every peer, after in @neighbors {
      if (old @neighbors).get(peer) is some(before) {
        admits_fairly(before, after)
      } else {
        after.partner_since.is_empty()
      }
    }
  }

  // Credit is only earned in receive_message, which gives it for a message that hasn't been seen.
  // Once one has been seen, it stays so.
  claim every method except [receive_message] {
    every peer, after in @neighbors { earns_nothing((old @neighbors).get(peer), after) }
  }
  claim every method {
    every id, _ in old @seen { @seen.has(id) }
  }

spec fn earns_nothing(earlier: Neighbor?, after: Neighbor) -> Bool {
  before = earlier else return after.first_deliveries == 0 and after.reputation.credit == 0
  after.first_deliveries == before.first_deliveries
    and after.reputation.credit <= before.reputation.credit
}

// `is_valid` stands for the check of a signature. Rubbish may carry the id of a real message.
pub data Message { id: MessageId, topic: Topic, is_valid: Bool }

pub type Reception =
  | rubbish
  | first(forward_to: List<Peer>)  // Deliver it, pass it on, and send the sender a receipt.
  | duplicate(needs_receipt: Bool)

pub table Reason   | text: Str {
  invalid_messages | "invalid messages"
  missed_duties    | "missed duties"
  surplus          | "overcrowding"
}

pub data Invitation { peer: Peer, topic: Topic, score: Points }

// A node confirms an invitation by sending one back. Usually that changes nothing, but if a
// rejection crossed the first one, it keeps the partnership from being left one-sided.
pub type Answer =
  | accepted  // Send an invitation back.
  | already_partners
  | refused(Refusal)  // Send a rejection.

pub data Dismissal {
  peer: Peer,
  topic: Topic,
  reason: Reason,
  reputation: Reputation,
  waits_until: Duration,
}

// What a heartbeat changed. Each of these has to be sent to its peer, the invitations first.
pub data Upkeep { invitations: List<Invitation> = [], dismissals: List<Dismissal> = [] }

pub fn Node.new(tuning: Tuning, take topics: Set<Topic>, rng: random.Rng) -> Node {
  claim result.tuning == tuning and identical(result.topics, old topics)

  Node { tuning, topics, rng }
}

pub fn Node.connect(edit self, peer: Peer, take connection: Connection) {
  claim identical(@neighbors[peer].connection, old connection)
  claim changes_only_record(old @neighbors, @neighbors, peer)

  @neighbors.get_or_insert(peer, Neighbor()).connect(connection)
}

pub fn Node.disconnect(edit self, peer: Peer) {
  claim @neighbors[peer].connection is none and @neighbors[peer].partner_since.is_empty()
  claim changes_only_record(old @neighbors, @neighbors, peer)

  @neighbors[peer].disconnect()
}

pub fn Node.partners(self, topic: Topic) -> List<Candidate> {
  claim every one in result {
    @neighbors.get(one.peer) is some(known) and known.is_partner(topic) and describes(one, known)
  }

  claim every peer, known in @neighbors {
    if known.is_partner(topic) {
      any one in result { one.peer == peer }
    }
  }

  claim result.all_distinct(one => one.peer)
  claim result.size == partner_count(@neighbors, topic)
  claim result.count(one => one.is_dialed) == own_count(@neighbors, topic)

  partners = @neighbors.filter_map((peer, neighbor) => {
    if neighbor.is_partner(topic) { as_candidate(peer, neighbor) } else { none }
  })

  spec records = @neighbors.entry_list().filter(entry => entry.value.is_partner(topic))
  prove partners.size == records.size
  prove every i in 0..records.size { partners[i].is_dialed == records[i].value.is_dialed() }
  prove partners.count(one => one.is_dialed) == records.count(entry => entry.value.is_dialed())
  partners
}

spec fn describes(candidate: Candidate, neighbor: Neighbor) -> Bool {
  candidate.score.units == exact_score(neighbor.reputation)
    and candidate.is_dialed == neighbor.is_dialed()
}

fn as_candidate(peer: Peer, neighbor: Neighbor) -> Candidate {
  Candidate { peer, score: neighbor.reputation.score(), is_dialed: neighbor.is_dialed() }
}

// Returns the partners to send one of the node's own messages to.
pub fn Node.publish(edit self, id: MessageId, topic: Topic, now: Duration) -> List<Peer> {
  // Nobody can earn credit by sending it back.
  claim @seen.has(id)

  claim every peer: Peer { result.has(peer) == is_in_mesh(@neighbors, peer, topic) }

  @seen[id] = now
  @partners(topic).map(partner => partner.peer)
}

pub fn Node.receive_message(edit self, from: Peer, message: Message, now: Duration) -> Reception {
  // A message is delivered and passed on just when it's valid and new.
  claim (result is :first(_)) == (message.is_valid and not (old @seen).has(message.id))

  // A valid message is no longer new, but rubbish doesn't use up its id.
  claim if message.is_valid { @seen.has(message.id) } else { identical(@seen, old @seen) }

  // The first sender gets the credit, and nobody else gets any.
  claim if result is :first(_) {
    @neighbors[from].first_deliveries == (old @neighbors)[from].first_deliveries + 1
  }

  claim every peer, after in @neighbors {
    (peer == from and result is :first(_)) or earns_nothing((old @neighbors).get(peer), after)
  }

  // Only the sender's record changes. Rubbish is no answer to a duty, but any valid copy is.
  claim changes_only_record(old @neighbors, @neighbors, from)
  claim is_scored((old @neighbors)[from].reputation, @neighbors[from].reputation, result, @tuning)
  claim if message.is_valid {
    answers_duty((old @neighbors)[from], @neighbors[from], message.id, now)
  } else {
    identical(@neighbors[from].duties, (old @neighbors)[from].duties)
  }

  claim (result is :rubbish) == not message.is_valid

  // A new message goes on to all of the other partners, and to nobody else.
  claim if result is :first(targets) {
    every peer: Peer {
      targets.has(peer) == (peer != from and is_in_mesh(@neighbors, peer, message.topic))
    }
  }

  edit sender = @neighbors[from]
  if not message.is_valid {
    sender.penalize_invalid(@tuning)
    return :rubbish
  }

  sender.answer_duty(message.id, now)
  if @seen.get(message.id) is some(seen_at) {
    // Whoever was a partner when the message came has been sent a copy or a receipt already.
    was_partner = sender.partner_since.get(message.topic) is some(since) and since < seen_at
    return :duplicate(not was_partner)
  }

  sender.reward_first(@tuning)
  @seen[message.id] = now
  :first(@partners(message.topic).map(partner => partner.peer).filter(peer => peer != from))
}

// Rubbish costs its penalty, a first delivery earns its credit, and nothing else moves.
spec fn is_scored(
  before: Reputation,
  after: Reputation,
  reception: Reception,
  tuning: Tuning,
) -> Bool {
  penalty = if reception is :rubbish { tuning.invalid_penalty.units } else { 0 }
  rewarded = min(before.credit.units + tuning.first_credit.units, tuning.credit_cap.units)
  after.invalid.units == before.invalid.units + penalty
    and after.missed == before.missed
    and after.credit.units == if reception is :first(_) { rewarded } else { before.credit.units }
}

// A good copy of the message leaves for the partner at the given time, so the partner now owes a
// copy or a receipt. This is a step of its own so that a node which drops, damages or delays its
// copies doesn't blame its partners for that.
pub fn Node.record_sent(edit self, to: Peer, id: MessageId, leaves_at: Duration) {
  claim changes_only_record(old @neighbors, @neighbors, to)
  claim @neighbors[to].reputation == (old @neighbors)[to].reputation
  claim @neighbors[to].duties[id] == leaves_at + @tuning.deadline
  claim every other: MessageId {
    other == id or @neighbors[to].duties.get(other) == (old @neighbors)[to].duties.get(other)
  }

  @neighbors[to].assign_duty(id, leaves_at + @tuning.deadline)
}

pub fn Node.receive_receipt(edit self, from: Peer, id: MessageId, now: Duration) {
  claim changes_only_record(old @neighbors, @neighbors, from)
  claim @neighbors[from].reputation == (old @neighbors)[from].reputation
  claim answers_duty((old @neighbors)[from], @neighbors[from], id, now)

  @neighbors[from].answer_duty(id, now)
}

pub fn Node.receive_invitation(edit self, from: Peer, topic: Topic, now: Duration) -> Answer {
  claim (result is :refused(_)) == not @neighbors[from].is_partner(topic)
  claim (result is :already_partners) == (old @neighbors)[from].is_partner(topic)

  // Nobody invites itself in with a negative score, or during a waiting period.
  claim if result is :accepted { is_in_good_standing((old @neighbors)[from], topic, now) }

  // Anyone else who shares the topic is let in if there's room, or if this node dialed it.
  claim (result is :accepted) == is_welcome(old self, (old @neighbors)[from], topic, now)

  // A refusal starts a full wait.
  claim if result is :refused(_) { @neighbors[from].waits_until[topic] >= now + @tuning.wait }

  claim changes_only_place(old @neighbors, @neighbors, from, topic)

  if @neighbors[from].is_partner(topic) { return :already_partners }

  if @refusal(from, topic, now) is some(refusal) {
    // Both sides wait. If only one did, each could keep inviting the other during its wait.
    @neighbors[from].keep_out(topic, now + @tuning.wait)
    return :refused(refusal)
  }

  @neighbors[from].admit(topic, now)
  :accepted
}

spec fn is_welcome(node: Node, neighbor: Neighbor, topic: Topic, now: Duration) -> Bool {
  node.topics.has(topic)
    and is_available(neighbor, topic, now)
    and exact_score(neighbor.reputation) >= 0
    and (partner_count(node.neighbors, topic) < node.tuning.mesh_max or neighbor.is_dialed())
}

fn Node.refusal(self, peer: Peer, topic: Topic, now: Duration) -> Refusal? {
  if not @topics.has(topic) { return :not_subscribed }

  neighbor = @neighbors[peer]
  if neighbor.refusal(topic, now) is some(refusal) { return refusal }
  if @partners(topic).size >= @tuning.mesh_max and not neighbor.is_dialed() { return :mesh_full }
  none
}

// The neighbor has dismissed this node, or refused its invitation.
pub fn Node.receive_rejection(edit self, from: Peer, topic: Topic, now: Duration) {
  claim not @neighbors[from].is_partner(topic)
  claim @neighbors[from].waits_until[topic] >= now + @tuning.wait
  claim changes_only_place(old @neighbors, @neighbors, from, topic)

  @neighbors[from].keep_out(topic, now + @tuning.wait)
}

// Brings the scores up to date, and then mends each topic's mesh.
pub fn Node.heartbeat(edit self, now: Duration) -> Upkeep {
  // Nobody is invited with a negative score, or during a waiting period.
  claim every invitation in result.invitations {
    @neighbors.get(invitation.peer) is some(invited) and not invited.reputation.is_negative()
  }

  claim every invitation in result.invitations {
    (old @neighbors).get(invitation.peer) is some(invited)
      and has_waited(invited, invitation.topic, now)
  }

  // Every record ages by just one heartbeat, whether its neighbor is here or away.
  claim every peer, before in old @neighbors {
    @neighbors.get(peer) is some(after) and ages_once(before, after, now, @tuning)
  }

  // Each mesh keeps its places for dialed neighbors, gets the best scores and no negative one, and
  // has the right size.
  claim every topic in @topics { is_mended(old @neighbors, @neighbors, topic, now, @tuning) }

  // Nobody joins a mesh without an invitation, and each of those gives the neighbor's real score.
  claim every topic in @topics {
    lists_joiners(result.invitations, old @neighbors, @neighbors, topic)
  }

  claim every one in result.invitations {
    one.score.units == exact_score(@neighbors[one.peer].reputation)
  }

  // A topic that the node doesn't subscribe to is left alone.
  claim every topic: Topic {
    @topics.has(topic) or keeps_mesh(old @neighbors, @neighbors, topic)
  }

  // No partner is dropped without a dismissal, and every dismissal tells the truth.
  claim every topic in @topics {
    lists_leavers(result.dismissals, old @neighbors, @neighbors, topic)
  }

  claim every one in result.dismissals { is_truthful(one, @neighbors, now, @tuning) }
  claim every one in result.dismissals {
    if one.reason == :surplus {
      was_overcrowded(result.dismissals, @neighbors, one.topic, @tuning)
    }
  }

  for _, edit neighbor in @neighbors { neighbor.age(now, @tuning) }

  spec aged = @neighbors
  prove every peer, before in old @neighbors {
    aged.get(peer) is some(after)
      and identical(after.waits_until, before.waits_until)
      and identical(after.partner_since, before.partner_since)
      and identical(after.connection, before.connection)
  }

  var upkeep = Upkeep {}
  topics = @topics.keys()
  for at, topic in topics {
    invariant changes_only_meshes(aged, @neighbors)
    invariant every invitation in upkeep.invitations { was_fair(invitation, aged, now) }
    invariant every i in at..topics.size { keeps_mesh(old @neighbors, @neighbors, topics[i]) }
    invariant every i in 0..at {
      is_mended(old @neighbors, @neighbors, topics[i], now, @tuning)
    }

    invariant every i in 0..at {
      lists_leavers(upkeep.dismissals, old @neighbors, @neighbors, topics[i])
    }

    invariant every one in upkeep.dismissals {
      every i in at..topics.size { one.topic != topics[i] }
    }

    invariant every one in upkeep.dismissals { is_truthful(one, @neighbors, now, @tuning) }
    invariant every one in upkeep.dismissals {
      if one.reason == :surplus {
        was_overcrowded(upkeep.dismissals, @neighbors, one.topic, @tuning)
      }
    }

    invariant every i in 0..at {
      lists_joiners(upkeep.invitations, old @neighbors, @neighbors, topics[i])
    }

    invariant every other: Topic {
      @topics.has(other) or keeps_mesh(old @neighbors, @neighbors, other)
    }

    spec before = @neighbors
    changes = @mend(topic, now)
    proof mending.mended_from(old @neighbors, before, @neighbors, topic, now, @tuning)
    prove every i in 0..at {
      is_mended(old @neighbors, @neighbors, topics[i], now, @tuning)
    } by {
      mending.stays_mended(old @neighbors, before, @neighbors, topics[i], now, @tuning)
    }

    upkeep.invitations.extend(changes.invitations)
    upkeep.dismissals.extend(changes.dismissals)
  }

  upkeep
}

fn Node.mend(edit self, topic: Topic, now: Duration) -> Upkeep {
  claim changes_only_meshes(old @neighbors, @neighbors)
  claim keeps_other_meshes(old @neighbors, @neighbors, topic)
  claim every invitation in result.invitations { was_fair(invitation, old @neighbors, now) }
  claim is_mended(old @neighbors, @neighbors, topic, now, @tuning)
  claim lists_joiners(result.invitations, old @neighbors, @neighbors, topic)
  claim lists_leavers(result.dismissals, old @neighbors, @neighbors, topic)
  claim every one in result.dismissals {
    one.topic == topic and is_truthful(one, @neighbors, now, @tuning)
  }

  claim every one in result.dismissals {
    if one.reason == :surplus {
      was_overcrowded(result.dismissals, @neighbors, topic, @tuning)
    }
  }

  culprits = @dismiss_negative(topic, now)
  spec culled = @neighbors
  invitations = @fill(topic, now)
  spec filled = @neighbors
  prove changes_only_meshes(old @neighbors, @neighbors)
  spares = @trim(topic, now)
  prove changes_only_meshes(old @neighbors, @neighbors)
  proof mending.mended_in_steps(old @neighbors, culled, filled, @neighbors, topic, now, @tuning)
  Upkeep { invitations, dismissals: culprits + spares }
}

fn Node.dismiss_negative(edit self, topic: Topic, now: Duration) -> List<Dismissal> {
  claim changes_only_meshes(old @neighbors, @neighbors)
  claim keeps_other_meshes(old @neighbors, @neighbors, topic)
  claim is_culled(old @neighbors, @neighbors, topic)
  claim lists_leavers(result, old @neighbors, @neighbors, topic)
  claim every one in result {
    one.topic == topic and one.reason != :surplus and is_truthful(one, @neighbors, now, @tuning)
  }

  var dismissals = List<Dismissal>()
  partners = @partners(topic)
  for at, partner in partners {
    invariant changes_only_meshes(old @neighbors, @neighbors)
    invariant every peer, before in old @neighbors {
      (before.is_partner(topic) and before.reputation.is_negative())
        or identical(@neighbors[peer], before)
    }

    invariant every i in 0..at {
      not (@neighbors[partners[i].peer].is_partner(topic)
        and @neighbors[partners[i].peer].reputation.is_negative())
    }

    invariant every i in at..partners.size { @neighbors[partners[i].peer].is_partner(topic) }

    if misconduct(@neighbors[partner.peer].reputation) is some(reason) {
      dismissals.push(@dismiss(partner.peer, topic, reason, now))
    }
  }

  dismissals
}

// Names the larger penalty behind a negative score.
fn misconduct(reputation: Reputation) -> Reason? {
  claim (result is not none) == reputation.is_negative()
  claim is_true_reason(result else :surplus, reputation)

  // Nobody is accused of something that it didn't do.
  claim if result == :invalid_messages { reputation.invalid > 0 }
  claim if result == :missed_duties { reputation.missed > 0 }

  if not reputation.is_negative() { return none }
  if reputation.invalid >= reputation.missed { :invalid_messages } else { :missed_duties }
}

// An invited neighbor is a partner at once, and stays one unless it refuses.
fn Node.fill(edit self, topic: Topic, now: Duration) -> List<Invitation> {
  claim changes_only_meshes(old @neighbors, @neighbors)
  claim keeps_other_meshes(old @neighbors, @neighbors, topic)
  claim every invitation in result { was_fair(invitation, old @neighbors, now) }
  claim is_filled(old @neighbors, @neighbors, topic, now, @tuning)
  claim lists_joiners(result, old @neighbors, @neighbors, topic)

  partners = @partners(topic)
  places = max(@tuning.mesh_size - partners.size, 0)
  reserved = max(@tuning.mesh_own - count_dialed(partners), 0)
  selection = select(@candidates(topic, now), places, reserved, edit @rng)

  var invitations = List<Invitation>()
  for at, chosen in selection.chosen {
    invariant changes_only_meshes(old @neighbors, @neighbors)
    invariant keeps_other_meshes(old @neighbors, @neighbors, topic)
    invariant every invitation in invitations { was_fair(invitation, old @neighbors, now) }
    invariant every peer, before in old @neighbors {
      @neighbors[peer].is_partner(topic)
        == (before.is_partner(topic) or any i in 0..at { selection.chosen[i].peer == peer })
    }

    invariant every i in at..selection.chosen.size {
      identical(@neighbors[selection.chosen[i].peer], (old @neighbors)[selection.chosen[i].peer])
    }

    invariant own_count(@neighbors, topic)
      == own_count(old @neighbors, topic) + selection.chosen[..at].count(one => one.is_dialed)

    invariant partner_count(@neighbors, topic) == partner_count(old @neighbors, topic) + at
    invariant lists_joiners(invitations, old @neighbors, @neighbors, topic)
    invariant every peer, before in old @neighbors {
      identical(@neighbors[peer], before)
        or (is_available(before, topic, now)
          and not before.reputation.is_negative()
          and @neighbors[peer].is_partner(topic))
    }

    @admit(chosen.peer, topic, now)
    invitations.push(Invitation { peer: chosen.peer, topic, score: chosen.score })
  }

  prove every winner in selection.chosen {
    every loser in selection.passed_over {
      winner.score >= loser.score
        or (winner.is_dialed
          and not loser.is_dialed
          and own_count(@neighbors, topic) <= @tuning.mesh_own)
    }
  }

  prove every peer, after in @neighbors {
    if is_left_out((old @neighbors)[peer], after, topic, now) {
      any one in selection.passed_over { one.peer == peer and describes(one, after) }
    }
  }

  prove every peer, after in @neighbors {
    if after.is_partner(topic) and not (old @neighbors)[peer].is_partner(topic) {
      any one in selection.chosen { one.peer == peer and describes(one, after) }
    }
  }

  invitations
}

fn Node.admit(edit self, peer: Peer, topic: Topic, now: Duration) {
  proved require @neighbors.get(peer) is some(known)
    and is_in_good_standing(known, topic, now)
    and not known.is_partner(topic)
  claim changes_only_meshes(old @neighbors, @neighbors)
  claim keeps_other_meshes(old @neighbors, @neighbors, topic)
  claim @neighbors[peer].is_partner(topic)
  claim changes_only_record(old @neighbors, @neighbors, peer)

  claim partner_count(@neighbors, topic) == partner_count(old @neighbors, topic) + 1
  claim own_count(@neighbors, topic)
    == own_count(old @neighbors, topic) + Int((old @neighbors)[peer].is_dialed())

  @neighbors[peer].admit(topic, now)
}

// Returns the neighbors that could be invited.
fn Node.candidates(self, topic: Topic, now: Duration) -> List<Candidate> {
  claim every one in result {
    @neighbors.get(one.peer) is some(known)
      and is_available(known, topic, now)
      and not known.reputation.is_negative()
      and describes(one, known)
  }

  claim every peer, known in @neighbors {
    if is_available(known, topic, now) and not known.reputation.is_negative() {
      any one in result { one.peer == peer }
    }
  }

  claim result.all_distinct(one => one.peer)

  @neighbors.filter_map((peer, neighbor) => {
    is_eligible = not neighbor.is_partner(topic) and neighbor.refusal(topic, now) is none
    if is_eligible { as_candidate(peer, neighbor) } else { none }
  })
}

fn Node.trim(edit self, topic: Topic, now: Duration) -> List<Dismissal> {
  proved require mesh.has_no_negative_partner(@neighbors, topic)
  claim changes_only_meshes(old @neighbors, @neighbors)
  claim keeps_other_meshes(old @neighbors, @neighbors, topic)
  claim is_trimmed(old @neighbors, @neighbors, topic, @tuning)
  claim lists_leavers(result, old @neighbors, @neighbors, topic)
  claim every one in result {
    one.topic == topic and one.reason == :surplus and is_truthful(one, @neighbors, now, @tuning)
  }

  claim result.is_empty() or partner_count(@neighbors, topic) + result.size > @tuning.mesh_max
  claim every peer, before in old @neighbors {
    before.is_partner(topic) or identical(@neighbors[peer], before)
  }

  partners = @partners(topic)
  if partners.size <= @tuning.mesh_max { return [] }

  spec crowd = partners
  selection = select(partners, @tuning.mesh_size, @tuning.mesh_own, edit @rng)
  var dismissals = List<Dismissal>()
  for at, spare in selection.passed_over {
    invariant changes_only_meshes(old @neighbors, @neighbors)
    invariant keeps_other_meshes(old @neighbors, @neighbors, topic)
    invariant every peer, before in old @neighbors {
      @neighbors[peer].is_partner(topic)
        == (before.is_partner(topic)
          and not any i in 0..at { selection.passed_over[i].peer == peer })
    }

    invariant own_count(@neighbors, topic)
      == own_count(old @neighbors, topic) - selection.passed_over[..at].count(one => one.is_dialed)

    invariant partner_count(@neighbors, topic) == partner_count(old @neighbors, topic) - at
    invariant dismissals.size == at
    invariant lists_leavers(dismissals, old @neighbors, @neighbors, topic)
    invariant every one in dismissals {
      one.topic == topic and one.reason == :surplus and is_truthful(one, @neighbors, now, @tuning)
    }

    invariant every peer, before in old @neighbors {
      before.is_partner(topic) or identical(@neighbors[peer], before)
    }

    prove (old @neighbors).get(spare.peer) is some(known)
      and known.is_partner(topic)
      and known.is_dialed() == spare.is_dialed
    prove every i in 0..at { selection.passed_over[i].peer != spare.peer }
    prove @neighbors[spare.peer].is_partner(topic)
      and @neighbors[spare.peer].is_dialed() == spare.is_dialed
    dismissals.push(@dismiss(spare.peer, topic, :surplus, now))
  }

  prove every peer, after in @neighbors {
    if (old @neighbors)[peer].is_partner(topic) and not after.is_partner(topic) {
      any one in selection.passed_over { one.peer == peer and describes(one, after) }
    }
  }

  prove every one in crowd { (old @neighbors).has(one.peer) and @neighbors.has(one.peer) }
  prove every one in selection.passed_over { crowd.has(one) }
  prove every one in selection.passed_over {
    @neighbors.get(one.peer) is some(gone) and not gone.is_partner(topic)
  }

  prove every one in crowd {
    if @neighbors[one.peer].is_partner(topic) { selection.chosen.has(one) }
  }

  prove every peer, after in @neighbors {
    if after.is_partner(topic) {
      any one in crowd { one.peer == peer and describes(one, after) }
    }
  }

  prove every peer, after in @neighbors {
    if after.is_partner(topic) {
      any one in selection.chosen { one.peer == peer and describes(one, after) }
    }
  }

  prove own_count(@neighbors, topic) == selection.chosen.count(one => one.is_dialed)
  prove partner_count(@neighbors, topic) == selection.chosen.size

  dismissals
}

fn Node.dismiss(edit self, peer: Peer, topic: Topic, reason: Reason, now: Duration) -> Dismissal {
  proved require @neighbors.get(peer) is some(known)
    and known.is_partner(topic)
    and is_true_reason(reason, known.reputation)
  claim changes_only_meshes(old @neighbors, @neighbors)
  claim keeps_other_meshes(old @neighbors, @neighbors, topic)
  claim result.peer == peer and result.topic == topic and result.reason == reason
  claim is_truthful(result, @neighbors, now, @tuning)
  claim changes_only_record(old @neighbors, @neighbors, peer)

  claim partner_count(@neighbors, topic)
    == partner_count(old @neighbors, topic) - Int((old @neighbors)[peer].is_partner(topic))
  claim own_count(@neighbors, topic)
    == own_count(old @neighbors, topic)
      - Int((old @neighbors)[peer].is_partner(topic) and (old @neighbors)[peer].is_dialed())

  edit neighbor = @neighbors[peer]
  neighbor.keep_out(topic, now + @tuning.wait)
  waits_until = neighbor.waits_until[topic]
  Dismissal { peer, topic, reason, reputation: neighbor.reputation, waits_until }
}

spec fn was_fair(invitation: Invitation, neighbors: Map<Peer, Neighbor>, now: Duration) -> Bool {
  neighbors.get(invitation.peer) is some(invited)
    and is_in_good_standing(invited, invitation.topic, now)
    and invitation.score.units == exact_score(invited.reputation)
}
