// The rules that one node follows. It has no clock and no network: each method is told what
// happened and when, and returns what the node has to send.
part gossip, heartbeat, lookup

import random
import ./ids { MessageId, Peer, Topic }
import ./mending {
  changes_only_meshes, is_culled, is_filled, is_trimmed, keeps_judging, keeps_mesh,
  keeps_other_meshes, leaves_mesh,
}
import ./mesh {
  Neighbors, changes_only_place, changes_only_record, has_no_negative_partner, has_no_verdict_due,
  lets_none_off, was_judged, is_available, is_in_mesh, is_left_out, is_mended, is_true_reason,
  is_truthful, lists_joiners, lists_leavers, own_count, partner_count, was_overcrowded,
}
import ./neighbor {
  Connection, Neighbor, Refusal, admits_fairly, ages_judging, ages_once, answers_duty, has_waited,
  is_forgiven, is_in_good_standing, keeps_account, keeps_penalties, keeps_waits, owes_only_overdue,
}
import ./reputation { Reputation, exact_score }
import ./roster { Roster }
import ./roster_terms {
  is_roster_of_partners, is_roster_of_subscribers, roster_counts_partners, roster_misses_nobody,
}
import ./selection { Candidate, Selection, count_dialed, select }
import ./tuning { Points, Tuning }

pub type Node {
  pub readonly tuning: Tuning,
  pub readonly topics: Frozen<Set<Topic>>,
  pub readonly neighbors: Map<Peer, Neighbor> = Map(),  // including those whose links are down
  pub readonly seen: Map<MessageId, Sighting> = Map(),  // valid messages, oldest first
  meshes: Roster = Roster(),
  subscribers: Roster = Roster(),  // for each of its topics, the neighbors that have ever shared it
  rng: random.Rng,
}
  claim is_roster_of_partners(@meshes, @neighbors)
  claim is_roster_of_subscribers(@subscribers, @neighbors, @topics.value)

  // No neighbor is forgotten, and nothing shortens a waiting period.
  claim every method {
    every peer, before in old @neighbors {
      @neighbors.get(peer) is some(after) and keeps_waits(before, after)
    }
  }

  // Only time makes a penalty smaller, and heartbeat says by how much.
  claim every method except [heartbeat] {
    every peer, before in old @neighbors {
      @neighbors.get(peer) is some(after) and keeps_penalties(before, after)
    }
  }

  // Nothing else touches a score or a duty, and each of these says just what it does to them.
  claim every method except [
    heartbeat,
    receive_message,
    receive_receipt,
    record_sent,
    record_hastened,
    lose_link,
    forgive_all,
    forgive,
  ] {
    every peer, before in old @neighbors {
      @neighbors.get(peer) is some(after) and keeps_account(before, after)
    }
  }

  // A neighbor that's new to the node starts with no penalty and no duty.
  claim every method {
    every peer, after in @neighbors {
      (old @neighbors).has(peer) or (after.reputation == Reputation {} and after.duties.is_empty())
    }
  }

  // Nothing else changes who's in a mesh, so the claims of these cover every joining and leaving.
  // Those after heartbeat are their private steps.
  claim every method except [
    lose_link,
    receive_invitation,
    receive_rejection,
    heartbeat,
    mend,
    dismiss_negative,
    fill,
    admit,
    trim,
    dismiss,
    keep_out,
  ] {
    every peer, before in old @neighbors {
      @neighbors.get(peer) is some(after) and identical(after.partner_since, before.partner_since)
    }
  }

  // Only a heartbeat ends the judging of a former partner, whatever else it does.
  claim every method except [heartbeat, mend, dismiss_negative, trim, dismiss, stop_judging] {
    every peer, before in old @neighbors {
      @neighbors.get(peer) is some(after) and stays_judged(before, after)
    }
  }

  // Only a link that goes down starts that judging, or makes it last longer.
  claim every method except [lose_link] {
    every peer, after in @neighbors {
      every topic, until in after.judged_until {
        (old @neighbors).get(peer) is some(before) and before.judged_until.get(topic) == until
      }
    }
  }

  // The settings and the subscriptions that the other claims go by never change.
  claim every method { @tuning == old @tuning and identical(@topics, old @topics) }

  // Nobody becomes a partner with a negative score, or during a waiting period.
  claim every method {
    every peer, after in @neighbors {
      if (old @neighbors).get(peer) is some(before) {
        admits_fairly(before, after)
      } else {
        after.partner_since.is_empty()
      }
    }
  }

  // Credit is only earned in receive_message, which gives it for a message that hasn't been seen.
  // Once one has been seen, it stays so.
  claim every method except [receive_message] {
    every peer, after in @neighbors { earns_nothing((old @neighbors).get(peer), after) }
  }
  claim every method {
    every id, _ in old @seen { @seen.has(id) }
  }

  // Only the message itself can use up its id, so nothing else can keep it out.
  claim every method except [publish, receive_message] { identical(@seen, old @seen) }

spec fn stays_judged(before: Neighbor, after: Neighbor) -> Bool {
  every topic, _ in before.judged_until { after.judged_until.has(topic) }
}

spec fn earns_nothing(earlier: Neighbor?, after: Neighbor) -> Bool {
  before = earlier else return after.first_deliveries == 0 and after.reputation.credit == 0
  after.first_deliveries == before.first_deliveries
    and after.reputation.credit <= before.reputation.credit
}

// `is_valid` stands for the check of a signature. Rubbish may carry the id of a real message.
pub data Message { id: MessageId, topic: Topic, is_valid: Bool }

// `at` is when the node published a message, or first got it.
pub data Sighting { topic: Topic, at: Duration }

pub type Reception =
  | rubbish
  | first(forward_to: List<Peer>)  // Deliver it, pass it on, and send the sender a receipt.
  | duplicate(needs_receipt: Bool)

pub table Reason   | text: Str {
  invalid_messages | "invalid messages"
  missed_duties    | "missed duties"
  surplus          | "overcrowding"
}

pub data Invitation { peer: Peer, topic: Topic, score: Points }

// A node confirms an invitation by sending one back. Usually that changes nothing, but if a
// rejection crossed the first one, it keeps the partnership from being left one-sided.
pub type Answer =
  | accepted  // Send an invitation back.
  | already_partners
  | refused(Refusal)  // Send a rejection.

pub data Dismissal {
  peer: Peer,
  topic: Topic,
  reason: Reason,
  reputation: Reputation,
  waits_until: Duration,
}

// What a heartbeat changed. Each of these has to be sent to its peer, the invitations first.
pub data Upkeep { invitations: List<Invitation> = [], dismissals: List<Dismissal> = [] }

pub fn Node.new(tuning: Tuning, take topics: Set<Topic>, rng: random.Rng) -> Node {
  claim result.tuning == tuning and identical(result.topics.value, old topics)

  Node { tuning, topics: Frozen.of(topics), rng }
}

// The link to the neighbor has come up, for the first time or again.
pub fn Node.gain_link(edit self, peer: Peer, take connection: Connection) {
  claim identical(@neighbors[peer].connection, old connection)
  claim changes_only_record(old @neighbors, @neighbors, peer)

  position = @neighbors.position_or_insert(peer, Neighbor())
  in_common = @topics.intersection(connection.topics.value)
  for topic in in_common {
    invariant every listed: Topic {
      every other: Int {
        @subscribers.has(listed, other)
          == ((old @subscribers).has(listed, other)
            or (other == position and in_common.has(listed) and not _rest.has(listed)))
      }
    }

    @subscribers.add(topic, position)
  }

  @neighbors.value_at(position).gain_link(connection)
}

// The link to the neighbor has gone down, because it was cut or either end disconnected. Copies and
// requests that were due to leave now or later are dropped with it.
pub fn Node.lose_link(edit self, peer: Peer, now: Duration) {
  claim @neighbors[peer].connection is none and @neighbors[peer].partner_since.is_empty()
  claim changes_only_record(old @neighbors, @neighbors, peer)
  claim @neighbors[peer].reputation == (old @neighbors)[peer].reputation

  // It's judged for each mesh that it was in, for long enough that all of its duties come due.
  claim every topic: Topic {
    before = (old @neighbors)[peer]
    @neighbors[peer].judged_until.get(topic)
      == if before.is_partner(topic) {
        now + @tuning.deadline
      } else {
        before.judged_until.get(topic)
      }
  }

  // The neighbor still owes an answer for each copy or request that has left, and for no other.
  claim every id: MessageId {
    deadline = (old @neighbors)[peer].duties.get(id)
    @neighbors[peer].duties.get(id)
      == if deadline is some(due) and has_left(due, now, @tuning) { deadline } else { none }
  }

  position = position_of(@neighbors, peer)
  edit neighbor = @neighbors[peer]
  for topic, _ in neighbor.partner_since {
    invariant every listed: Topic {
      every other: Int {
        @meshes.has(listed, other)
          == ((old @meshes).has(listed, other)
            and not (other == position and neighbor.is_partner(listed) and not _rest.has(listed)))
      }
    }

    @meshes.remove(topic, position)
  }

  neighbor.lose_link(judged_until: now + @tuning.deadline)
  neighbor.withdraw_duties(now + @tuning.deadline)
}

// Whether the packet that opened a duty left before now. A deadline counts from that leaving.
pub spec fn has_left(deadline: Duration, now: Duration, tuning: Tuning) -> Bool {
  deadline < now + tuning.deadline
}

// The node has disconnected, and has itself lost any answer that could still have come in time.
pub fn Node.forgive_all(edit self, now: Duration) {
  claim every peer, before in old @neighbors { is_forgiven(before, @neighbors[peer], now) }
  claim every _, after in @neighbors { owes_only_overdue(after, now) }

  for _, edit neighbor in @neighbors { neighbor.withdraw_duties(now) }
}

// The neighbor's link was cut, and any answer that could still have come in time is lost with it.
pub fn Node.forgive(edit self, peer: Peer, now: Duration) {
  claim is_forgiven((old @neighbors)[peer], @neighbors[peer], now)
  claim changes_only_record(old @neighbors, @neighbors, peer)

  @neighbors[peer].withdraw_duties(now)
}

// Returns the partners to send one of the node's own messages to.
pub fn Node.publish(edit self, id: MessageId, topic: Topic, now: Duration) -> List<Peer> {
  // Nobody can earn credit by sending it back.
  claim @seen.get(id) == Sighting { topic, at: now }
  claim every other, sighting in @seen { other == id or (old @seen).get(other) == sighting }

  claim every peer: Peer { result.has(peer) == is_in_mesh(@neighbors, peer, topic) }

  @seen[id] = Sighting { topic, at: now }
  @partners(topic)
}

pub fn Node.receive_message(edit self, from: Peer, message: Message, now: Duration) -> Reception {
  // A message is delivered and passed on just when it's valid and new.
  claim (result is :first(_)) == (message.is_valid and not (old @seen).has(message.id))

  // A valid message is no longer new, but rubbish doesn't use up its id.
  claim if message.is_valid { @seen.has(message.id) } else { identical(@seen, old @seen) }
  claim every other, sighting in @seen { other == message.id or (old @seen).get(other) == sighting }

  // A message's age counts from its first copy.
  claim if result is :first(_) {
    @seen[message.id] == Sighting { topic: message.topic, at: now }
  } else {
    identical(@seen, old @seen)
  }

  // The first sender gets the credit, and nobody else gets any.
  claim if result is :first(_) {
    @neighbors[from].first_deliveries == (old @neighbors)[from].first_deliveries + 1
  }

  claim every peer, after in @neighbors {
    (peer == from and result is :first(_)) or earns_nothing((old @neighbors).get(peer), after)
  }

  // Only the sender's record changes. Rubbish is no answer to a duty, but any valid copy is.
  claim changes_only_record(old @neighbors, @neighbors, from)
  claim is_scored((old @neighbors)[from].reputation, @neighbors[from].reputation, result, @tuning)
  claim if message.is_valid {
    answers_duty((old @neighbors)[from], @neighbors[from], message.id, now)
  } else {
    identical(@neighbors[from].duties, (old @neighbors)[from].duties)
  }

  claim (result is :rubbish) == not message.is_valid

  // A new message goes on to all of the other partners, and to nobody else.
  claim if result is :first(targets) {
    every peer: Peer {
      targets.has(peer) == (peer != from and is_in_mesh(@neighbors, peer, message.topic))
    }
  }

  edit sender = @neighbors[from]
  if not message.is_valid {
    sender.penalize_invalid(@tuning)
    return :rubbish
  }

  sender.answer_duty(message.id, now)
  if @seen.get(message.id) is some(sighting) {
    // Whoever was a partner when the message came has been sent a copy or a receipt already.
    // That left after any request, so it also meets the duty for the answer to one.
    was_partner = sender.partner_since.get(message.topic) is some(since) and since < sighting.at
    return :duplicate(not was_partner)
  }

  sender.reward_first(@tuning)
  @seen[message.id] = Sighting { topic: message.topic, at: now }
  :first(@partners(message.topic).filter(peer => peer != from))
}

// Rubbish costs its penalty, a first delivery earns its credit, and nothing else moves.
spec fn is_scored(
  before: Reputation,
  after: Reputation,
  reception: Reception,
  tuning: Tuning,
) -> Bool {
  penalty = if reception is :rubbish { tuning.invalid_penalty.units } else { 0 }
  rewarded = min(before.credit.units + tuning.first_credit.units, tuning.credit_cap.units)
  after.invalid.units == before.invalid.units + penalty
    and after.missed == before.missed
    and after.credit.units == if reception is :first(_) { rewarded } else { before.credit.units }
}

// A good copy of the message, or a request for it, leaves for the neighbor at the given time, so
// the neighbor now owes a copy or a receipt. This is a step of its own so that a node which drops,
// damages or delays its packets doesn't blame its neighbors for that.
pub fn Node.record_sent(edit self, to: Peer, id: MessageId, leaves_at: Duration) {
  claim changes_only_record(old @neighbors, @neighbors, to)
  claim @neighbors[to].reputation == (old @neighbors)[to].reputation
  claim every other: MessageId {
    other == id or @neighbors[to].duties.get(other) == (old @neighbors)[to].duties.get(other)
  }

  // A duty that's open already keeps its deadline.
  claim @neighbors[to].duties[id]
    == ((old @neighbors)[to].duties.get(id) else (leaves_at + @tuning.deadline))

  @neighbors[to].assign_duty(id, leaves_at + @tuning.deadline)
}

// A packet that was held leaves sooner than planned. Its duty may have been met or cancelled by
// now, or may have been opened by an earlier packet.
pub fn Node.record_hastened(edit self, to: Peer, id: MessageId, leaves_at: Duration) {
  claim changes_only_record(old @neighbors, @neighbors, to)
  claim @neighbors[to].reputation == (old @neighbors)[to].reputation

  // No duty is opened, closed or put off.
  claim every duty: MessageId {
    deadline = (old @neighbors)[to].duties.get(duty)
    @neighbors[to].duties.get(duty)
      == if duty == id and deadline is some(due) {
        min(due, leaves_at + @tuning.deadline)
      } else {
        deadline
      }
  }

  @neighbors[to].hasten_duty(id, leaves_at + @tuning.deadline)
}

pub fn Node.receive_receipt(edit self, from: Peer, id: MessageId, now: Duration) {
  claim changes_only_record(old @neighbors, @neighbors, from)
  claim @neighbors[from].reputation == (old @neighbors)[from].reputation
  claim answers_duty((old @neighbors)[from], @neighbors[from], id, now)

  @neighbors[from].answer_duty(id, now)
}

pub fn Node.receive_invitation(edit self, from: Peer, topic: Topic, now: Duration) -> Answer {
  claim (result is :refused(_)) == not @neighbors[from].is_partner(topic)
  claim (result is :already_partners) == (old @neighbors)[from].is_partner(topic)

  // Nobody invites itself in with a negative score, or during a waiting period.
  claim if result is :accepted { is_in_good_standing((old @neighbors)[from], topic, now) }

  // Anyone else who shares the topic is let in if there's room, or if this node dialed it.
  claim (result is :accepted) == is_welcome(old self, (old @neighbors)[from], topic, now)

  // A refusal starts a full wait.
  claim if result is :refused(_) { @neighbors[from].waits_until[topic] >= now + @tuning.wait }

  claim changes_only_place(old @neighbors, @neighbors, from, topic)

  if @neighbors[from].is_partner(topic) { return :already_partners }

  if @refusal(from, topic, now) is some(refusal) {
    // Both sides wait. If only one did, each could keep inviting the other during its wait.
    @keep_out(from, topic, now)
    return :refused(refusal)
  }

  @admit(from, topic, now)
  :accepted
}

spec fn is_welcome(node: Node, neighbor: Neighbor, topic: Topic, now: Duration) -> Bool {
  node.topics.has(topic)
    and is_available(neighbor, topic, now)
    and exact_score(neighbor.reputation) >= 0
    and (partner_count(node.neighbors, topic) < node.tuning.mesh_max or neighbor.is_dialed())
}

fn Node.refusal(self, peer: Peer, topic: Topic, now: Duration) -> Refusal? {
  if not @topics.has(topic) { return :not_subscribed }

  neighbor = @neighbors[peer]
  if neighbor.refusal(topic, now) is some(refusal) { return refusal }
  is_full = @count_partners(topic) >= @tuning.mesh_max
  if is_full and not neighbor.is_dialed() { return :mesh_full }
  none
}

// The neighbor has dismissed this node, or refused its invitation.
pub fn Node.receive_rejection(edit self, from: Peer, topic: Topic, now: Duration) {
  claim not @neighbors[from].is_partner(topic)
  claim @neighbors[from].waits_until[topic] >= now + @tuning.wait
  claim changes_only_place(old @neighbors, @neighbors, from, topic)

  @keep_out(from, topic, now)
}

// Takes the neighbor out of the topic's mesh, if it's there, and starts a full wait.
fn Node.keep_out(edit self, peer: Peer, topic: Topic, now: Duration) {
  claim changes_only_record(old @neighbors, @neighbors, peer)
  claim leaves_mesh(old @neighbors, @neighbors, peer, topic)
  claim changes_only_meshes(old @neighbors, @neighbors)
  claim keeps_other_meshes(old @neighbors, @neighbors, topic)

  @meshes.remove(topic, position_of(@neighbors, peer))
  @neighbors[peer].keep_out(topic, now + @tuning.wait)
}
