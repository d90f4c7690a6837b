// The terms in which a node's claims describe its meshes. None of this runs. `earlier` and `later`
// are the node's records of its neighbors before and after a change.
import ./ids { Peer, Topic }
import ./neighbor { Neighbor, has_waited }
import ./node { Dismissal, Invitation, Reason }
import ./reputation { Reputation, exact_score }
import ./tuning { Tuning }

pub type Neighbors = Map<Peer, Neighbor>

pub spec fn is_in_mesh(neighbors: Neighbors, peer: Peer, topic: Topic) -> Bool {
  neighbors.get(peer) is some(known) and known.is_partner(topic)
}

pub spec fn partner_count(neighbors: Neighbors, topic: Topic) -> Int {
  neighbors.count((_, one) => one.is_partner(topic))
}

// Counts the partners that the node chose itself.
pub spec fn own_count(neighbors: Neighbors, topic: Topic) -> Int {
  neighbors.count((_, one) => one.is_partner(topic) and one.is_dialed())
}

// It isn't a partner, and only its score could stand in the way of inviting it.
pub spec fn is_available(neighbor: Neighbor, topic: Topic, now: Duration) -> Bool {
  not neighbor.is_partner(topic)
    and has_waited(neighbor, topic, now)
    and neighbor.connection is some(connection)
    and connection.topics.has(topic)
}

// It was in the mesh or could have been invited, and it's outside now despite a good score.
pub spec fn is_left_out(before: Neighbor, after: Neighbor, topic: Topic, now: Duration) -> Bool {
  (before.is_partner(topic) or is_available(before, topic, now))
    and not after.is_partner(topic)
    and not after.reputation.is_negative()
}

// A dialed neighbor is only left out of a mesh that has mesh_own dialed partners without it.
pub spec fn keeps_own(
  earlier: Neighbors,
  later: Neighbors,
  topic: Topic,
  now: Duration,
  tuning: Tuning,
) -> Bool {
  every peer, after in later {
    if earlier.get(peer) is some(before)
        and before.is_dialed()
        and is_left_out(before, after, topic, now) {
      own_count(later, topic) >= tuning.mesh_own
    }
  }
}

// It scores at least as well, or it's needed for a kept place that the other couldn't take.
pub spec fn outranks(winner: Neighbor, loser: Neighbor, own: Int, tuning: Tuning) -> Bool {
  exact_score(winner.reputation) >= exact_score(loser.reputation)
    or (winner.is_dialed() and not loser.is_dialed() and own <= tuning.mesh_own)
}

// Each partner outranks whoever is left out, though one that was there already needn't make way for
// an outsider.
pub spec fn prefers_best(
  earlier: Neighbors,
  later: Neighbors,
  topic: Topic,
  now: Duration,
  tuning: Tuning,
) -> Bool {
  every winner, won in later {
    every loser, lost in later {
      if won.is_partner(topic)
          and earlier.get(winner) is some(winner_was)
          and earlier.get(loser) is some(loser_was)
          and is_left_out(loser_was, lost, topic, now) {
        outranks(won, lost, own_count(later, topic), tuning)
          or (winner_was.is_partner(topic) and not loser_was.is_partner(topic))
      }
    }
  }
}

// Nobody is left out of a mesh that's short of mesh_size.
pub spec fn leaves_no_gap(
  earlier: Neighbors,
  later: Neighbors,
  topic: Topic,
  now: Duration,
  tuning: Tuning,
) -> Bool {
  every peer, after in later {
    if earlier.get(peer) is some(before) and is_left_out(before, after, topic, now) {
      partner_count(later, topic) >= tuning.mesh_size
    }
  }
}

// Past mesh_size, a neighbor is only brought in for a kept place.
pub spec fn adds_no_spare(
  earlier: Neighbors,
  later: Neighbors,
  topic: Topic,
  tuning: Tuning,
) -> Bool {
  every peer, after in later {
    if earlier.get(peer) is some(before)
        and after.is_partner(topic)
        and not before.is_partner(topic) {
      partner_count(later, topic) <= tuning.mesh_size
        or (after.is_dialed() and own_count(later, topic) <= tuning.mesh_own)
    }
  }
}

// A script can't set mesh_max below the other two, so for any run this limit is mesh_max.
pub spec fn is_within_limit(neighbors: Neighbors, topic: Topic, tuning: Tuning) -> Bool {
  partner_count(neighbors, topic) <= max(tuning.mesh_max, max(tuning.mesh_size, tuning.mesh_own))
}

pub spec fn has_no_negative_partner(neighbors: Neighbors, topic: Topic) -> Bool {
  every _, one in neighbors { not (one.is_partner(topic) and one.reputation.is_negative()) }
}

// All that a heartbeat promises of one topic's mesh.
pub spec fn is_mended(
  earlier: Neighbors,
  later: Neighbors,
  topic: Topic,
  now: Duration,
  tuning: Tuning,
) -> Bool {
  opaque
  keeps_own(earlier, later, topic, now, tuning)
    and prefers_best(earlier, later, topic, now, tuning)
    and leaves_no_gap(earlier, later, topic, now, tuning)
    and adds_no_spare(earlier, later, topic, tuning)
    and is_within_limit(later, topic, tuning)
    and has_no_negative_partner(later, topic)
}

// Misconduct is named for the larger penalty behind a negative score, and for nothing else.
pub spec fn is_true_reason(reason: Reason, reputation: Reputation) -> Bool {
  match reason {
    :invalid_messages => exact_score(reputation) < 0 and reputation.invalid >= reputation.missed
    :missed_duties => exact_score(reputation) < 0 and reputation.missed > reputation.invalid
    :surplus => exact_score(reputation) >= 0
  }
}

// The neighbor is out for a full wait at least, and is judged no longer. The dismissal gives its
// real record and reason.
pub spec fn is_truthful(
  dismissal: Dismissal,
  later: Neighbors,
  now: Duration,
  tuning: Tuning,
) -> Bool {
  later.get(dismissal.peer) is some(after)
    and not after.is_judged(dismissal.topic)
    and after.waits_until.get(dismissal.topic) == dismissal.waits_until
    and dismissal.waits_until >= now + tuning.wait
    and dismissal.reputation == after.reputation
    and is_true_reason(dismissal.reason, after.reputation)
}

// Whoever has left the topic's mesh is among the dismissals.
pub spec fn lists_leavers(
  dismissals: [Dismissal],
  earlier: Neighbors,
  later: Neighbors,
  topic: Topic,
) -> Bool {
  every peer, before in earlier {
    if before.is_partner(topic) and later.get(peer) is some(after) and not after.is_partner(topic) {
      any one in dismissals { one.peer == peer and one.topic == topic }
    }
  }
}

// Nobody with a negative score is still judged for the topic, and no judging has outlived its time.
pub spec fn has_no_verdict_due(neighbors: Neighbors, topic: Topic, now: Duration) -> Bool {
  every _, one in neighbors {
    if one.judged_until.get(topic) is some(until) {
      now < until and not one.reputation.is_negative()
    }
  }
}

// A former partner is only let off once its time is up, and then only with a score that isn't
// negative. Until then it's still judged, even if it has rejoined, or it's among the dismissals.
pub spec fn lets_none_off(
  dismissals: [Dismissal],
  earlier: Neighbors,
  later: Neighbors,
  topic: Topic,
  now: Duration,
) -> Bool {
  every peer, before in earlier {
    if before.judged_until.get(topic) is some(until)
        and later.get(peer) is some(after)
        and (now < until or after.reputation.is_negative()) {
      after.judged_until.get(topic) == until
        or any one in dismissals { one.peer == peer and one.topic == topic }
    }
  }
}

// Misconduct is only held against a partner, or a former one that was still judged.
pub spec fn was_judged(dismissal: Dismissal, earlier: Neighbors) -> Bool {
  dismissal.reason == :surplus
    or (earlier.get(dismissal.peer) is some(before) and before.is_judged(dismissal.topic))
}

// Whoever has joined the topic's mesh is among the invitations.
pub spec fn lists_joiners(
  invitations: [Invitation],
  earlier: Neighbors,
  later: Neighbors,
  topic: Topic,
) -> Bool {
  every peer, before in earlier {
    if not before.is_partner(topic) and later.get(peer) is some(after) and after.is_partner(topic) {
      any one in invitations { one.peer == peer and one.topic == topic }
    }
  }
}

// With those who were dismissed for overcrowding, the mesh would have been above mesh_max.
pub spec fn was_overcrowded(
  dismissals: [Dismissal],
  later: Neighbors,
  topic: Topic,
  tuning: Tuning,
) -> Bool {
  partner_count(later, topic)
      + dismissals.count(one => one.topic == topic and one.reason == :surplus)
    > tuning.mesh_max
}

// Nobody else joins or leaves any mesh, and this neighbor joins or leaves no other.
pub spec fn changes_only_place(
  earlier: Neighbors,
  later: Neighbors,
  peer: Peer,
  topic: Topic,
) -> Bool {
  every other, before in earlier {
    later.get(other) is some(after) and every any_topic: Topic {
      (other == peer and any_topic == topic)
        or after.is_partner(any_topic) == before.is_partner(any_topic)
    }
  }
}

pub spec fn changes_only_record(earlier: Neighbors, later: Neighbors, peer: Peer) -> Bool {
  every other, before in earlier {
    later.get(other) is some(after) and (other == peer or identical(after, before))
  }
}
