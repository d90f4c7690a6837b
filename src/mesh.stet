// The terms in which a node's claims describe its meshes. None of this runs. `earlier` and `later`
// are the node's records of its neighbors before and after a change.
import ./ids { Peer, Topic }
import ./neighbor { Neighbor, has_waited }
import ./tuning { Tuning }

pub type Neighbors = Map<Peer, Neighbor>

pub spec fn partner_count(neighbors: Neighbors, topic: Topic) -> Int {
  neighbors.count((_, one) => one.is_partner(topic))
}

// Counts the partners that the node chose itself.
pub spec fn own_count(neighbors: Neighbors, topic: Topic) -> Int {
  neighbors.count((_, one) => one.is_partner(topic) and one.is_dialed())
}

// It isn't a partner, and only its score could stand in the way of inviting it.
pub spec fn is_available(neighbor: Neighbor, topic: Topic, now: Duration) -> Bool {
  not neighbor.is_partner(topic)
    and has_waited(neighbor, topic, now)
    and neighbor.connection is some(connection)
    and connection.topics.has(topic)
}

// It was in the mesh or could have been invited, and it's outside now despite a good score.
pub spec fn is_left_out(before: Neighbor, after: Neighbor, topic: Topic, now: Duration) -> Bool {
  (before.is_partner(topic) or is_available(before, topic, now))
    and not after.is_partner(topic)
    and not after.reputation.is_negative()
}

// A dialed neighbor is only left out of a mesh that has mesh_own dialed partners without it.
pub spec fn keeps_own(
  earlier: Neighbors,
  later: Neighbors,
  topic: Topic,
  now: Duration,
  tuning: Tuning,
) -> Bool {
  every peer, after in later {
    if earlier.get(peer) is some(before)
        and before.is_dialed()
        and is_left_out(before, after, topic, now) {
      own_count(later, topic) >= tuning.mesh_own
    }
  }
}

// The same neighbors have the same place in the topic's mesh, and the same wait for it.
pub spec fn keeps_mesh(earlier: Neighbors, later: Neighbors, topic: Topic) -> Bool {
  partner_count(later, topic) == partner_count(earlier, topic)
    and own_count(later, topic) == own_count(earlier, topic)
    and every peer, before in earlier {
      later.get(peer) is some(after)
        and after.is_partner(topic) == before.is_partner(topic)
        and after.waits_until.get(topic) == before.waits_until.get(topic)
    }
}

pub spec fn keeps_other_meshes(earlier: Neighbors, later: Neighbors, topic: Topic) -> Bool {
  every other: Topic { other == topic or keeps_mesh(earlier, later, other) }
}
