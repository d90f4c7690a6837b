// What a node claims of its two rosters, and the lemmas that follow from that. None of this runs.
import ./ids { Topic }
import ./mesh { Neighbors, own_count, partner_count }
import ./roster { Roster, is_ascending }

// The roster has each topic's partners, and nobody else.
pub spec fn is_roster_of_partners(meshes: Roster, neighbors: Neighbors) -> Bool {
  every topic: Topic {
    every position: Int {
      meshes.has(topic, position)
        == (0 <= position < neighbors.size and neighbors.value_at(position).is_partner(topic))
    }
  }
}

// For each of the topics, the roster has whoever shares it or is judged for it, and maybe others.
pub spec fn is_roster_of_subscribers(
  subscribers: Roster,
  neighbors: Neighbors,
  topics: Set<Topic>,
) -> Bool {
  every topic in topics {
    every position in 0..neighbors.size {
      if neighbors.value_at(position).shares(topic)
          or neighbors.value_at(position).is_judged(topic) {
        subscribers.has(topic, position)
      }
    }
  }
    and every topic: Topic {
      every position: Int {
        if subscribers.has(topic, position) { 0 <= position < neighbors.size }
      }
    }
}

// Counting the roster's entries counts the partners.
pub proof fn roster_counts_partners(meshes: Roster, neighbors: Neighbors, topic: Topic) {
  require is_roster_of_partners(meshes, neighbors)
  claim meshes.positions(topic).size == partner_count(neighbors, topic)
  claim meshes.positions(topic).count(position => neighbors.value_at(position).is_dialed())
    == own_count(neighbors, topic)

  counts_up_to(meshes.positions(topic), neighbors, topic, neighbors.size)
}

proof fn counts_up_to(positions: [Int], neighbors: Neighbors, topic: Topic, end: Int) {
  require 0 <= end <= neighbors.size, is_ascending(positions)
  require every position in positions {
    0 <= position < end and neighbors.value_at(position).is_partner(topic)
  }

  require every position in 0..end {
    if neighbors.value_at(position).is_partner(topic) { positions.has(position) }
  }

  decreases end
  claim positions.size
    == neighbors.entry_list()[..end].count(entry => entry.value.is_partner(topic))
  claim positions.count(position => neighbors.value_at(position).is_dialed())
    == neighbors.entry_list()[..end]
      .count(entry => entry.value.is_partner(topic) and entry.value.is_dialed())

  if end == 0 { return }

  if neighbors.value_at(end - 1).is_partner(topic) {
    counts_up_to(positions[..positions.size - 1], neighbors, topic, end - 1)
  } else {
    counts_up_to(positions, neighbors, topic, end - 1)
  }
}

// Going through the roster reaches each neighbor that the topic can concern, and nobody twice.
pub proof fn roster_misses_nobody(
  subscribers: Roster,
  neighbors: Neighbors,
  topics: Set<Topic>,
  topic: Topic,
) {
  spec positions = subscribers.positions(topic)

  require is_roster_of_subscribers(subscribers, neighbors, topics), topics.has(topic)

  claim every position in positions { 0 <= position < neighbors.size }
  claim every j in 0..positions.size {
    every i in 0..j {
      neighbors.key_at(positions[i]) != neighbors.key_at(positions[j])
    }
  }

  claim every peer, known in neighbors {
    if known.shares(topic) or known.is_judged(topic) {
      any position in positions {
        neighbors.key_at(position) == peer and identical(neighbors.value_at(position), known)
      }
    }
  }
}
