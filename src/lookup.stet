// How a node finds a topic's partners and subscribers, without going through its other neighbors.
// Only this part reads the rosters. Each list is in the order that the node met its neighbors.
part of node

fn Node.count_partners(self, topic: Topic) -> Int {
  claim result == partner_count(@neighbors, topic)

  proof roster_counts_partners(@meshes, @neighbors, topic)
  @meshes.positions(topic).size
}

fn Node.partners(self, topic: Topic) -> List<Peer> {
  claim every peer: Peer { result.has(peer) == is_in_mesh(@neighbors, peer, topic) }

  @meshes.positions(topic).map(position => @neighbors.key_at(position))
}

// Returns the partners with what it takes to rank them.
fn Node.partners_as_candidates(self, topic: Topic) -> List<Candidate> {
  claim every one in result {
    @neighbors.get(one.peer) is some(known) and known.is_partner(topic) and describes(one, known)
  }

  claim every peer, known in @neighbors {
    if known.is_partner(topic) {
      any one in result { one.peer == peer }
    }
  }

  claim result.all_distinct(one => one.peer)
  claim result.size == partner_count(@neighbors, topic)
  claim result.count(one => one.is_dialed) == own_count(@neighbors, topic)

  positions = @meshes.positions(topic)
  partners = positions.map(
    position => as_candidate(@neighbors.key_at(position), @neighbors.value_at(position))
  )

  proof roster_counts_partners(@meshes, @neighbors, topic)
  prove every position: Int { positions.has(position) == @meshes.has(topic, position) }
  prove every i in 0..positions.size {
    partners[i].is_dialed == @neighbors.value_at(positions[i]).is_dialed()
  }

  prove partners.count(one => one.is_dialed)
    == positions.count(position => @neighbors.value_at(position).is_dialed())
  partners
}

// Returns what `pick` makes of each neighbor that has ever shared the topic, unless that's none.
fn Node.pick_subscribers<T>(self, topic: Topic, pick: fn(Peer, Neighbor) -> T?) -> List<T> {
  proved require @topics.has(topic)

  proof roster_misses_nobody(@subscribers, @neighbors, @topics.value, topic)
  @subscribers.positions(topic).filter_map(position => {
    pick(@neighbors.key_at(position), @neighbors.value_at(position))
  })
}

fn position_of(neighbors: Neighbors, peer: Peer) -> Int {
  neighbors.position(peer) else panic("a peer needs a link before it can do anything")
}

fn as_candidate(peer: Peer, neighbor: Neighbor) -> Candidate {
  Candidate { peer, score: neighbor.reputation.score(), is_dialed: neighbor.is_dialed() }
}

spec fn describes(candidate: Candidate, neighbor: Neighbor) -> Bool {
  candidate.score.units == exact_score(neighbor.reputation)
    and candidate.is_dialed == neighbor.is_dialed()
}
