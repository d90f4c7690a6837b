// What a node offers to its neighbors, and what it asks them for.
part of node

// Each of the recipients is sent the same list.
pub data Offer { topic: Topic, ids: List<MessageId>, recipients: List<Peer> }

// Returns what the node offers after a heartbeat's upkeep, for each topic that has any news.
pub fn Node.offers(self, now: Duration) -> List<Offer> {
  // Nothing is offered to a negative score, and no other connected subscriber is left out.
  claim every offer in result {
    every peer: Peer {
      offer.recipients.has(peer) == is_told(@neighbors, peer, offer.topic)
    }
  }

  // The node never promises a message that it doesn't have, or one that's too old.
  claim every offer in result {
    not offer.ids.is_empty() and every id in offer.ids { is_news(self, id, offer.topic, now) }
  }

  // It keeps no recent message back.
  claim if is_in_time_order(@seen) {
    every id, sighting in @seen {
      if @topics.has(sighting.topic) and is_news(self, id, sighting.topic, now) {
        any offer in result { offer.topic == sighting.topic and offer.ids.has(id) }
      }
    }
  }

  news = @news(now)
  offers = @topics.filter_map(topic => {
    ids = try news.get(topic)
    Offer { topic, ids, recipients: @recipients(topic) }
  })

  prove every topic in @topics {
    if news.get(topic) is some(ids) {
      any offer in offers { offer.topic == topic and offer.ids == ids }
    }
  }

  offers
}

// Returns each topic's recent messages, oldest first, without going through the older ones.
fn Node.news(self, now: Duration) -> Map<Topic, List<MessageId>> {
  claim every topic, ids in result {
    not ids.is_empty() and every id in ids { is_news(self, id, topic, now) }
  }

  claim if is_in_time_order(@seen) {
    every id, sighting in @seen {
      if is_news(self, id, sighting.topic, now) {
        result.get(sighting.topic) is some(ids) and ids.has(id)
      }
    }
  }

  var first = @seen.size
  while first > 0 and now - @seen.value_at(first - 1).at < @tuning.gossip {
    invariant every later in first..@seen.size { now - @seen.value_at(later).at < @tuning.gossip }

    first -= 1
  }

  var by_topic = Map<Topic, List<MessageId>>()
  for position in first..@seen.size {
    invariant every topic, ids in by_topic {
      not ids.is_empty() and every id in ids { is_news(self, id, topic, now) }
    }

    invariant every done in first..position {
      by_topic.get(@seen.value_at(done).topic) is some(ids) and ids.has(@seen.key_at(done))
    }

    prove is_news(self, @seen.key_at(position), @seen.value_at(position).topic, now)
    by_topic.get_or_insert(@seen.value_at(position).topic, []).push(@seen.key_at(position))
  }

  by_topic
}

fn Node.recipients(self, topic: Topic) -> List<Peer> {
  proved require @topics.has(topic)
  claim every peer: Peer { result.has(peer) == is_told(@neighbors, peer, topic) }

  @pick_subscribers(topic, (peer, neighbor) => {
    is_eligible = neighbor.shares(topic) and not neighbor.reputation.is_negative()
    if is_eligible { peer } else { none }
  })
}

// Returns the offered messages to ask for. Each request then has to be recorded as sent.
pub fn Node.requests(self, from: Peer, offered: [MessageId]) -> List<MessageId> {
  // Nothing is asked of a negative score.
  claim if exact_score(@neighbors[from].reputation) < 0 { result.is_empty() }

  // Anyone else is asked for just what the node lacks, unless it has a duty for that already.
  claim if exact_score(@neighbors[from].reputation) >= 0 {
    every id: MessageId {
      result.has(id)
        == (offered.has(id) and not @seen.has(id) and not @neighbors[from].duties.has(id))
    }
  }

  sender = @neighbors[from]
  if sender.reputation.is_negative() { return [] }
  offered.filter(id => not @seen.has(id) and not sender.duties.has(id))
}

// Returns the copy that answers a request. A node is only asked for what it has offered.
pub fn Node.answer(self, id: MessageId) -> Message {
  Message { id, topic: @seen[id].topic, is_valid: true }
}

spec fn is_told(neighbors: Neighbors, peer: Peer, topic: Topic) -> Bool {
  neighbors.get(peer) is some(known)
    and exact_score(known.reputation) >= 0
    and known.connection is some(connection)
    and connection.topics.has(topic)
}

spec fn is_news(node: Node, id: MessageId, topic: Topic, now: Duration) -> Bool {
  node.seen.get(id) is some(sighting)
    and sighting.topic == topic
    and now - sighting.at < node.tuning.gossip
}

// This holds as long as the times that the node is told never go back.
spec fn is_in_time_order(seen: Map<MessageId, Sighting>) -> Bool {
  every later in 0..seen.size {
    every earlier in 0..later { seen.value_at(earlier).at <= seen.value_at(later).at }
  }
}
