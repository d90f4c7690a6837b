// What happened in a run. The network writes it, and the report is made from it.
import ./ids { Peer, Topic }
import ./neighbor { Neighbor, Refusal }
import ./node { Dismissal, Invitation }

pub data History {
  publications: List<Publication> = [],  // A publication's position is its MessageId.
  journal: List<Entry> = [],
  snapshots: List<Snapshot> = [],
  offers: Size = 0,  // Offers and requests count as they're made, even if they're then lost.
  requests: Size = 0,
}

// The audience is every subscriber but the publisher.
pub data Publication { at: Duration, topic: Topic, publisher: Peer, audience: Map<Peer, Listener> }

// The role is the one it had when the message was published. The delay is none if that never came.
// It was fetched if its first valid copy was the answer to a request.
pub data Listener { role: Role, delay: Duration? = none, was_fetched: Bool = false }

pub type Role = honest | lazy | slow | faulty | offline

pub data Entry { at: Duration, node: Peer, decision: Decision }

pub type Decision =
  | invited(Invitation)
  | refused(peer: Peer, topic: Topic, refusal: Refusal)
  | dismissed(Dismissal)

// What a node knew of its neighbors when the script asked.
pub data Snapshot { at: Duration, node: Peer, neighbors: Map<Peer, Neighbor> }
