const news = Topic(0)
const sport = Topic(1)

fn subscriber(is_dialed: Bool) -> Connection {
  Connection { is_dialed, topics: Set.of([news, sport]) }
}

// A node that subscribes to news. It dialed the neighbors whose numbers are below `dialed`.
fn node_with(neighbors: Int, dialed: Int = 0, seed: Int = 0) -> Node {
  var node = Node(Tuning {}, Set.of([news]), random.new(seed))
  for peer in 0..neighbors { node.connect(Peer(peer), subscriber(peer < dialed)) }
  node
}

fn Node.mesh(self) -> List<Int> { @partners(news).map(partner => Int(partner.peer)).sorted() }

fn Node.accept_all(edit self, peers: [Int]) {
  for peer in peers { expect @receive_invitation(Peer(peer), news, 0s) is none }
}

test "a heartbeat fills the mesh, with dialed neighbors among the partners" (seed: Int) {
  var node = node_with(20, dialed: 2, seed: seed)
  upkeep = node.heartbeat(0s)
  expect upkeep.invitations.map(invitation => Int(invitation.peer)).sorted() == node.mesh()
  expect node.mesh().size == 4 and node.mesh()[..2] == [0, 1]
  expect node.partners(sport).is_empty()
  expect node.heartbeat(1s) == Upkeep {}
}

test "a neighbor that rejects the node is replaced, and isn't invited until the wait is over" {
  var node = node_with(5)
  node.accept_all([0, 1, 2, 3])
  node.receive_rejection(Peer(0), news, 1s)
  expect node.heartbeat(2s).invitations == [Invitation { peer: Peer(4), topic: news, score: 0 }]

  for peer in [0, 1] { node.disconnect(Peer(peer)) }
  node.connect(Peer(0), subscriber(true))
  expect node.heartbeat(10s) == Upkeep {}
  expect node.heartbeat(11s).invitations == [Invitation { peer: Peer(0), topic: news, score: 0 }]
}

test "a full mesh accepts only the neighbors that the node dialed" {
  var node = node_with(8, dialed: 1)
  node.accept_all([1, 2, 3, 4, 5, 6])
  expect node.receive_invitation(Peer(7), news, 0s) == :mesh_full
  expect node.receive_invitation(Peer(6), news, 0s) is none
  expect node.receive_invitation(Peer(0), news, 0s) is none
  expect node.receive_invitation(Peer(0), sport, 0s) == :not_subscribed
}

test "an invitation during a wait is refused, and starts the wait again" {
  var node = node_with(1)
  node.receive_rejection(Peer(0), news, 0s)
  expect node.receive_invitation(Peer(0), news, 9s) == :waiting
  expect node.heartbeat(18s) == Upkeep {}
  expect node.receive_invitation(Peer(0), news, 19s) is none
}

test "a crowd that dials in can't keep out the neighbors that the node chose" (seed: Int) {
  var node = node_with(8, dialed: 2, seed: seed)
  node.accept_all([2, 3, 4, 5, 6, 7])
  upkeep = node.heartbeat(1s)
  expect node.mesh().size == 4 and node.mesh()[..2] == [0, 1]
  expect upkeep.dismissals.map(dismissal => (dismissal.reason, dismissal.waits_until))
    == List.filled(4, (Reason.surplus, 11s))
}

expect misconduct(Reputation { credit: 4, missed: 2, invalid: 2 }) is none
expect misconduct(Reputation { credit: 4, missed: 3, invalid: 2 }) == :missed_duties
expect misconduct(Reputation { credit: 4, missed: 3, invalid: 3 }) == :invalid_messages

fn valid(id: Int) -> Message { Message { id: MessageId(id), topic: news, is_valid: true } }
fn rubbish(id: Int) -> Message { Message { ..valid(id), is_valid: false } }
fn Node.score(self, peer: Int) -> Points { @neighbors[Peer(peer)].reputation.score() }

test "the first of two copies that tie earns the credit, and goes on to the other partners" {
  var node = node_with(4)
  node.accept_all([0, 1, 2])
  expect node.receive_message(Peer(1), valid(7), 1s) == :first([Peer(0), Peer(2)])
  expect node.receive_message(Peer(0), valid(7), 1s) == :duplicate(false)
  expect node.receive_message(Peer(1), valid(7), 2s) == :duplicate(false)
  expect node.receive_message(Peer(3), valid(7), 1000h) == :duplicate(true)
  expect List.filled_by(4, peer => node.score(peer)) == [0, 1, 0, 0]
}

test "a partner that joined after a message came is sent a receipt for it" {
  var node = node_with(2)
  _ = node.receive_message(Peer(0), valid(7), 1s)
  expect node.receive_invitation(Peer(1), news, each(1s, 2s)) is none
  expect node.receive_message(Peer(1), valid(7), 3s) == :duplicate(true)
}

test "nobody earns credit for a node's own message" {
  var node = node_with(2)
  node.accept_all([1])
  expect node.publish(MessageId(7), news, 1s) == [Peer(1)]
  expect node.receive_message(Peer(1), valid(7), 2s) is :duplicate(_)
  expect node.score(1) == 0
}

test "rubbish doesn't keep out the real message, and its sender stays out after reconnecting" {
  var node = node_with(2)
  node.accept_all([0, 1])
  expect node.receive_message(Peer(0), rubbish(7), 1s) == :rubbish
  expect node.receive_message(Peer(1), valid(7), 1s) is :first(_)
  expect node.heartbeat(2s).dismissals == [
    Dismissal {
      peer: Peer(0),
      topic: news,
      reason: :invalid_messages,
      reputation: Reputation { invalid: 19 },
      waits_until: 12s,
    },
  ]

  node.disconnect(Peer(0))
  node.connect(Peer(0), subscriber(true))
  expect node.heartbeat(20s) == Upkeep {}
  expect node.receive_invitation(Peer(0), news, 20s) == :negative_score
}

test "a copy or a receipt does a duty, but silence, lateness and rubbish don't" {
  var node = node_with(5)
  node.accept_all([0, 1, 2, 3, 4])
  for peer in node.publish(MessageId(7), news, 1s) { node.record_sent(peer, MessageId(7), 1s) }
  _ = node.receive_message(Peer(0), valid(7), 1.1s)
  _ = node.receive_message(Peer(4), rubbish(7), 1.1s)
  node.receive_receipt(Peer(1), MessageId(7), 1.5s)
  node.receive_receipt(Peer(2), MessageId(7), 1.6s)

  expect node.heartbeat(2s).dismissals.map(one => (Int(one.peer), one.reason))
    == [(2, Reason.missed_duties), (3, Reason.missed_duties), (4, Reason.invalid_messages)]
  expect List.filled_by(5, peer => node.score(peer)) == [0, 0, -2, -2, -21]
}

test "trimming keeps the most useful partners beside the dialed ones" (seed: Int) {
  var node = node_with(8, dialed: 2, seed: seed)
  node.accept_all([2, 3, 4, 5, 6, 7])
  for peer in [3, 6] { _ = node.receive_message(Peer(peer), valid(peer), 1s) }
  _ = node.heartbeat(2s)
  expect node.mesh() == [0, 1, 3, 6]
}
