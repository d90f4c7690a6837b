const news = Topic(0)
const sport = Topic(1)

fn subscriber(is_dialed: Bool) -> Connection {
  Connection { is_dialed, topics: Set.of([news, sport]) }
}

// A node that subscribes to news. It dialed the neighbors whose numbers are below `dialed`.
fn node_with(neighbors: Int, dialed: Int = 0, seed: Int = 0) -> Node {
  var node = Node(Tuning {}, Set.of([news]), random.new(seed))
  for peer in 0..neighbors { node.connect(Peer(peer), subscriber(peer < dialed)) }
  node
}

fn Node.mesh(self) -> List<Int> { @partners(news).map(partner => Int(partner.peer)).sorted() }

fn Node.accept_all(edit self, peers: [Int]) {
  for peer in peers { expect @receive_invitation(Peer(peer), news, 0s) is none }
}

test "a heartbeat fills the mesh, with dialed neighbors among the partners" (seed: Int) {
  var node = node_with(20, dialed: 2, seed: seed)
  upkeep = node.heartbeat(0s)
  expect upkeep.invitations.map(invitation => Int(invitation.peer)).sorted() == node.mesh()
  expect node.mesh().size == 4 and node.mesh()[..2] == [0, 1]
  expect node.partners(sport).is_empty()
  expect node.heartbeat(1s) == Upkeep {}
}

test "a neighbor that rejects the node is replaced, and isn't invited until the wait is over" {
  var node = node_with(5)
  node.accept_all([0, 1, 2, 3])
  node.receive_rejection(Peer(0), news, 1s)
  expect node.heartbeat(2s).invitations == [Invitation { peer: Peer(4), topic: news, score: 0 }]

  for peer in [0, 1] { node.disconnect(Peer(peer)) }
  node.connect(Peer(0), subscriber(true))
  expect node.heartbeat(10s) == Upkeep {}
  expect node.heartbeat(11s).invitations == [Invitation { peer: Peer(0), topic: news, score: 0 }]
}

test "a full mesh accepts only the neighbors that the node dialed" {
  var node = node_with(8, dialed: 1)
  node.accept_all([1, 2, 3, 4, 5, 6])
  expect node.receive_invitation(Peer(7), news, 0s) == :mesh_full
  expect node.receive_invitation(Peer(6), news, 0s) is none
  expect node.receive_invitation(Peer(0), news, 0s) is none
  expect node.receive_invitation(Peer(0), sport, 0s) == :not_subscribed
}

test "an invitation during a wait is refused, and starts the wait again" {
  var node = node_with(1)
  node.receive_rejection(Peer(0), news, 0s)
  expect node.receive_invitation(Peer(0), news, 9s) == :waiting
  expect node.heartbeat(18s) == Upkeep {}
  expect node.receive_invitation(Peer(0), news, 19s) is none
}

test "a crowd that dials in can't keep out the neighbors that the node chose" (seed: Int) {
  var node = node_with(8, dialed: 2, seed: seed)
  node.accept_all([2, 3, 4, 5, 6, 7])
  upkeep = node.heartbeat(1s)
  expect node.mesh().size == 4 and node.mesh()[..2] == [0, 1]
  expect upkeep.dismissals.map(dismissal => (dismissal.reason, dismissal.waits_until))
    == List.filled(4, (Reason.surplus, 11s))
}

expect misconduct(Reputation { credit: 4, missed: 2, invalid: 2 }) is none
expect misconduct(Reputation { credit: 4, missed: 3, invalid: 2 }) == :missed_duties
expect misconduct(Reputation { credit: 4, missed: 3, invalid: 3 }) == :invalid_messages
