import tasks

const news = Topic(0)
const sport = Topic(1)

fn subscriber(is_dialed: Bool) -> Connection {
  Connection { is_dialed, topics: Frozen.of(Set.of([news, sport])) }
}

// A node that subscribes to news. It dialed the neighbors whose numbers are below `dialed`.
fn node_with(neighbors: Int, dialed: Int = 0, seed: Int = 0) -> Node {
  var node = Node(Tuning {}, Set.of([news]), random.new(seed))
  for peer in 0..neighbors { node.gain_link(Peer(peer), subscriber(peer < dialed)) }
  node
}

fn Node.mesh(self) -> List<Int> { @partners(news).map(peer => Int(peer)).sorted() }

fn Node.accept_all(edit self, peers: [Int]) {
  for peer in peers {
    expect @receive_invitation(Peer(peer), news, 0s) == :accepted
  }
}

test "a heartbeat fills the mesh, with dialed neighbors among the partners" (seed: Int) {
  var node = node_with(20, dialed: 2, seed: seed)
  upkeep = node.heartbeat(0s)
  expect upkeep.invitations.map(invitation => Int(invitation.peer)).sorted() == node.mesh()
  expect node.mesh().size == 4 and node.mesh()[..2] == [0, 1]
  expect node.partners_as_candidates(sport).is_empty()
  expect node.heartbeat(1s) == Upkeep {}
}

test "forgiving a neighbor leaves its overdue duties, and all that the others owe" {
  var node = node_with(2)
  for peer in [0, 1] {
    node.record_sent(Peer(peer), MessageId(7), 1s - 1us)
    node.record_sent(Peer(peer), MessageId(8), 1s)
  }

  node.forgive(Peer(0), 1.5s)
  expect node.neighbors[Peer(0)].duties.keys() == [MessageId(7)]
  expect node.neighbors[Peer(1)].duties.keys() == [MessageId(7), MessageId(8)]
}

test "a neighbor that rejects the node is replaced, and isn't invited until the wait is over" {
  var node = node_with(5)
  node.accept_all([0, 1, 2, 3])
  node.receive_rejection(Peer(0), news, 1s)
  expect node.heartbeat(2s).invitations == [Invitation { peer: Peer(4), topic: news, score: 0 }]

  for peer in [0, 1] { node.lose_link(Peer(peer), 2s) }
  node.gain_link(Peer(0), subscriber(true))
  expect node.heartbeat(10s) == Upkeep {}
  expect node.heartbeat(11s).invitations == [Invitation { peer: Peer(0), topic: news, score: 0 }]
}

test "a full mesh accepts only the neighbors that the node dialed" {
  var node = node_with(8, dialed: 1)
  node.accept_all([1, 2, 3, 4, 5, 6])
  expect node.receive_invitation(Peer(7), news, 0s) == :refused(:mesh_full)
  expect node.receive_invitation(Peer(6), news, 0s) == :already_partners
  expect node.receive_invitation(Peer(0), news, 0s) == :accepted
  expect node.receive_invitation(Peer(0), sport, 0s) == :refused(:not_subscribed)
}

test "an invitation during a wait is refused, and starts the wait again" {
  var node = node_with(1)
  node.receive_rejection(Peer(0), news, 0s)
  expect node.receive_invitation(Peer(0), news, 9s) == :refused(:waiting)
  expect node.heartbeat(18s) == Upkeep {}
  expect node.receive_invitation(Peer(0), news, 19s) == :accepted
}

test "a crowd that dials in can't keep out the neighbors that the node chose" (seed: Int) {
  var node = node_with(8, dialed: 2, seed: seed)
  node.accept_all([2, 3, 4, 5, 6, 7])
  upkeep = node.heartbeat(1s)
  expect node.mesh().size == 4 and node.mesh()[..2] == [0, 1]
  expect upkeep.dismissals.map(dismissal => (dismissal.reason, dismissal.waits_until))
    == List.filled(4, (Reason.surplus, 11s))
}

expect misconduct(Reputation { credit: 4, missed: 2, invalid: 2 }) is none
expect misconduct(Reputation { credit: 4, missed: 3, invalid: 2 }) == :missed_duties
expect misconduct(Reputation { credit: 4, missed: 3, invalid: 3 }) == :invalid_messages

fn valid(id: Int) -> Message { Message { id: MessageId(id), topic: news, is_valid: true } }
fn rubbish(id: Int) -> Message { Message { ..valid(id), is_valid: false } }
fn Node.score(self, peer: Int) -> Points { @neighbors[Peer(peer)].reputation.score() }

test "the first of two copies that tie earns the credit, and goes on to the other partners" {
  var node = node_with(4)
  node.accept_all([0, 1, 2])
  expect node.receive_message(Peer(1), valid(7), 1s) == :first([Peer(0), Peer(2)])
  expect node.receive_message(Peer(0), valid(7), 1s) == :duplicate(false)
  expect node.receive_message(Peer(1), valid(7), 2s) == :duplicate(false)
  expect node.receive_message(Peer(3), valid(7), 1000h) == :duplicate(true)
  expect List.filled_by(4, peer => node.score(peer)) == [0, 1, 0, 0]
}

test "a partner that joined after a message came is sent a receipt for it" {
  var node = node_with(2)
  _ = node.receive_message(Peer(0), valid(7), 1s)
  expect node.receive_invitation(Peer(1), news, each(1s, 2s)) == :accepted
  expect node.receive_message(Peer(1), valid(7), 3s) == :duplicate(true)
}

test "nobody earns credit for a node's own message" {
  var node = node_with(2)
  node.accept_all([1])
  expect node.publish(MessageId(7), news, 1s) == [Peer(1)]
  expect node.receive_message(Peer(1), valid(7), 2s) is :duplicate(_)
  expect node.score(1) == 0
}

test "rubbish doesn't keep out the real message, and its sender stays out after reconnecting" {
  var node = node_with(2)
  node.accept_all([0, 1])
  expect node.receive_message(Peer(0), rubbish(7), 1s) == :rubbish
  expect node.receive_message(Peer(1), valid(7), 1s) is :first(_)
  expect node.heartbeat(2s).dismissals == [
    Dismissal {
      peer: Peer(0),
      topic: news,
      reason: :invalid_messages,
      reputation: Reputation { invalid: 19 },
      waits_until: 12s,
    },
  ]

  node.lose_link(Peer(0), 2s)
  node.gain_link(Peer(0), subscriber(true))
  expect node.heartbeat(20s) == Upkeep {}
  expect node.receive_invitation(Peer(0), news, 20s) == :refused(:negative_score)
}

test "a copy or a receipt does a duty, but silence, lateness and rubbish don't" {
  var node = node_with(5)
  node.accept_all([0, 1, 2, 3, 4])
  for peer in node.publish(MessageId(7), news, 1s) { node.record_sent(peer, MessageId(7), 1s) }
  _ = node.receive_message(Peer(0), valid(7), 1.1s)
  _ = node.receive_message(Peer(4), rubbish(7), 1.1s)
  node.receive_receipt(Peer(1), MessageId(7), 1.5s)
  node.receive_receipt(Peer(2), MessageId(7), 1.6s)

  expect node.heartbeat(2s).dismissals.map(one => (Int(one.peer), one.reason))
    == [(2, Reason.missed_duties), (3, Reason.missed_duties), (4, Reason.invalid_messages)]
  expect List.filled_by(5, peer => node.score(peer)) == [0, 0, -2, -2, -21]
}

test "a further copy doesn't move a duty's deadline, until the duty has been charged" {
  var node = node_with(1)
  for leaves_at in [1s, 1.2s, 1.9s] { node.record_sent(Peer(0), MessageId(7), leaves_at) }
  expect node.neighbors[Peer(0)].duties.values() == [1.5s]

  _ = node.heartbeat(2s)
  node.record_sent(Peer(0), MessageId(7), 2s)
  expect node.score(0) == -2 and node.neighbors[Peer(0)].duties.values() == [2.5s]
}

test "a packet that leaves sooner opens no duty, and puts none off" {
  var node = node_with(1)
  node.record_sent(Peer(0), MessageId(0), 1s)
  node.record_sent(Peer(0), MessageId(1), 9s)
  for id in 0..3 { node.record_hastened(Peer(0), MessageId(id), 2s) }
  expect node.neighbors[Peer(0)].duties.values() == [1.5s, 2.5s]
}

test "a former partner is judged until the first heartbeat that's a deadline after it left" {
  (beat_at, dismissed) = each((1.5s - 1us, 1), (1.5s, 0))
  var node = node_with(1)
  node.accept_all([0])
  node.lose_link(Peer(0), 1s)
  node.lose_link(Peer(0), 1.2s)  // The other end goes too, when the link is down already.
  expect node.heartbeat(beat_at) == Upkeep {}

  node.gain_link(Peer(0), subscriber(false))
  _ = node.receive_message(Peer(0), rubbish(7), 2s)
  expect node.heartbeat(3s).dismissals.size == dismissed
  expect node.heartbeat(4s) == Upkeep {}
}

test "a former partner holds no place, and is still judged once it has rejoined" {
  var node = node_with(7)
  node.accept_all([0, 1, 2, 3, 4, 5])
  node.lose_link(Peer(0), 0s)
  node.lose_link(Peer(1), 0s)
  node.gain_link(Peer(0), subscriber(false))
  node.accept_all([6])
  if each(true, false) {
    node.accept_all([0])
  } else {
    for peer in [2, 3] { node.receive_rejection(Peer(peer), news, 0s) }
    expect node.heartbeat(0s).invitations.map(one => one.peer) == [Peer(0)]
  }

  node.receive_rejection(Peer(0), news, 0s)
  _ = node.receive_message(Peer(0), rubbish(7), 0s)
  expect node.heartbeat(0.1s).dismissals.map(one => one.peer) == [Peer(0)]
  expect node.heartbeat(0.2s) == Upkeep {}
  expect node.neighbors[Peer(1)].waits_until.is_empty()
}

test "a dismissal for overcrowding ends the judging of a former partner" {
  var node = node_with(8, dialed: 2)
  node.accept_all([2, 3, 4, 5, 6, 7])
  for peer in [3, 6] { _ = node.receive_message(Peer(peer), valid(peer), 0s) }
  node.lose_link(Peer(2), 0s)
  node.gain_link(Peer(2), subscriber(false))
  node.accept_all([2])
  expect node.heartbeat(0.1s).dismissals.any(one => one.peer == Peer(2) and one.reason == :surplus)

  _ = node.receive_message(Peer(2), rubbish(7), 0.1s)
  expect node.heartbeat(0.2s) == Upkeep {}
}

test "trimming keeps the most useful partners beside the dialed ones" (seed: Int) {
  var node = node_with(8, dialed: 2, seed: seed)
  node.accept_all([2, 3, 4, 5, 6, 7])
  for peer in [3, 6] { _ = node.receive_message(Peer(peer), valid(peer), 1s) }
  _ = node.heartbeat(2s)
  expect node.mesh() == [0, 1, 3, 6]
}

test "a heartbeat invites the best scores, and the best dialed ones for the kept places" (
  seed: Int,
) {
  // Neighbors 0 to 3 are dialed. Each was first with this many messages.
  firsts = [1, 3, 0, 2, 5, 0, 8, 4, 7, 6]
  var node = node_with(10, dialed: 4, seed: seed)
  for peer, count in firsts {
    for n in 0..count {
      _ = node.receive_message(Peer(peer), valid(peer * 10 + n), 0s)
    }
  }

  expect node.heartbeat(1s).invitations.map(one => (Int(one.peer), one.score.units))
    == [(6, 760), (8, 665), (1, 285), (3, 190)]

  // The dialed partners are enough now, so a free place goes to the best of all.
  node.receive_rejection(Peer(8), news, 1s)
  expect node.heartbeat(2s).invitations.map(one => Int(one.peer)) == [9]
}

test "a heartbeat draws lots among equal scores" {
  meshes = List.filled_by(30, seed => {
    var node = node_with(8, seed: seed)
    _ = node.heartbeat(0s)
    node.mesh()
  })

  for peer in 0..8 { expect 0 < meshes.count(mesh => mesh.has(peer)) < 30 }
}

// A node that offers each message of news and sport for 3s.
fn gossiper(neighbors: Int) -> Node {
  var node = Node(Tuning { gossip: 3s }, Set.of([news, sport]), random.new(0))
  for peer in 0..neighbors { node.gain_link(Peer(peer), subscriber(false)) }
  node
}

fn Node.offered(self, now: Duration) -> List<(Topic, List<Int>)> {
  @offers(now).map(offer => (offer.topic, offer.ids.map(id => Int(id))))
}

test "a node offers each topic's recent messages, oldest first, and never rubbish" {
  var node = gossiper(2)
  expect node.offered(0s) == []
  _ = node.publish(MessageId(9), sport, 1s)
  _ = node.receive_message(Peer(0), valid(7), 1s)
  _ = node.publish(MessageId(3), news, 2s)
  _ = node.receive_message(Peer(0), valid(7), 3s)
  _ = node.receive_message(Peer(1), rubbish(8), 3s)
  expect node.offered(4s - 1us) == [(news, [7, 3]), (sport, [9])]
  expect node.offered(4s) == [(news, [3])]
  expect node.offered(5s) == []
}

test "with gossip off, a node doesn't even offer what it got this instant" {
  var node = node_with(1)
  _ = node.publish(MessageId(7), news, 1s)
  expect node.offers(1s) == []
}

test "an offer goes to partners and those who wait, but not to a negative score or an outsider" {
  var node = gossiper(6)
  node.accept_all([0])
  node.receive_rejection(Peer(1), news, 0s)
  _ = node.receive_message(Peer(2), rubbish(7), 0s)
  node.lose_link(Peer(3), 0s)
  node.gain_link(Peer(4), Connection { is_dialed: false, topics: Frozen.of(Set.of([sport])) })
  _ = node.receive_message(Peer(5), valid(7), 0s)
  expect node.offers(1s).map(offer => offer.recipients) == [[Peer(0), Peer(1), Peer(5)]]
}

test "a node asks for what it lacks, unless the neighbor owes that or has a negative score" {
  var node = gossiper(3)
  offered = [MessageId(5), MessageId(6), MessageId(7), MessageId(4)]
  _ = node.receive_message(Peer(1), valid(5), 0s)
  _ = node.receive_message(Peer(2), rubbish(7), 0s)
  node.record_sent(Peer(0), MessageId(6), 0s)
  expect node.requests(Peer(0), offered) == [MessageId(7), MessageId(4)]
  expect node.requests(Peer(1), offered) == [MessageId(6), MessageId(7), MessageId(4)]
  expect node.requests(Peer(2), offered) == []
}

// All that can happen to a node between its heartbeats, apart from its own disconnecting.
type Deed =
  | invite
  | reject
  | publish
  | deliver
  | answer
  | repeat
  | spoil
  | offer
  | request
  | hasten
  | reconnect
  | cut

// The node has to have published message 0. Each peer has a fresh message of its own.
fn Node.undergo(edit self, deed: Deed, peer: Peer, topic: Topic) {
  known = Message { id: MessageId(0), topic: news, is_valid: true }
  fresh = Message { id: MessageId(1 + Int(peer)), topic, is_valid: true }
  match deed {
    :invite => _ = @receive_invitation(peer, topic, 1s)
    :reject => @receive_rejection(peer, topic, 1s)
    :publish => _ = @publish(fresh.id, topic, 1s)
    :deliver => _ = @receive_message(peer, fresh, 1s)
    :answer => @receive_receipt(peer, known.id, 1s)
    :repeat => _ = @receive_message(peer, known, 1s)
    :spoil => _ = @receive_message(peer, Message { ..known, is_valid: false }, 1s)
    :offer => _ = @requests(peer, [known.id, fresh.id])
    :request => @record_sent(peer, @answer(known.id).id, 1s)
    :hasten => @record_hastened(peer, known.id, 1s)
    :reconnect => {
      @lose_link(peer, 1s)
      @gain_link(peer, subscriber(false))
    }
    :cut => {
      @lose_link(peer, 1s)
      @forgive(peer, 1s)
    }
  }
}

// This takes well under a second, and minutes if the node goes through its neighbors each time.
test "a message, or what one neighbor does, costs no more for there being many neighbors" {
  set_time_limit(120s)
  deed = each(Deed.all)
  first_partners: List<Int> = each([], [5, 99_999, 50_000])
  partners = tasks.isolated(limits: tasks.Limits { cpu: :total(10s) }, () => {
    var node = node_with(100_000)
    node.accept_all(first_partners)
    _ = node.publish(MessageId(0), news, 0s)
    for peer in node.neighbors.keys() { node.undergo(deed, peer, news) }
    node.mesh().size
  })

  expect partners == match deed {
    :invite => 6
    :reject | :reconnect | :cut => 0
    else => first_partners.size
  }
}

test "a topic costs no more for there being many others, each with a neighbor of its own" {
  set_time_limit(120s)
  deed = each(Deed.all)
  topics = List.filled_by(30_000, number => Topic(number))
  offers = tasks.isolated(limits: tasks.Limits { cpu: :total(10s) }, () => {
    var node = Node(Tuning { gossip: 3s }, Set.of(topics), random.new(0))
    for number, topic in topics {
      node.gain_link(Peer(number), Connection {
        is_dialed: false,
        topics: Frozen.of(Set.of([topic])),
      })
    }

    expect node.heartbeat(0s).invitations.size == topics.size
    _ = node.publish(MessageId(0), news, 0s)
    for number, topic in topics { node.undergo(deed, Peer(number), topic) }
    _ = node.heartbeat(2s)
    node.offers(2s).size
  })

  expect offers == if deed is :publish | :deliver { topics.size } else { 1 }
}

// A plain model of one neighbor, written from README.md. Points are in hundredths.
data Known {
  is_up: Bool = true,
  is_dialed: Bool,
  credit: Int = 0,
  missed: Int = 0,
  invalid: Int = 0,
  meshes: [Bool; 2] = [false; 2],
  waits: [Duration; 2] = [0s; 2],
  fell_at: [Duration?; 2] = [none; 2],  // when the link went down, while it's judged for the mesh
  owed: List<(Int, Duration)> = [],
}

fn Known.score(self) -> Int { @credit - @missed - @invalid }

fn Known.may_join(self, topic: Int, now: Duration) -> Bool {
  @is_up and @score() >= 0 and now >= @waits[topic]
}

fn Known.part(edit self, topic: Int, now: Duration) {
  @meshes[topic] = false
  @waits[topic] = now + 2s
}

fn Known.join(edit self, topic: Int) { @meshes[topic] = true }

fn Known.go_down(edit self, now: Duration) {
  for topic in 0..2 {
    if @meshes[topic] { @fell_at[topic] = now }
  }

  @is_up = false
  @meshes = [false; 2]
}

fn Known.answer(edit self, id: Int, now: Duration) {
  @owed.retain(((owed, deadline)) => owed != id or now > deadline)
}

// A further copy or request doesn't move the deadline of an open duty.
fn Known.owe(edit self, id: Int, now: Duration) {
  if not @owes(id) { @owed.push((id, now + 500ms)) }
}

fn Known.owes(self, id: Int) -> Bool { @owed.any(duty => duty.0 == id) }

type Who = Int where 0 <= it <= 4
type Which = Int where 0 <= it <= 1

type Move =
  | pause
  | beat
  | toggle_link(Who, Bool)
  | drop_out
  | cut(Who)
  | invite(Who, Which)
  | reject(Who, Which)
  | message(Who, Who, Bool)
  | receipt(Who, Who)
  | offer(Who, List<Who>)
  | request(Who, Who)

// A better score may only lose to the one dialed partner that the model's settings keep a place
// for.
fn expect_best(model: [Known], winners: [Known], losers: [Known], topic: Int) {
  own = model.count(known => known.meshes[topic] and known.is_dialed)
  for winner in winners {
    for loser in losers.filter(known => known.score() > winner.score()) {
      expect winner.is_dialed and not loser.is_dialed and own == 1
    }
  }
}

// Checks one topic's share of a heartbeat, and applies it to the model. Ties make the choices
// random, so this checks how many are chosen and that none is outranked, and not exactly who.
fn follow_upkeep(edit model: List<Known>, upkeep: Upkeep, topic: Int, now: Duration) {
  dismissals = upkeep.dismissals.filter(one => one.topic == Topic(topic))
  for number, edit known in model {
    blamed = dismissals.filter(one => one.peer == Peer(number) and one.reason != :surplus)
    if (known.meshes[topic] or known.fell_at[topic] is not none) and known.score() < 0 {
      reason: Reason = if known.missed > known.invalid { :missed_duties } else { :invalid_messages }
      expect blamed.map(one => (one.reason, one.reputation.score().units, one.waits_until))
        == [(reason, known.score(), now + 2s)]
      known.part(topic, now)
      known.fell_at[topic] = none
    } else {
      expect blamed.is_empty()
      if known.fell_at[topic] is some(at) and now - at >= 500ms { known.fell_at[topic] = none }
    }
  }

  size = model.count(known => known.meshes[topic])
  own = model.count(known => known.meshes[topic] and known.is_dialed)
  free = model.filter(known => not known.meshes[topic] and known.may_join(topic, now))
  own_due = min(1 - own, free.count(known => known.is_dialed))
  invitations = upkeep.invitations.filter(one => one.topic == Topic(topic))
  expect invitations.size == max(max(min(2 - size, free.size), own_due), 0)
  for invitation in invitations {
    edit known = model[Int(invitation.peer)]
    expect known.may_join(topic, now) and not known.meshes[topic]
    expect invitation.score.units == known.score()
    known.join(topic)
  }

  left_out = model.filter(known => not known.meshes[topic] and known.may_join(topic, now))
  expect_best(model, invitations.map(one => model[Int(one.peer)]), left_out, topic)

  filled = size + invitations.size
  spares = dismissals.filter(one => one.reason == :surplus)
  expect spares.size == if filled > 3 { filled - 2 } else { 0 }
  for spare in spares {
    expect model[Int(spare.peer)].meshes[topic]
    model[Int(spare.peer)].part(topic, now)
    model[Int(spare.peer)].fell_at[topic] = none
  }

  kept = model.filter(known => known.meshes[topic])
  expect_best(model, kept, spares.map(one => model[Int(one.peer)]), topic)

  if own > 0 or own_due > 0 {
    expect model.any(known => known.meshes[topic] and known.is_dialed)
  }
}

// `seen` has each message's id and when it came. An id's last bit is its topic.
fn expected_offers(model: [Known], seen: Map<Int, Duration>, since: Duration) -> List<Offer> {
  numbers = [0, 1, 2, 3, 4].filter(number => model[number].is_up and model[number].score() >= 0)
  [0, 1].filter_map(topic => {
    ids = seen.keys().filter(id => id % 2 == topic and seen[id] > since).sorted_by(id => seen[id])
    if ids.is_empty() { return none }
    Offer {
      topic: Topic(topic),
      ids: ids.map(id => MessageId(id)),
      recipients: numbers.map(number => Peer(number)),
    }
  })
}

test "a node agrees with a plain model" (moves: List<Move>, seed: u8) {
  gossip = each(0s, 1.5s)
  tuning = Tuning {
    mesh_size: 2,
    mesh_max: 3,
    mesh_own: 1,
    wait: 2s,
    gossip,
    fade: 60,
    credit_cap: 2.5,
  }

  var node = Node(tuning, Set.of([news, sport]), random.new(seed))
  var model = List.filled_by(5, number => Known { is_dialed: number < 2 })
  for number, known in model { node.gain_link(Peer(number), subscriber(known.is_dialed)) }

  var now = 0s, seen = Map<Int, Duration>()
  for move in moves {
    now += 250ms
    match move {
      :pause => now += 1s
      :beat => {
        for edit known in model {
          known.credit = known.credit * 4 / 10
          known.invalid = known.invalid * 4 / 10
          known.missed = known.missed * 4 / 10 + 200 * known.owed.count(duty => duty.1 < now)
          known.owed.retain(duty => duty.1 >= now)
        }

        upkeep = node.heartbeat(now)
        for topic in 0..2 { follow_upkeep(edit model, upkeep, topic, now) }
        expect node.offers(now) == expected_offers(model, seen, now - gossip)
      }
      :drop_out => {
        for number, edit known in model {
          node.lose_link(Peer(number), now)
          known.go_down(now)
          known.owed.retain(duty => duty.1 < now)
        }

        node.forgive_all(now)
      }
      :cut(who) => {
        node.lose_link(Peer(who), now)
        node.forgive(Peer(who), now)
        model[who].go_down(now)
        model[who].owed.retain(duty => duty.1 < now)
      }
      :toggle_link(who, is_dialed) => if model[who].is_up {
        node.lose_link(Peer(who), now)
        model[who].go_down(now)
      } else {
        node.gain_link(Peer(who), subscriber(is_dialed))
        model[who].is_up = true
        model[who].is_dialed = is_dialed
      }
      :invite(who, topic) => {
        has_room = model.count(known => known.meshes[topic]) < 3 or model[who].is_dialed
        is_welcome = model[who].meshes[topic] or (model[who].may_join(topic, now) and has_room)
        expect (node.receive_invitation(Peer(who), Topic(topic), now) is :refused(_)) != is_welcome
        if is_welcome { model[who].join(topic) } else { model[who].part(topic, now) }
      }
      :reject(who, topic) => {
        node.receive_rejection(Peer(who), Topic(topic), now)
        model[who].part(topic, now)
      }
      :receipt(who, id) => {
        node.receive_receipt(Peer(who), MessageId(id), now)
        model[who].answer(id, now)
      }
      :offer(who, listed) => {
        ids = Set.of(listed.map(id => Int(id))).keys()
        wanted = ids.filter(id => {
          model[who].score() >= 0 and not seen.has(id) and not model[who].owes(id)
        })

        expect node.requests(Peer(who), ids.map(id => MessageId(id))).map(id => Int(id)) == wanted
        for id in wanted {
          node.record_sent(Peer(who), MessageId(id), now)
          model[who].owe(id, now)
        }
      }
      :request(who, id) => if seen.has(id) {
        expect node.answer(MessageId(id)) == Message { ..valid(id), topic: Topic(id % 2) }
        node.record_sent(Peer(who), MessageId(id), now)
        model[who].owe(id, now)
      }
      :message(who, id, is_valid) => {
        message = Message { id: MessageId(id), topic: Topic(id % 2), is_valid }
        reception = node.receive_message(Peer(who), message, now)
        if is_valid { model[who].answer(id, now) } else { model[who].invalid += 2000 }
        if is_valid and not seen.has(id) {
          seen[id] = now
          model[who].credit = min(model[who].credit + 100, 250)
          others = [0, 1, 2, 3, 4].filter(other => other != who and model[other].meshes[id % 2])
          expect reception == :first(others.map(other => Peer(other)))
          for other in others {
            node.record_sent(Peer(other), message.id, now)
            model[other].owe(id, now)
          }
        } else {
          expect if is_valid { reception is :duplicate(_) } else { reception is :rubbish }
        }
      }
    }

    for number, known in model {
      neighbor = node.neighbors[Peer(number)]
      expect neighbor.reputation.score().units == known.score()
      expect neighbor.duties == Map.of(known.owed, duty => (MessageId(duty.0), duty.1))
      for topic in 0..2 {
        expect neighbor.is_partner(Topic(topic)) == known.meshes[topic]
        expect (neighbor.waits_until.get(Topic(topic)) else 0s) == known.waits[topic]
        expect neighbor.judged_until.get(Topic(topic)) == known.fell_at[topic].map(at => at + 500ms)
      }
    }
  }
}
