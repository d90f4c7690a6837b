// Tests gossip between nodes.
import ./mischief { Few, Setup, Twist, setup_script }

// Fetching a message

fn fetched(publication: Publication) -> List<Bool> {
  publication.audience.map((_, listener) => listener.was_fetched)
}

test "a message is fetched even after the run ends, and earns its credit" {
  network = finished("{meshless}\nat 2s publish ann news\nrun 2s")
  expect delays(network.history.publications[0]) == [60ms]
  expect (network.history.offers, network.history.requests) == (1, 1)
  expect network.host(Peer(1)).node.neighbors[Peer(0)].reputation.credit == 1
  expect network.hosts.all(host => host.node.neighbors.all((_, one) => one.duties.is_empty()))
}

test "a fetched message is passed on to partners, who haven't fetched it" {
  // The mesh of bob is full with cat by the time that ann is back.
  history = played("""
    nodes ann,bob,cat
    topic news all
    link ann bob 20ms
    link bob cat 30ms
    set mesh-size 1
    set mesh-max 1
    set mesh-own 1
    set gossip 1.5s
    at 0s disconnect ann
    at 1s reconnect ann
    at 2s publish ann news
    """)
  expect delays(history.publications[0]) == [60ms, 90ms]
  expect fetched(history.publications[0]) == [true, false]
}

test "a request is answered whatever the message's age or the asker's score" {
  // The request leaves at 5.02s, long after bob has missed the duty for a request from ann.
  history = played("""
    {meshless}
    at 1s publish bob news
    at 1.51s slow bob 3s
    at 2s publish ann news
    at 5s show ann
    """)
  expect history.snapshots[0].neighbors[Peer(1)].reputation.is_negative()
  expect delays(history.publications[1]) == [3.06s]
}

test "a lazy node drops its share of the answers, and a faulty one spoils its share" {
  // At 30s, b fetches 2,000 messages from c. At 40s, it offers them to a.
  (behavior, percent) = (each("lazy", "faulty"), each(0, 10, 50, 100))
  history = played("""
    nodes c,b,a
    topic news all
    link b a,c 10ms
    set mesh-size 0
    set mesh-own 0
    set heartbeat 30s
    set gossip 30s
    at 1s publish c news every 1ms until 2.999s
    at 35s {behavior} b {percent}%
    at 45s show a
    run 45s
    """)
  lost = history.publications.count(one => delays(one)[1] is none)
  record = history.snapshots[0].neighbors[Peer(1)]
  expect is_about(lost, percent) and record.duties.size == lost
  expect record.reputation.invalid.units == if behavior == "faulty" { lost * 2000 } else { 0 }
}

// The duties for requests and answers

test "an answer opens a duty for the asker" {
  history = played("{meshless}\nat 1s lazy bob\nat 2s publish ann news\nat 2.9s show ann")
  expect history.snapshots[0].neighbors[Peer(1)].duties.values() == [2.54s]
}

test "a request's deadline counts from when it really leaves" {
  (step, deadline) =
    each(("", 1h + 2.52s), ("at 2.1s honest bob", 2.6s), ("at 2.1s slow bob 1s", 3.6s))
  history = played("""
    {meshless}
    at 1s faulty ann
    at 1s slow bob 1h
    at 2s publish ann news
    {step}
    at 2.2s show bob
    """)
  expect history.snapshots[0].neighbors[Peer(0)].duties.values() == [deadline]
}

test "an answer that leaves sooner doesn't move the deadline of an earlier copy" {
  // The first copy is lost with the link. The answer to bob's request is held from 3.04s.
  history = played("""
    {pair}
    set gossip 3s
    set deadline 5s
    at 2s publish ann news
    at 2.01s disconnect bob
    at 2.01s reconnect bob
    at 3.03s slow ann 1h
    at 3.1s honest ann
    at 3.11s show ann
    """)
  expect delays(history.publications[0]) == [1.12s]
  expect history.snapshots[0].neighbors[Peer(1)].duties.values() == [7s]
}

test "a request's duty follows the rules on disconnecting" {
  // The faulty ann's answer is due at 2.52s, unless bob holds his request.
  (steps, missed) = each(
    ("at 2.021s disconnect ann", 2),
    ("at 2.52s disconnect bob", 0),
    ("at 2.520001s disconnect bob", 2),
    ("at 1s slow bob 100ms\nat 2.12s disconnect ann", 0),
    ("at 1s slow bob 100ms\nat 2.120001s disconnect ann", 2),
  )
  history =
    played("{meshless}\nat 1s faulty ann\nat 2s publish ann news\n{steps}\nat 3.6s show bob")
  expect history.snapshots[0].neighbors[Peer(0)].reputation.missed.units == missed * 100
  expect history.requests == 1
}

// Who gets offers and requests, and how they're counted

// Returns the packets that are held or on their way, and were sent after the given place in the
// order of events. Each comes with its sender and its receiver.
fn Network.sent_after(self, order: Int) -> List<(Peer, Peer, Packet)> {
  var packets = List<(Peer, Peer, Packet)>()
  for one in @queue.pending.unordered() {
    if one.order > order and one.event is :arrival(from, to, _, packet) {
      packets.push((from, to, packet))
    }
  }

  for number, host in @hosts {
    for one in host.held {
      if one.order > order { packets.push((Peer(number), one.to, one.packet)) }
    }
  }

  packets
}

test "an offer counts even if it's lost" {
  history = played("{meshless}\nat 2s publish ann news\nat 2.01s disconnect bob")
  expect (history.offers, history.requests) == (1, 0)
}

test "whatever peers do, no offer or request goes to a negative score, and each is counted" (
  setup: Setup,
  plot: List<Twist>,
  seed: u8,
) {
  var network = started(setup_script(setup, plot), seed)
  var offers = 0, requests = 0
  loop {
    order = network.queue.next_order()
    if not network.advance() { break }
    for (from, to, packet) in network.sent_after(order) {
      if packet is not :offer(_) | :request(_) { continue }
      record = network.host(from).node.neighbors[to]
      expect record.reputation.score() >= 0 and record.connection is not none
      if packet is :offer(_) { offers += 1 } else { requests += 1 }
    }
  }

  expect (network.history.offers, network.history.requests) == (offers, requests)
  expect (offers > 0) == network.script.tuning.has_gossip()
}

// How far gossip reaches

type Member = Int where 0 <= it <= 7

// Honest nodes, in which n0 publishes. The longest round trip only just fits in the deadline, and
// a message is offered for only just longer than a heartbeat.
data Commons {
  links: List<(Member, Member, Few)>,
  outsiders: (Member, Member),
  restored: List<Member>,  // Just before the publishing, their links are cut and restored,
  cut: (Member, Member)?,  // and then this one is cut for good.
  own: Few,
  others: Few,
  heartbeat: Tenths,
  published_at: Tenths,
}

test "among honest nodes, gossip reaches just those who are linked through subscribers" (
  plan: Commons,
  seed: u8,
) {
  subscribers = [0, 1, 2, 3, 4, 5, 6, 7].filter(number => {
    number == 0 or (number != plan.outsiders.0 and number != plan.outsiders.1)
  })

  var cuts = List<Text>()
  for number in plan.restored { cuts.extend(["cut n{number} all", "restore all n{number}"]) }
  if plan.cut is some((a, b)) { cuts.push("cut n{a} n{b}") }

  heartbeat = 100ms * (plan.heartbeat + 1)
  text = """
    nodes n0..n7
    topic news {subscribers.map(number => "n{number}").join(",")}
    topic sport all
    {plan.links.map(link => "link n{link.0} n{link.1} {100ms * link.2}").join("\n")}
    set mesh-own {plan.own}
    set mesh-size {plan.own + plan.others}
    set mesh-max {plan.own + plan.others}
    set deadline 400ms
    set wait 1s
    set heartbeat {heartbeat}
    set gossip {heartbeat + 1us}
    {cuts.map(step => "at {100ms * plan.published_at} {step}").join("\n")}
    at {100ms * plan.published_at} publish n0 news
    at {100ms * plan.published_at} publish n7 sport
    run {3s + (heartbeat + 600ms) * 7}
    """

  var linked = Set.of([0])
  for _ in subscribers {
    for (a, b, _) in plan.links {
      if (a, b) == plan.cut or (b, a) == plan.cut { continue }
      if subscribers.has(a) and subscribers.has(b) and (linked.has(a) or linked.has(b)) {
        linked.extend([Int(a), Int(b)])
      }
    }
  }

  history = played(text, seed)
  expect dismissals(history).all(one => one.reason == :surplus)
  for peer, listener in history.publications[0].audience {
    expect (listener.delay is not none) == linked.has(Int(peer))
  }
}
