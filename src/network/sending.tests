// Tests when a slow node's packets leave, and the order that packets arrive in.
import ./mischief { Few, Setup, Twist, setup_script }

// Being slow

test "a slow node is dismissed only if its answer misses the deadline" {
  expect dismissals(chain_with("at 1s slow b 480ms\nat 2s publish a news")) == []

  history = chain_with("at 1s slow b 481ms\nat 2s publish a news")
  expect delays(history.publications[0]) == [10ms, 511ms]
  expect dismissals(history) == [Dismissed { at: 2.7s, node: 0, peer: 1, reason: :missed_duties }]
}

test "a slow node's invitations and rejections are late too" {
  history = played("""
    {chain}
    set heartbeat 30s
    at 0s slow a 500ms
    at 0.51s show b
    at 0.511s show b
    at 1s faulty b
    at 1s publish b news
    at 30.51s show b
    at 30.511s show b
    """)
  expect history.snapshots.map(one => one.neighbors[Peer(0)].is_partner(Topic(0)))
    == [false, true, true, false]
}

test "a slow node's delay doesn't add up, and it's still slow after reconnecting" {
  history = chain_with("""
    at 1s slow a 100ms
    at 2s disconnect a
    at 2s reconnect a
    at 5s publish a news every 10ms until 5.02s
    """)
  expect history.publications.map(delays) == [[110ms, 130ms], [110ms, 130ms], [110ms, 130ms]]
}

// Recovering

test "what a slow node is holding isn't passed by what it sends after it recovers" {
  steps = "at 1s slow a 2s\nat 2s publish a news\nat 3s honest a\nat 3s publish a news"
  network = finished("{chain}\nset heartbeat 900ms\n{steps}\nrun 9s")
  expect network.history.publications.map(delays) == [[1.01s, 1.03s], [10ms, 30ms]]
  expect network.host(Peer(1)).node.seen.keys() == [MessageId(0), MessageId(1)]
  expect dismissals(network.history) == []
}

test "an answer that came while the copy was held still counts when the copy leaves sooner" {
  // The message reaches a from c at 2.01s, and b's own copy comes at 2.02s. No receipt follows.
  history = played("""
    nodes a,b,c
    topic news all
    link all all 10ms
    at 1.5s slow a 1h
    at 2s publish c news
    at 2.1s honest a
    at 2.2s show a
    at 2.2s publish a news
    run 3s
    """)
  expect history.snapshots[0].neighbors[Peer(1)].duties.is_empty()
  expect delays(history.publications[1]) == [10ms, 10ms]
}

test "a slow node's invitation leaves when it recovers" {
  history = played("""
    {pair}
    set heartbeat 30s
    at 0s slow ann 1h
    at 1s {each("honest", "lazy", "faulty")} ann
    at 1.02s show bob
    at 1.021s show bob
    """)
  expect history.snapshots.map(one => one.neighbors[Peer(0)].is_partner(Topic(0))) == [false, true]
}

type Turn = publish | honest | lazy | faulty | slow(Tenths)

test "a copy leaves as soon as any behavior since its sending allows, and its duty counts from then" (
  turns: List<(Few, Turn)>,
) {
  // Ann has no heartbeat after the first, so the duties of the lazy bob all stay open.
  var text = "{pair}\nset heartbeat 2000h\nrun 999h\nat 0s lazy bob"
  var now = 1s, delay = 0s, is_faulty = false, departures = List<Duration?>()
  for (pause, turn) in turns {
    now += 300ms * pause
    if turn == :publish {
      text.add("\nat {now} publish ann news")
      departures.push(if is_faulty { none } else { now + delay })
      continue
    }

    delay = if turn is :slow(tenths) { 100ms * tenths } else { 0s }
    is_faulty = turn == :faulty
    text.add("\nat {now} {if turn is :slow(_) { "slow ann {delay}" } else { "{turn} ann" }}")
    departures = departures.map(planned => min(try planned, now + delay))
  }

  history = played("{text}\nat 999h show ann")
  duties = history.snapshots[0].neighbors[Peer(1)].duties
  for id, publication in history.publications {
    expect delays(publication) == [departures[id].map(at => at + 20ms - publication.at)]
    expect duties.get(MessageId(id)) == departures[id].map(at => at + 500ms)
  }
}

// Held packets whose link goes down

test "what a slow node was holding is lost when it disconnects, and no longer delays it" {
  history = chain_with("""
    at 1s slow a 1h
    at 2s publish a news
    at 3s honest a
    at 3s disconnect a
    at 3s reconnect a
    at 5s publish a news
    """)
  expect history.publications.map(delays) == [[none, none], [10ms, 30ms]]
}

test "a partner isn't blamed for a copy that was still being held when the link went down" {
  // The copy is due to leave at 4s, and a step comes before a packet at the same time.
  (leaver, at) = (each("a", "b"), each(2s, 3s, 4s))
  history = chain_with("""
    at 1s slow a 2s
    at 2s publish a news
    at {at} disconnect {leaver}
    at {at} honest a
    at {at} reconnect {leaver}
    at 9s show a
    """)
  expect delays(history.publications[0]) == [none, none]
  expect dismissals(history) == []
  expect history.snapshots[0].neighbors[Peer(1)].reputation.score() == 0
}

test "a lazy partner can't escape a duty by reconnecting once the copy has left" {
  history = played("""
    nodes a,b
    topic news all
    link a b 0ms
    at 1s slow a 2s
    at 1s lazy b
    at 2s publish a news
    at 4.000001s disconnect b
    at 4.000001s reconnect b
    at 5.1s show a
    """)
  expect delays(history.publications[0]) == [2s]
  expect history.snapshots[0].neighbors[Peer(1)].reputation.score() == -2
}

test "recovering doesn't bring back a packet that was dropped with its link, or the duty for it" {
  leaver = each("ann", "bob")
  history = played("""
    {pair}
    at 2s slow ann 1h
    at 2s publish ann news
    at 2.1s disconnect {leaver}
    at 2.1s reconnect {leaver}
    at 3.5s honest ann
    at 4s publish ann news
    run 9s
    """)
  expect history.publications.map(delays) == [[none], [20ms]]
  expect dismissals(history) == []
}

test "recovering doesn't bring back a packet that was held for a cut link" {
  history = played("""
    {pair}
    at 2s slow ann 1h
    at 2s publish ann news
    at 2.1s cut ann bob
    at 2.1s restore ann bob
    at 3.5s honest ann
    at 4s publish ann news
    """)
  expect history.publications.map(delays) == [[none], [20ms]]
  expect dismissals(history) == []
}

// The order on a link

test "whatever peers do, packets on a link arrive in the order that they were sent" (
  setup: Setup,
  plot: List<Twist>,
  seed: u8,
) {
  var network = started(setup_script(setup, plot), seed)
  var latest = Map<(Peer, Peer), Int>(), now = 0s
  while network.queue.pending.peek() is some(next) {
    expect next.at >= now
    now = next.at
    if next.event is :arrival(from, to, session, _) and session == network.session(from, to) {
      // A packet is given its order as it's sent.
      expect next.order > (latest.get((from, to)) else -1)
      latest[(from, to)] = next.order
      expect network.host(from).is_online and network.host(to).is_online
    }

    _ = network.advance()
  }
}
