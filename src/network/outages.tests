// Tests what happens when a node disconnects or a link is cut, and when they're back.
import ./mischief { Setup, Twist, setup_script }

// The neighbors to which each of the shown nodes has a link that's up.
fn reachable(history: History) -> List<List<Int>> {
  history.snapshots.map(one => {
    one.neighbors.filter_map((peer, record) => record.connection.map(_ => Int(peer))).sorted()
  })
}

// Disconnecting and reconnecting

test "a disconnected node gets nothing until it's back in a mesh" {
  history = chain_with("at 1s disconnect c\nat 2s publish a news every 3s\nat 3s reconnect c")
  expect history.publications.map(delays) == [[10ms, none], [10ms, 30ms], [10ms, 30ms]]
  expect history.publications.map(one => one.audience[Peer(2)].role) == [:offline, :honest, :honest]
}

test "a message from an offline publisher counts, and reaches nobody" {
  history = chain_with("at 1s disconnect a\nat 2s publish a news")
  expect delays(history.publications[0]) == [none, none]
}

test "a link stays down until both of its ends are back" {
  history = chain_with("at 1s disconnect a,b\nat 2s reconnect a\nat 5s publish a news")
  expect delays(history.publications[0]) == [none, none]
}

test "a packet on its way is lost, however soon the link is back" {
  history = chain_with("at 2s publish a news\nat 2.005s disconnect b\nat 2.005s reconnect b")
  expect delays(history.publications[0]) == [none, none]
}

test "reconnecting a node that never left changes nothing" {
  scene = "at 2s publish a news every 1s\nat 8s show all"
  expect chain_with("{scene}\nat 2.005s reconnect all") == chain_with(scene)
}

test "a publisher's dropping out costs its partner only the messages from that time" {
  history = played("""
    {pair}
    at 2s publish ann news every 1s
    at 2010ms disconnect ann
    at 2900ms reconnect ann
    """)
  expect history.publications.size == 59
  for one in history.publications {
    expect delays(one) == if one.at < 4s { [none] } else { [20ms] }
  }
}

// Cutting and restoring

test "a cut takes down just the links between its two lists, whichever end dialed" {
  (lists, links) = each<(Str, List<List<Int>>)>(
    ("a b", [[], [2], [1]]),
    ("b a", [[], [2], [1]]),
    ("a all", [[], [2], [1]]),
    ("a,b a,b", [[], [2], [1]]),
    ("a c", [[1], [0, 2], [1]]),
    ("b b", [[1], [0, 2], [1]]),
    ("b a,c", [[], [], []]),
    ("all all", [[], [], []]),
  )
  expect reachable(chain_with("at 2s cut {lists}\nat 2s show all")) == links
}

test "both ends of a cut keep their roles and their other links" {
  history = chain_with("at 1s slow c 1ms\nat 2s cut b c\nat 3s publish a news")
  expect delays(history.publications[0]) == [10ms, none]
  expect history.publications[0].audience.map((_, one) => one.role) == [:honest, :slow]
}

test "reconnecting doesn't restore a cut link, whenever it was cut" {
  history = chain_with("""
    at 2s disconnect b
    at {each(1s, 3s)} cut a b
    at 4s reconnect all
    at 4s show all
    """)
  expect reachable(history) == [[], [2], [1]]
}

test "a restored link has the latency and the dialer that it had" {
  history = chain_with("""
    at 1s cut all all
    at 2s restore {each("all all", "b a,c", "a,c b")}
    at 4s publish a news
    at 5s show b
    """)
  expect delays(history.publications[0]) == [10ms, 30ms]
  expect history.snapshots[0].neighbors.map((_, one) => one.is_dialed()) == [false, true]
}

test "one restore undoes any number of cuts, and only on its own links" {
  history = chain_with("at 1s cut all all\nat 2s cut b all\nat 3s restore b a\nat 3s show all")
  expect reachable(history) == [[1], [0], []]
}

test "restoring a link that isn't cut changes nothing, and doesn't reconnect a node" {
  scene = "at 2s publish a news every 1s\nat 2s disconnect c\nat 8s show all"
  expect chain_with("{scene}\nat 2.005s restore all all") == chain_with(scene)
}

test "cutting a link that's cut already changes nothing" {
  scene = "at 2s publish a news every 1s\nat 2.005s cut a b\nat 4s restore a b\nat 2.3s show all"
  expect chain_with("{scene}\nat 2.2s cut b a") == chain_with(scene)
}

test "a packet that's held or on its way is lost with a cut, however soon the link is back" {
  // Without the cut, the copy would leave at 2.2s, and reach bob at 2.22s.
  at = each(2.1s, 2.2s, 2.21s, 2.22s)
  history = played("""
    {pair}
    nodes cat
    link ann cat 30ms
    topic sport all
    at 1.5s slow ann 100ms
    at 2.1s publish ann sport
    at {at} cut {each("ann bob", "bob ann")}
    at {at} restore ann bob
    at 5s publish ann sport
    """)
  expect history.publications.map(delays) == [[none, 130ms], [120ms, 130ms]]
  expect dismissals(history) == []
}

test "meshes that filled up during a split stay apart after it, and only gossip gets across" {
  (gossip, is_crossed) = each((0s, false), (2s, true))
  history = played("""
    nodes a,b,c,d
    topic news all
    link all all 10ms
    set mesh-size 1
    set mesh-own 0
    set gossip {gossip}
    at 0s cut a,b c,d
    at 2s restore all all
    at 30s publish a news
    """)
  expect delays(history.publications[0]).map(delay => delay is not none)
    == [true, is_crossed, is_crossed]
}

// Forgiving

test "a node that disconnects forgives the duties that aren't overdue, and nobody else does" {
  // The lazy bob's answer is due at 2.6s.
  (steps, score) = each(
    ("at 2.6s disconnect ann", 0),
    ("at 2.600001s disconnect ann", -2),
    ("at 2.2s disconnect bob", -2),
    ("at 2.2s disconnect ann,bob", 0),
    ("at 2.2s disconnect bob,ann", 0),
    ("at 2.2s disconnect bob\nat 2.6s disconnect ann", 0),
    ("at 2.2s disconnect bob\nat 2.600001s disconnect ann", -2),
  )
  history = played("{pair}\nat 2s lazy bob\nat 2.1s publish ann news\n{steps}\nat 3.1s show ann")
  expect history.snapshots[0].neighbors[Peer(1)].reputation.score().units == score * 100
}

test "a cut forgives just the duties on its link that aren't overdue, and only if that was up" {
  // The lazy bob's answer is due at 2.6s.
  (steps, is_dismissed) = each(
    ("at 2.6s cut ann bob", false),
    ("at 2.6s cut bob ann", false),
    ("at 2.600001s cut ann bob", true),
    ("at 2.2s cut cat all", true),
    ("at 2.2s disconnect bob\nat 2.3s cut ann bob", true),
  )
  history = played("""
    {pair}
    nodes cat
    link cat ann,bob 20ms
    at 2s lazy bob
    at 2.1s publish ann news
    {steps}
    """)
  expect dismissals(history)
    == if is_dismissed {
      [Dismissed { at: 3s, node: 0, peer: 1, reason: :missed_duties }]
    } else {
      []
    }
}

test "an honest peer isn't blamed for a copy or a receipt that a cut loses" {
  // The copy reaches bob at 2.12s, and the receipt is back at 2.14s.
  (at, delay) = each<(Duration, Duration?)>((2.1s, none), (2.12s, none), (2.14s, 20ms))
  cut = each("ann bob", "bob ann")
  history = played("{pair}\nat 2.1s publish ann news\nat {at} cut {cut}\nat 3.1s show ann")
  expect delays(history.publications[0]) == [delay]
  expect history.snapshots[0].neighbors[Peer(1)].reputation.score() == 0
  expect dismissals(history) == []
}

test "an honest peer isn't blamed for a request or an answer that a cut loses" {
  history = played("""
    {meshless}
    at 2s publish ann news
    at {each(2.03s, 2.05s, 2.07s)} cut ann bob
    at 3.6s show all
    """)
  expect history.requests == 1
  expect history.snapshots.all(one => one.neighbors.all((_, known) => known.reputation.missed == 0))
}

// Former partners

test "whichever end leaves, a bad partner is dismissed once, just as if it had stayed" {
  (behavior, publisher) = each(("faulty", "bob"), ("lazy", "ann"))
  scene = "{pair}\nat 2s {behavior} bob\nat 2s publish {publisher} news"
  leaver = each("ann", "bob", "ann,bob")
  comeback = each("", "at 2.7s reconnect all", "at 3.1s reconnect all")
  stayed = played("{scene}\nrun 9s").journal.filter(entry => entry.decision is :dismissed(_))
  left = played("{scene}\nat 2.6s disconnect {leaver}\n{comeback}\nrun 9s").journal
  expect stayed.size == 1
  expect left.filter(entry => entry.decision is :dismissed(_)) == stayed
}

// The times are in tenths of a second, so that they often tie.
data Getaway {
  is_faulty: Bool,
  deed: Tenths,
  lingering: Tenths,
  absence: Tenths,
  flaps_again: Bool,
  heartbeat: Tenths,
  deadline: Tenths,
}

test "whenever a partner leaves and comes back, it gets the dismissal that it had earned" (
  plan: Getaway,
) {
  deed_at = 4s + 100ms * plan.deed
  leaves_at = deed_at + 100ms * (plan.lingering + 1)
  back_at = leaves_at + 100ms * plan.absence
  scene = """
    {pair}
    set heartbeat {100ms * (plan.heartbeat + 1)}
    set deadline {100ms * (plan.deadline + 1)}
    set gossip {each(0s, 3s)}
    at 4s {if plan.is_faulty { "faulty" } else { "lazy" }} bob
    at {deed_at} publish {if plan.is_faulty { "bob" } else { "ann" }} news
    run 20s
    """
  var getaway = "at {leaves_at} disconnect bob\nat {back_at} reconnect bob"
  if plan.flaps_again { getaway.add("\nat {back_at + 100ms} disconnect bob") }

  stayed = played(scene).journal.filter(entry => entry.decision is :dismissed(_))
  left = played("{scene}\n{getaway}").journal.filter(entry => entry.decision is :dismissed(_))
  expect stayed.size == 1 and left == stayed
}

test "a former partner is told of its dismissal only if the link is up at that heartbeat" {
  // A step comes before ann's heartbeat at 3s.
  (back_at, wait) = each<(Duration, Duration?)>((3s, 13.02s), (3s + 1us, none), (3.3s, none))
  history = played("""
    {pair}
    at 2s faulty bob
    at 2.1s publish bob news
    at 2.2s disconnect {each("ann", "bob")}
    at {back_at} reconnect all
    at 3.4s show bob
    """)
  expect dismissals(history) == [Dismissed { at: 3s, node: 0, peer: 1, reason: :invalid_messages }]
  expect history.snapshots[0].neighbors[Peer(0)].waits_until.get(Topic(0)) == wait
}

test "a former partner that's refused before the heartbeat is still dismissed" {
  history = played("""
    {pair}
    at 2s faulty bob
    at 2.1s publish bob news
    at 2.2s disconnect bob
    at 2.3s reconnect bob
    run 9s
    """)
  expect history.journal.any(entry => entry.at == 2.52s and entry.decision is :refused(_, _, _))
  expect dismissals(history) == [Dismissed { at: 3s, node: 0, peer: 1, reason: :invalid_messages }]
}

test "a former partner is dismissed across a cut, and isn't told" {
  history = played("""
    {pair}
    at 2s faulty bob
    at 2.1s publish bob news
    at 2.2s cut {each("ann bob", "bob ann")}
    at 3.4s show bob
    """)
  expect dismissals(history) == [Dismissed { at: 3s, node: 0, peer: 1, reason: :invalid_messages }]
  expect history.snapshots[0].neighbors[Peer(0)].waits_until.is_empty()
}

test "a former partner is told of its dismissal if the link is restored by that heartbeat" {
  (back_at, wait) = each<(Duration, Duration?)>((3s, 13.02s), (3s + 1us, none))
  history = played("""
    {pair}
    at 2s faulty bob
    at 2.1s publish bob news
    at 2.2s cut ann bob
    at {back_at} restore ann bob
    at 3.4s show bob
    """)
  expect dismissals(history) == [Dismissed { at: 3s, node: 0, peer: 1, reason: :invalid_messages }]
  expect history.snapshots[0].neighbors[Peer(0)].waits_until.get(Topic(0)) == wait
}

// Penalties and waits outlast an outage

fn flapping(name: Str) -> Text {
  List
    .filled_by(140, n => "at {n + 4}.2s disconnect {name}\nat {n + 4}.7s reconnect {name}")
    .join("\n")
}

test "a dismissed node gains nothing by reconnecting" {
  scene = """
    {chain}
    set fade 50%
    at 1s lazy b
    at 2s publish a news
    at 3s honest b
    at 4.5s show a
    """
  stayed = played(scene)
  left = played("{scene}\nat 3.5s disconnect b\nat 4.4s reconnect b")
  expect left.snapshots == stayed.snapshots

  record = left.snapshots[0].neighbors[Peer(1)]
  expect record.reputation.score() == -1 and record.waits_until[Topic(0)] == 13s

  invited_again = left.journal.filter(entry => {
    entry.node == Peer(0) and entry.at > 0s and entry.decision is :invited(_)
  })

  expect invited_again.map(entry => entry.at) == [13s]
}

test "a penalty fades at the same pace through a long absence, or through many reconnections" {
  absence = each(
    "",
    "at 2.5s disconnect b",  // It's gone before it's dismissed.
    "at 3.5s disconnect b",
    "at 3.5s disconnect a",
    "at 3.5s disconnect b\nat 149.5s reconnect b",
    "at 2.5s cut a b",
    "at 3.5s cut a b\nat 149.5s restore a b",
    flapping("a"),
    flapping("b"),
  )

  // At a's heartbeats from 3s to 150s, the penalty fades 148 times.
  history = played("""
    {chain}
    set fade 1%
    set invalid-penalty 1000
    at 1s faulty b
    at 2s publish b news
    {absence}
    at 150.5s show a
    run 151s
    """)

  var hundredths = 100_000
  for _ in 0..148 { hundredths = hundredths * 99 / 100 }
  expect history.snapshots[0].neighbors[Peer(1)].reputation.invalid.units == hundredths
}

// Which links are up

// A plain model of which links are up, written from README.md. It has each pair both ways round.
data Outages {
  offline: Set<Peer> = Set(),
  cut: Set<(Peer, Peer)> = Set(),
  last_cut: Map<(Peer, Peer), Int> = Map(),  // its place in the order in which packets are sent
}

fn Outages.follow(edit self, step: Step, order: Int) {
  for peer in step.nodes {
    match step.action {
      :disconnect => _ = @offline.add(peer)
      :reconnect => _ = @offline.swap_remove(peer)
      :cut(others) => for other in others {
        for ends in [(peer, other), (other, peer)] {
          _ = @cut.add(ends)
          @last_cut[ends] = order
        }
      }
      :restore(others) => for other in others {
        for ends in [(peer, other), (other, peer)] { _ = @cut.swap_remove(ends) }
      }
      else => {}
    }
  }
}

fn Outages.is_up(self, a: Peer, b: Peer) -> Bool {
  not @cut.has((a, b)) and not @offline.has(a) and not @offline.has(b)
}

test "whatever peers do, both ends know whether a link is up, and no packet outlives a cut" (
  setup: Setup,
  plot: List<Twist>,
  seed: u8,
) {
  var network = started(setup_script(setup, plot), seed)
  var outages = Outages {}
  while network.queue.pending.peek() is some(next) {
    match next.event {
      :step(index) => {
        order = network.queue.next_order()
        outages.follow(network.script.steps[index], order)
        _ = network.advance()
        for number, host in network.hosts {
          for peer, record in host.node.neighbors {
            is_up = outages.is_up(Peer(number), peer)
            expect (record.connection is not none) == is_up
            expect is_up or record.partner_since.is_empty()
          }
        }
      }
      :arrival(from, to, _, _)
          if outages.cut.has((from, to))
            or next.order < (outages.last_cut.get((from, to)) else 0) => {
        before = (network.host(to).node.neighbors, network.history, network.queue.last_order)
        _ = network.advance()
        expect (network.host(to).node.neighbors, network.history, network.queue.last_order)
          == before
      }
      else => _ = network.advance()
    }
  }
}
