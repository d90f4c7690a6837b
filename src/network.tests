// Tests the order of events, seeds and partnerships. Each part in network/ has its tests beside it,
// and they share the scripts and helpers that come first here.
import ./network/mischief { Setup, Twist, mischief_script, setup_script }
import ./script

// The heartbeats of ann come on the second, and those of bob half a second later.
const pair = """
  nodes ann,bob
  topic news all
  link ann bob 20ms
  """

// With no meshes, every message has to be fetched. One that ann publishes by 2s is offered then,
// and bob asks for it at 2.02s.
const meshless = """
  {pair}
  set mesh-size 0
  set mesh-max 0
  set mesh-own 0
  set gossip 1.5s
  """

const chain = """
  nodes a,b,c
  topic news all
  link a b 10ms
  link b c 20ms
  """

const crowd = """
  nodes n1..n30
  topic news all
  link all all 10ms..80ms pick 5
  at 3s publish n1,n2 news every 1s
  run 15s
  """

type Tenths = Int where 0 <= it <= 30

fn played(text: Str, seed: Int = 1) -> History {
  run(script.parse(text), seed, _ => {})
}

// The heartbeats of a, b and c come 0s, 0.3s and 0.6s into each 0.9s.
fn chain_with(lines: Str) -> History { played("{chain}\nset heartbeat 900ms\n{lines}\nrun 9s") }

// Returns the network before its first event, for a test that goes through the events itself.
fn started(text: Str, seed: Int = 1) -> Network {
  Network(script.parse(text), seed, _ => {})
}

// Returns the network after its last event, for a test that needs more than the history.
fn finished(text: Str, seed: Int = 1) -> Network {
  var network = started(text, seed)
  while network.advance() {}
  network
}

fn delays(publication: Publication) -> List<Duration?> {
  publication.audience.map((_, listener) => listener.delay)
}

// When a node dismissed a peer, and why. Both go by their numbers.
data Dismissed { at: Duration, node: Int, peer: Int, reason: node.Reason }

fn dismissals(history: History) -> List<Dismissed> {
  history.journal.filter_map(entry => {
    :dismissed(one) = entry.decision else return none
    Dismissed { at: entry.at, node: Int(entry.node), peer: Int(one.peer), reason: one.reason }
  })
}

// Whether the count is that share of 2,000. It allows for four standard deviations of chance, which
// is nothing at 0% or 100%.
fn is_about(count: Int, percent: Int) -> Bool {
  (count - 20 * percent).pow(2) * 5 <= 16 * percent * (100 - percent)
}

// The order of events

test "publishing repeats up to its own end or the run's, whichever is first" {
  history = played("""
    {chain}
    at 7s publish a news every 1s until 1h
    at 2s publish b,c news every 2s until 4s
    run 8.5s
    """)
  expect history.publications.map(one => one.at) == [2s, 2s, 4s, 4s, 7s, 8s]
}

test "first heartbeats are spread out in the order of the nodes, and none comes after the end" {
  pairs = "nodes a,b,c,d,e,f\ntopic t all\nlink a b 1h\nlink c d 1h\nlink e f 1h\nset heartbeat 6s"
  expect played("{pairs}\nrun 4s").journal.map(entry => (entry.at, Int(entry.node)))
    == [(0s, 0), (1s, 1), (2s, 2), (3s, 3), (4s, 4)]
}

test "first heartbeats are spread over the whole period, however many nodes share it" {
  (count, micros) = each((3, 1_000_000), (600, 1000), (1001, 1000), (7, 1 << 60))
  text = "nodes n1..n{count}\nset heartbeat {micros}us\nrun {micros}us"
  firsts = started(text).queue.pending.unordered().map(one => one.at.micros()).sorted()
  expect firsts.size == count
  for number, at in firsts {
    expect i128(at) * count <= i128(micros) * number < (i128(at) + 1) * count
  }
}

test "steps at one time run in the order of their lines, even if one of them is a repeat" {
  publishing = "at 2s publish a news every 1s until 3s"
  expect delays(played("{chain}\n{publishing}\nat 3s faulty a").publications[1]) == [10ms, 30ms]
  expect delays(played("{chain}\nat 3s faulty a\n{publishing}").publications[1]) == [none, none]
}

test "a step comes before a packet or a heartbeat at the same time" {
  history = played("""
    {chain}
    at 1s publish b news
    at 1.01s show a
    at 2s show a
    at 2.001s show a
    """)
  expect history.snapshots.map(one => one.neighbors[Peer(1)].reputation.credit) == [0, 1, 0.95]
}

// Seeds

test "a seed repeats its run, and another seed gives another" {
  expect played(crowd, 7) == played(crowd, 7)
  expect played(crowd, 7) != played(crowd, 8)
}

test "the seed decides ties, even when the links are fixed" {
  star = "nodes n0..n20\ntopic news all\nlink n0 all 10ms\nrun 1ms"
  expect played(star, 7).journal != played(star, 8).journal
}

// Waits

test "after a dismissal or a refusal, both nodes wait" {
  dismissed = played("{chain}\nat 1s faulty b\nat 1.5s publish b news\nat 2.1s show a,b")
  expect dismissed.snapshots[0].neighbors[Peer(1)].waits_until[Topic(0)] == 12s
  expect dismissed.snapshots[1].neighbors[Peer(0)].waits_until[Topic(0)] == 12.01s

  // When c invites b, b's mesh is full with a.
  refused = played("""
    nodes a,c,b
    topic news all
    link a,c b 10ms
    set mesh-size 1
    set mesh-max 1
    set mesh-own 0
    set heartbeat 900ms
    at 1s show b,c
    """)
  expect refused.journal.has(Entry {
    at: 310ms,
    node: Peer(2),
    decision: :refused(Peer(1), Topic(0), :mesh_full),
  })

  expect refused.snapshots[0].neighbors[Peer(1)].waits_until[Topic(0)] == 10.31s
  expect refused.snapshots[1].neighbors[Peer(2)].waits_until[Topic(0)] == 10.32s
}

test "whatever peers do, no invitation goes to a negative score or comes during a wait" (
  plot: List<Twist>,
  seed: u8,
) {
  var parted_at = Map<(Peer, Peer, Topic), Duration>()
  for entry in played(mischief_script(plot), seed).journal {
    match entry.decision {
      :dismissed(one) => parted_at[(entry.node, one.peer, one.topic)] = entry.at
      :refused(peer, topic, _) => parted_at[(entry.node, peer, topic)] = entry.at
      :invited(one) => {
        expect one.score >= 0
        if parted_at.get((entry.node, one.peer, one.topic)) is some(at) {
          expect entry.at >= at + 2s
        }
      }
    }
  }
}

// Partnerships are mutual

fn expect_mutual_meshes(text: Str, seed: Int) {
  network = finished(text, seed)
  for number, host in network.hosts {
    for peer, record in host.node.neighbors {
      mirror = network.host(peer).node.neighbors[Peer(number)]
      expect Set.of(record.partner_since.keys()) == Set.of(mirror.partner_since.keys())
    }
  }
}

test "once the packets have landed, two nodes agree on whether they're partners" (
  plot: List<Twist>,
  seed: u8,
  has_short_wait: Bool,
) {
  wait = if has_short_wait { 1ms } else { 2s }
  expect_mutual_meshes("{mischief_script(plot)}\nset wait {wait}", seed)
}

test "under any settings, partnerships end up mutual" (setup: Setup, plot: List<Twist>, seed: u8) {
  expect_mutual_meshes(setup_script(setup, plot), seed)
}

test "a rejection that's delayed past the wait doesn't leave a one-sided partnership" {
  plot = [
    Twist { second: 1, culprit: 2, mischief: :slow },
    Twist { second: 2, culprit: 2, mischief: :half_lazy },
    Twist { second: 1, culprit: 2, mischief: :flap },
    Twist { second: 1, culprit: 1, mischief: :half_lazy },
    Twist { second: 0, culprit: 3, mischief: :lazy },
    Twist { second: 1, culprit: 4, mischief: :very_slow },
    Twist { second: 1, culprit: 0, mischief: :very_slow },
    Twist { second: 2, culprit: 2, mischief: :flap },
    Twist { second: 1, culprit: 0, mischief: :flap },
  ]
  expect_mutual_meshes(mischief_script(plot), 0)
}
