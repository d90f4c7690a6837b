import tasks
import ./report
import ./script

fn played(text: Str, seed: Int = 1) -> History {
  run(script.parse(text), seed, _ => {})
}

// Returns the network before its first event, for a test that goes through the events itself.
fn started(text: Str, seed: Int = 1) -> Network {
  Network(script.parse(text), seed, _ => {})
}

// Returns the network after its last event, for a test that needs more than the history.
fn finished(text: Str, seed: Int = 1) -> Network {
  var network = started(text, seed)
  while network.advance() {}
  network
}

fn delays(publication: Publication) -> List<Duration?> {
  publication.audience.map((_, listener) => listener.delay)
}

const chain = """
  nodes a,b,c
  topic news all
  link a b 10ms
  link b c 20ms
  """

test "a message travels from partner to partner, even after the run ends" {
  history = played("{chain}\nat 5s publish a news\nrun 5s")
  expect delays(history.publications[0]) == [10ms, 30ms]
}

test "a message doesn't pass through a node that isn't subscribed" {
  history = played("{chain}\ntopic ends a,c\nat 5s publish a ends")
  expect delays(history.publications[0]) == [none]
}

test "publishing repeats up to its own end or the run's, whichever is first" {
  history = played("""
    {chain}
    at 7s publish a news every 1s until 1h
    at 2s publish b,c news every 2s until 4s
    run 8.5s
    """)
  expect history.publications.map(one => one.at) == [2s, 2s, 4s, 4s, 7s, 8s]
}

test "first heartbeats are spread out in the order of the nodes, and none comes after the end" {
  pairs = "nodes a,b,c,d,e,f\ntopic t all\nlink a b 1h\nlink c d 1h\nlink e f 1h\nset heartbeat 6s"
  expect played("{pairs}\nrun 4s").journal.map(entry => (entry.at, Int(entry.node)))
    == [(0s, 0), (1s, 1), (2s, 2), (3s, 3), (4s, 4)]
}

test "first heartbeats are spread over the whole period, however many nodes share it" {
  (count, micros) = each((3, 1_000_000), (600, 1000), (1001, 1000), (7, 1 << 60))
  text = "nodes n1..n{count}\nset heartbeat {micros}us\nrun {micros}us"
  firsts = started(text).queue.pending.unordered().map(one => one.at.micros()).sorted()
  expect firsts.size == count
  for number, at in firsts {
    expect i128(at) * count <= i128(micros) * number < (i128(at) + 1) * count
  }
}

test "steps at one time run in the order of their lines, even if one of them is a repeat" {
  publishing = "at 2s publish a news every 1s until 3s"
  expect delays(played("{chain}\n{publishing}\nat 3s faulty a").publications[1]) == [10ms, 30ms]
  expect delays(played("{chain}\nat 3s faulty a\n{publishing}").publications[1]) == [none, none]
}

test "a step comes before a packet or a heartbeat at the same time" {
  history = played("""
    {chain}
    at 1s publish b news
    at 1.01s show a
    at 2s show a
    at 2.001s show a
    """)
  expect history.snapshots.map(one => one.neighbors[Peer(1)].reputation.credit) == [0, 1, 0.95]
}

test "after a dismissal or a refusal, both nodes wait" {
  dismissed = played("{chain}\nat 1s faulty b\nat 1.5s publish b news\nat 2.1s show a,b")
  expect dismissed.snapshots[0].neighbors[Peer(1)].waits_until[Topic(0)] == 12s
  expect dismissed.snapshots[1].neighbors[Peer(0)].waits_until[Topic(0)] == 12.01s

  // When c invites b, b's mesh is full with a.
  refused = played("""
    nodes a,c,b
    topic news all
    link a,c b 10ms
    set mesh-size 1
    set mesh-max 1
    set mesh-own 0
    set heartbeat 900ms
    at 1s show b,c
    """)
  expect refused.journal.has(Entry {
    at: 310ms,
    node: Peer(2),
    decision: :refused(Peer(1), Topic(0), :mesh_full),
  })

  expect refused.snapshots[0].neighbors[Peer(1)].waits_until[Topic(0)] == 10.31s
  expect refused.snapshots[1].neighbors[Peer(2)].waits_until[Topic(0)] == 10.32s
}

const crowd = """
  nodes n1..n30
  topic news all
  link all all 10ms..80ms pick 5
  at 3s publish n1,n2 news every 1s
  run 15s
  """

test "an honest crowd gets every message, and nobody is blamed" {
  history = played(crowd, each(1..6))
  expect history.publications.size == 26
  expect history.publications.all(one => delays(one).all(delay => delay is not none))
  for entry in history.journal {
    if entry.decision is :dismissed(dismissal) { expect dismissal.reason == :surplus }
  }
}

test "a seed repeats its run, and another seed gives another" {
  expect played(crowd, 7) == played(crowd, 7)
  expect played(crowd, 7) != played(crowd, 8)
}

test "the seed decides ties, even when the links are fixed" {
  star = "nodes n0..n20\ntopic news all\nlink n0 all 10ms\nrun 1ms"
  expect played(star, 7).journal != played(star, 8).journal
}

// When a node dismissed a peer, and why. Both go by their numbers.
data Dismissed { at: Duration, node: Int, peer: Int, reason: node.Reason }

fn dismissals(history: History) -> List<Dismissed> {
  history.journal.filter_map(entry => {
    :dismissed(one) = entry.decision else return none
    Dismissed { at: entry.at, node: Int(entry.node), peer: Int(one.peer), reason: one.reason }
  })
}

// The heartbeats of a, b and c come 0s, 0.3s and 0.6s into each 0.9s.
fn chain_with(lines: Str) -> History { played("{chain}\nset heartbeat 900ms\n{lines}\nrun 9s") }

test "a lazy node takes a message, passes nothing on, and is dismissed" {
  history = chain_with("at 1s lazy b\nat 2s publish a news")
  expect delays(history.publications[0]) == [10ms, none]
  expect history.publications[0].audience[Peer(1)].role == :lazy
  expect dismissals(history) == [Dismissed { at: 2.7s, node: 0, peer: 1, reason: :missed_duties }]
}

test "a lazy node still sends its own messages" {
  expect delays(chain_with("at 1s lazy b\nat 2s publish b news").publications[0]) == [10ms, 20ms]
}

test "a slow node is dismissed only if its answer misses the deadline" {
  expect dismissals(chain_with("at 1s slow b 480ms\nat 2s publish a news")) == []

  history = chain_with("at 1s slow b 481ms\nat 2s publish a news")
  expect delays(history.publications[0]) == [10ms, 511ms]
  expect dismissals(history) == [Dismissed { at: 2.7s, node: 0, peer: 1, reason: :missed_duties }]
}

test "a copy does a duty up to the deadline, and not after it" {
  // The message reaches b by way of c, so b answers with its own copy, 320ms after a's left.
  (deadline, owed) = each((320ms, 0), (320ms - 1us, 1))
  history = played("""
    nodes a,b,c
    topic news all
    link c a,b 10ms
    link a b 300ms
    set deadline {deadline}
    at 2.1s publish a news
    at 2.9s show a
    """)
  expect history.snapshots[0].neighbors[Peer(1)].duties.size == owed
}

test "a late duplicate gets a receipt, unless the node is lazy" {
  // The slow link brings c the message after b has had it, and has become c's partner again.
  (behavior, owed) = each(("honest", 0), ("lazy", 1))
  history = played("""
    {chain}
    link a c 2s
    set deadline 5s
    at 3s {behavior} b
    at 3s publish a news
    at 3.015s disconnect b
    at 3.015s reconnect b
    at 5.1s show c
    """)
  expect history.snapshots[0].neighbors[Peer(1)].duties.size == owed
}

test "a slow node's invitations and rejections are late too" {
  history = played("""
    {chain}
    set heartbeat 30s
    at 0s slow a 500ms
    at 0.51s show b
    at 0.511s show b
    at 1s faulty b
    at 1s publish b news
    at 30.51s show b
    at 30.511s show b
    """)
  expect history.snapshots.map(one => one.neighbors[Peer(0)].is_partner(Topic(0)))
    == [false, true, true, false]
}

test "what a slow node is holding isn't passed by what it sends after it recovers" {
  steps = "at 1s slow a 2s\nat 2s publish a news\nat 3s honest a\nat 3s publish a news"
  network = finished("{chain}\nset heartbeat 900ms\n{steps}\nrun 9s")
  expect network.history.publications.map(delays) == [[1.01s, 1.03s], [10ms, 30ms]]
  expect network.host(Peer(1)).node.seen.keys() == [MessageId(0), MessageId(1)]
  expect dismissals(network.history) == []
}

test "what a slow node was holding is lost when it disconnects, and no longer delays it" {
  history = chain_with("""
    at 1s slow a 1h
    at 2s publish a news
    at 3s honest a
    at 3s disconnect a
    at 3s reconnect a
    at 5s publish a news
    """)
  expect history.publications.map(delays) == [[none, none], [10ms, 30ms]]
}

test "a partner isn't blamed for a copy that was still being held when the link went down" {
  // The copy is due to leave at 4s, and a step comes before a packet at the same time.
  (leaver, at) = (each("a", "b"), each(2s, 3s, 4s))
  history = chain_with("""
    at 1s slow a 2s
    at 2s publish a news
    at {at} disconnect {leaver}
    at {at} honest a
    at {at} reconnect {leaver}
    at 9s show a
    """)
  expect delays(history.publications[0]) == [none, none]
  expect dismissals(history) == []
  expect history.snapshots[0].neighbors[Peer(1)].reputation.score() == 0
}

test "a lazy partner can't escape a duty by reconnecting once the copy has left" {
  history = played("""
    nodes a,b
    topic news all
    link a b 0ms
    at 1s slow a 2s
    at 1s lazy b
    at 2s publish a news
    at 4.000001s disconnect b
    at 4.000001s reconnect b
    at 5.1s show a
    """)
  expect delays(history.publications[0]) == [2s]
  expect history.snapshots[0].neighbors[Peer(1)].reputation.score() == -2
}

// The heartbeats of ann come on the second, and those of bob half a second later.
const pair = """
  nodes ann,bob
  topic news all
  link ann bob 20ms
  """

test "a publisher's dropping out costs its partner only the messages from that time" {
  history = played("""
    {pair}
    at 2s publish ann news every 1s
    at 2010ms disconnect ann
    at 2900ms reconnect ann
    """)
  expect history.publications.size == 59
  for one in history.publications {
    expect delays(one) == if one.at < 4s { [none] } else { [20ms] }
  }
}

test "a node that disconnects forgives the duties that aren't overdue, and nobody else does" {
  // The lazy bob's answer is due at 2.6s.
  (steps, score) = each(
    ("at 2.6s disconnect ann", 0),
    ("at 2.600001s disconnect ann", -2),
    ("at 2.2s disconnect bob", -2),
    ("at 2.2s disconnect ann,bob", 0),
    ("at 2.2s disconnect bob,ann", 0),
    ("at 2.2s disconnect bob\nat 2.6s disconnect ann", 0),
    ("at 2.2s disconnect bob\nat 2.600001s disconnect ann", -2),
  )
  history = played("{pair}\nat 2s lazy bob\nat 2.1s publish ann news\n{steps}\nat 3.1s show ann")
  expect history.snapshots[0].neighbors[Peer(1)].reputation.score().units == score * 100
}

test "an answer that came while the copy was held still counts when the copy leaves sooner" {
  // The message reaches a from c at 2.01s, and b's own copy comes at 2.02s. No receipt follows.
  history = played("""
    nodes a,b,c
    topic news all
    link all all 10ms
    at 1.5s slow a 1h
    at 2s publish c news
    at 2.1s honest a
    at 2.2s show a
    at 2.2s publish a news
    run 3s
    """)
  expect history.snapshots[0].neighbors[Peer(1)].duties.is_empty()
  expect delays(history.publications[1]) == [10ms, 10ms]
}

test "a slow node's invitation leaves when it recovers" {
  history = played("""
    {pair}
    set heartbeat 30s
    at 0s slow ann 1h
    at 1s {each("honest", "lazy", "faulty")} ann
    at 1.02s show bob
    at 1.021s show bob
    """)
  expect history.snapshots.map(one => one.neighbors[Peer(0)].is_partner(Topic(0))) == [false, true]
}

test "recovering doesn't bring back a packet that was dropped with its link, or the duty for it" {
  leaver = each("ann", "bob")
  history = played("""
    {pair}
    at 2s slow ann 1h
    at 2s publish ann news
    at 2.1s disconnect {leaver}
    at 2.1s reconnect {leaver}
    at 3.5s honest ann
    at 4s publish ann news
    run 9s
    """)
  expect history.publications.map(delays) == [[none], [20ms]]
  expect dismissals(history) == []
}

test "a slow node's delay doesn't add up, and it's still slow after reconnecting" {
  history = chain_with("""
    at 1s slow a 100ms
    at 2s disconnect a
    at 2s reconnect a
    at 5s publish a news every 10ms until 5.02s
    """)
  expect history.publications.map(delays) == [[110ms, 130ms], [110ms, 130ms], [110ms, 130ms]]
}

test "a faulty node's rubbish isn't delivered, and gets it dismissed" {
  history = chain_with("at 1s faulty b\nat 2s publish a news")
  expect delays(history.publications[0]) == [10ms, none]
  expect dismissals(history)
    == [Dismissed { at: 2.4s, node: 2, peer: 1, reason: :invalid_messages }]
}

test "a share of 0% does no harm" {
  history = played("{crowd}\nat 0s {each("lazy", "faulty")} n3..n30 0%")
  expect history.journal == played(crowd).journal
}

// Passes 2,000 messages from a through b to c, with no heartbeat among them to dismiss anyone. It
// returns how many reached c, how many b didn't answer, and how many c found to be rubbish.
fn losses(behavior: Str, seed: Int) -> (Int, Int, Int) {
  text = """
    {chain}
    set heartbeat 30s
    set invalid-penalty 0.01
    at 21s {behavior}
    at 21s publish a news every 1ms until 22.999s
    at 25s show a,c
    run 25s
    """
  history = played(text, seed)
  (
    history.publications.count(one => delays(one) == [10ms, 30ms]),
    history.snapshots[0].neighbors[Peer(1)].duties.size,
    history.snapshots[1].neighbors[Peer(1)].reputation.invalid.units,
  )
}

// Allows for four standard deviations of chance, which is nothing at 0% or 100%.
fn is_about(count: Int, percent: Int) -> Bool {
  (count - 20 * percent).pow(2) * 5 <= 16 * percent * (100 - percent)
}

test "a lazy node drops its share of the copies, and of the receipts" {
  percent = each(0, 1, 10, 30, 50, 80, 99, 100)
  (delivered, unanswered, rubbish) = losses("lazy b {percent}%", each(1, 2))
  expect is_about(2000 - delivered, percent)
  expect is_about(unanswered, percent)
  expect rubbish == 0
}

test "a faulty node spoils its share of the copies, and drops nothing" {
  percent = each(0, 1, 10, 30, 50, 80, 99, 100)
  (delivered, unanswered, rubbish) = losses("faulty b {percent}%", each(1, 2))
  expect is_about(rubbish, percent)
  expect delivered + rubbish == 2000 and unanswered == 0
}

test "rubbish that comes first isn't passed on, and the real message still is" {
  history = played("""
    nodes a,b,c,d
    topic news all
    link b a,c 10ms
    link c a 100ms
    link c d 10ms
    at 2s faulty b
    at 2s publish a news
    at 2.2s show c,d
    """)
  expect delays(history.publications[0]) == [10ms, 100ms, 110ms]
  expect history.snapshots[0].neighbors[Peer(1)].reputation.score() == -20
  expect history.snapshots[1].neighbors[Peer(2)].reputation.score() == 1
}

test "a crowd replaces its bad members, and its honest ones get every message again" {
  bad = each("lazy n21..n30", "faulty n21..n30", "faulty n21..n30 50%", "slow n21..n30 2s")
  history = played("{crowd}\nat 5s {bad}\nrun 30s", each(1..4))
  blamed = dismissals(history).filter(one => one.reason != :surplus)
  expect blamed.size >= 10 and blamed.all(one => one.peer >= 20)
  for publication in history.publications.filter(one => one.at >= 20s) {
    expect publication.audience.all((_, one) => one.role != :honest or one.delay is not none)
  }
}

test "a disconnected node gets nothing until it's back in a mesh" {
  history = chain_with("at 1s disconnect c\nat 2s publish a news every 3s\nat 3s reconnect c")
  expect history.publications.map(delays) == [[10ms, none], [10ms, 30ms], [10ms, 30ms]]
  expect history.publications.map(one => one.audience[Peer(2)].role) == [:offline, :honest, :honest]
}

test "a message from an offline publisher counts, and reaches nobody" {
  history = chain_with("at 1s disconnect a\nat 2s publish a news")
  expect delays(history.publications[0]) == [none, none]
}

test "a listener has the role that it had when the message was published" {
  (step, role) = each(
    ("slow c 1ms", Role.slow),
    ("faulty c 1%", Role.faulty),
    ("lazy c\nat 1s faulty c", Role.faulty),
    ("lazy c\nat 1s disconnect c", Role.offline),
  )
  history = chain_with("at 1s {step}\nat 2s publish a news\nat 2.001s honest c")
  expect history.publications[0].audience[Peer(2)].role == role
}

test "a link stays down until both of its ends are back" {
  history = chain_with("at 1s disconnect a,b\nat 2s reconnect a\nat 5s publish a news")
  expect delays(history.publications[0]) == [none, none]
}

test "a packet on its way is lost, however soon the link is back" {
  history = chain_with("at 2s publish a news\nat 2.005s disconnect b\nat 2.005s reconnect b")
  expect delays(history.publications[0]) == [none, none]
}

test "reconnecting a node that never left changes nothing" {
  scene = "at 2s publish a news every 1s\nat 8s show all"
  expect chain_with("{scene}\nat 2.005s reconnect all") == chain_with(scene)
}

test "a dismissed node gains nothing by reconnecting" {
  scene = """
    {chain}
    set fade 50%
    at 1s lazy b
    at 2s publish a news
    at 3s honest b
    at 4.5s show a
    """
  stayed = played(scene)
  left = played("{scene}\nat 3.5s disconnect b\nat 4.4s reconnect b")
  expect left.snapshots == stayed.snapshots

  record = left.snapshots[0].neighbors[Peer(1)]
  expect record.reputation.score() == -1 and record.waits_until[Topic(0)] == 13s

  invited_again = left.journal.filter(entry => {
    entry.node == Peer(0) and entry.at > 0s and entry.decision is :invited(_)
  })

  expect invited_again.map(entry => entry.at) == [13s]
}

test "whichever end leaves, a bad partner is dismissed once, just as if it had stayed" {
  (behavior, publisher) = each(("faulty", "bob"), ("lazy", "ann"))
  scene = "{pair}\nat 2s {behavior} bob\nat 2s publish {publisher} news"
  leaver = each("ann", "bob", "ann,bob")
  comeback = each("", "at 2.7s reconnect all", "at 3.1s reconnect all")
  stayed = played("{scene}\nrun 9s").journal.filter(entry => entry.decision is :dismissed(_))
  left = played("{scene}\nat 2.6s disconnect {leaver}\n{comeback}\nrun 9s").journal
  expect stayed.size == 1
  expect left.filter(entry => entry.decision is :dismissed(_)) == stayed
}

type Tenths = Int where 0 <= it <= 30

// The times are in tenths of a second, so that they often tie.
data Getaway {
  is_faulty: Bool,
  deed: Tenths,
  lingering: Tenths,
  absence: Tenths,
  flaps_again: Bool,
  heartbeat: Tenths,
  deadline: Tenths,
}

test "whenever a partner leaves and comes back, it gets the dismissal that it had earned" (
  plan: Getaway,
) {
  deed_at = 4s + 100ms * plan.deed
  leaves_at = deed_at + 100ms * (plan.lingering + 1)
  back_at = leaves_at + 100ms * plan.absence
  scene = """
    {pair}
    set heartbeat {100ms * (plan.heartbeat + 1)}
    set deadline {100ms * (plan.deadline + 1)}
    set gossip {each(0s, 3s)}
    at 4s {if plan.is_faulty { "faulty" } else { "lazy" }} bob
    at {deed_at} publish {if plan.is_faulty { "bob" } else { "ann" }} news
    run 20s
    """
  var getaway = "at {leaves_at} disconnect bob\nat {back_at} reconnect bob"
  if plan.flaps_again { getaway.add("\nat {back_at + 100ms} disconnect bob") }

  stayed = played(scene).journal.filter(entry => entry.decision is :dismissed(_))
  left = played("{scene}\n{getaway}").journal.filter(entry => entry.decision is :dismissed(_))
  expect stayed.size == 1 and left == stayed
}

test "a former partner is told of its dismissal only if the link is up at that heartbeat" {
  // A step comes before ann's heartbeat at 3s.
  (back_at, wait) = each<(Duration, Duration?)>((3s, 13.02s), (3s + 1us, none), (3.3s, none))
  history = played("""
    {pair}
    at 2s faulty bob
    at 2.1s publish bob news
    at 2.2s disconnect {each("ann", "bob")}
    at {back_at} reconnect all
    at 3.4s show bob
    """)
  expect dismissals(history) == [Dismissed { at: 3s, node: 0, peer: 1, reason: :invalid_messages }]
  expect history.snapshots[0].neighbors[Peer(0)].waits_until.get(Topic(0)) == wait
}

test "a former partner that's refused before the heartbeat is still dismissed" {
  history = played("""
    {pair}
    at 2s faulty bob
    at 2.1s publish bob news
    at 2.2s disconnect bob
    at 2.3s reconnect bob
    run 9s
    """)
  expect history.journal.any(entry => entry.at == 2.52s and entry.decision is :refused(_, _, _))
  expect dismissals(history) == [Dismissed { at: 3s, node: 0, peer: 1, reason: :invalid_messages }]
}

// With no meshes, every message has to be fetched. One that ann publishes by 2s is offered then,
// and bob asks for it at 2.02s.
const meshless = """
  {pair}
  set mesh-size 0
  set mesh-max 0
  set mesh-own 0
  set gossip 1.5s
  """

fn fetched(publication: Publication) -> List<Bool> {
  publication.audience.map((_, listener) => listener.was_fetched)
}

test "a message is fetched even after the run ends, and earns its credit" {
  network = finished("{meshless}\nat 2s publish ann news\nrun 2s")
  expect delays(network.history.publications[0]) == [60ms]
  expect (network.history.offers, network.history.requests) == (1, 1)
  expect network.host(Peer(1)).node.neighbors[Peer(0)].reputation.credit == 1
  expect network.hosts.all(host => host.node.neighbors.all((_, one) => one.duties.is_empty()))
}

test "a fetched message is passed on to partners, who haven't fetched it" {
  // The mesh of bob is full with cat by the time that ann is back.
  history = played("""
    nodes ann,bob,cat
    topic news all
    link ann bob 20ms
    link bob cat 30ms
    set mesh-size 1
    set mesh-max 1
    set mesh-own 1
    set gossip 1.5s
    at 0s disconnect ann
    at 1s reconnect ann
    at 2s publish ann news
    """)
  expect delays(history.publications[0]) == [60ms, 90ms]
  expect fetched(history.publications[0]) == [true, false]
}

test "a request is answered whatever the message's age or the asker's score" {
  // The request leaves at 5.02s, long after bob has missed the duty for a request from ann.
  history = played("""
    {meshless}
    at 1s publish bob news
    at 1.51s slow bob 3s
    at 2s publish ann news
    at 5s show ann
    """)
  expect history.snapshots[0].neighbors[Peer(1)].reputation.is_negative()
  expect delays(history.publications[1]) == [3.06s]
}

test "an answer opens a duty for the asker" {
  history = played("{meshless}\nat 1s lazy bob\nat 2s publish ann news\nat 2.9s show ann")
  expect history.snapshots[0].neighbors[Peer(1)].duties.values() == [2.54s]
}

test "a request's deadline counts from when it really leaves" {
  (step, deadline) =
    each(("", 1h + 2.52s), ("at 2.1s honest bob", 2.6s), ("at 2.1s slow bob 1s", 3.6s))
  history = played("""
    {meshless}
    at 1s faulty ann
    at 1s slow bob 1h
    at 2s publish ann news
    {step}
    at 2.2s show bob
    """)
  expect history.snapshots[0].neighbors[Peer(0)].duties.values() == [deadline]
}

test "an answer that leaves sooner doesn't move the deadline of an earlier copy" {
  // The first copy is lost with the link. The answer to bob's request is held from 3.04s.
  history = played("""
    {pair}
    set gossip 3s
    set deadline 5s
    at 2s publish ann news
    at 2.01s disconnect bob
    at 2.01s reconnect bob
    at 3.03s slow ann 1h
    at 3.1s honest ann
    at 3.11s show ann
    """)
  expect delays(history.publications[0]) == [1.12s]
  expect history.snapshots[0].neighbors[Peer(1)].duties.values() == [7s]
}

test "a request's duty follows the rules on disconnecting" {
  // The faulty ann's answer is due at 2.52s, unless bob holds his request.
  (steps, missed) = each(
    ("at 2.021s disconnect ann", 2),
    ("at 2.52s disconnect bob", 0),
    ("at 2.520001s disconnect bob", 2),
    ("at 1s slow bob 100ms\nat 2.12s disconnect ann", 0),
    ("at 1s slow bob 100ms\nat 2.120001s disconnect ann", 2),
  )
  history =
    played("{meshless}\nat 1s faulty ann\nat 2s publish ann news\n{steps}\nat 3.6s show bob")
  expect history.snapshots[0].neighbors[Peer(0)].reputation.missed.units == missed * 100
  expect history.requests == 1
}

test "an offer counts even if it's lost" {
  history = played("{meshless}\nat 2s publish ann news\nat 2.01s disconnect bob")
  expect (history.offers, history.requests) == (1, 0)
}

test "a lazy node drops its share of the answers, and a faulty one spoils its share" {
  // At 30s, b fetches 2,000 messages from c. At 40s, it offers them to a.
  (behavior, percent) = (each("lazy", "faulty"), each(0, 10, 50, 100))
  history = played("""
    nodes c,b,a
    topic news all
    link b a,c 10ms
    set mesh-size 0
    set mesh-own 0
    set heartbeat 30s
    set gossip 30s
    at 1s publish c news every 1ms until 2.999s
    at 35s {behavior} b {percent}%
    at 45s show a
    run 45s
    """)
  lost = history.publications.count(one => delays(one)[1] is none)
  record = history.snapshots[0].neighbors[Peer(1)]
  expect is_about(lost, percent) and record.duties.size == lost
  expect record.reputation.invalid.units == if behavior == "faulty" { lost * 2000 } else { 0 }
}

// The neighbors to which each of the shown nodes has a link that's up.
fn reachable(history: History) -> List<List<Int>> {
  history.snapshots.map(one => {
    one.neighbors.filter_map((peer, record) => record.connection.map(_ => Int(peer))).sorted()
  })
}

test "a cut takes down just the links between its two lists, whichever end dialed" {
  (lists, links) = each<(Str, List<List<Int>>)>(
    ("a b", [[], [2], [1]]),
    ("b a", [[], [2], [1]]),
    ("a all", [[], [2], [1]]),
    ("a,b a,b", [[], [2], [1]]),
    ("a c", [[1], [0, 2], [1]]),
    ("b b", [[1], [0, 2], [1]]),
    ("b a,c", [[], [], []]),
    ("all all", [[], [], []]),
  )
  expect reachable(chain_with("at 2s cut {lists}\nat 2s show all")) == links
}

test "both ends of a cut keep their roles and their other links" {
  history = chain_with("at 1s slow c 1ms\nat 2s cut b c\nat 3s publish a news")
  expect delays(history.publications[0]) == [10ms, none]
  expect history.publications[0].audience.map((_, one) => one.role) == [:honest, :slow]
}

test "reconnecting doesn't restore a cut link, whenever it was cut" {
  history = chain_with("""
    at 2s disconnect b
    at {each(1s, 3s)} cut a b
    at 4s reconnect all
    at 4s show all
    """)
  expect reachable(history) == [[], [2], [1]]
}

test "an honest peer isn't blamed for a copy or a receipt that a cut loses" {
  // The copy reaches bob at 2.12s, and the receipt is back at 2.14s.
  (at, delay) = each<(Duration, Duration?)>((2.1s, none), (2.12s, none), (2.14s, 20ms))
  cut = each("ann bob", "bob ann")
  history = played("{pair}\nat 2.1s publish ann news\nat {at} cut {cut}\nat 3.1s show ann")
  expect delays(history.publications[0]) == [delay]
  expect history.snapshots[0].neighbors[Peer(1)].reputation.score() == 0
  expect dismissals(history) == []
}

test "an honest peer isn't blamed for a request or an answer that a cut loses" {
  history = played("""
    {meshless}
    at 2s publish ann news
    at {each(2.03s, 2.05s, 2.07s)} cut ann bob
    at 3.6s show all
    """)
  expect history.requests == 1
  expect history.snapshots.all(one => one.neighbors.all((_, known) => known.reputation.missed == 0))
}

test "a cut forgives just the duties on its link that aren't overdue, and only if that was up" {
  // The lazy bob's answer is due at 2.6s.
  (steps, is_dismissed) = each(
    ("at 2.6s cut ann bob", false),
    ("at 2.6s cut bob ann", false),
    ("at 2.600001s cut ann bob", true),
    ("at 2.2s cut cat all", true),
    ("at 2.2s disconnect bob\nat 2.3s cut ann bob", true),
  )
  history = played("""
    {pair}
    nodes cat
    link cat ann,bob 20ms
    at 2s lazy bob
    at 2.1s publish ann news
    {steps}
    """)
  expect dismissals(history)
    == if is_dismissed {
      [Dismissed { at: 3s, node: 0, peer: 1, reason: :missed_duties }]
    } else {
      []
    }
}

test "a former partner is dismissed across a cut, and isn't told" {
  history = played("""
    {pair}
    at 2s faulty bob
    at 2.1s publish bob news
    at 2.2s cut {each("ann bob", "bob ann")}
    at 3.4s show bob
    """)
  expect dismissals(history) == [Dismissed { at: 3s, node: 0, peer: 1, reason: :invalid_messages }]
  expect history.snapshots[0].neighbors[Peer(0)].waits_until.is_empty()
}

test "a restored link has the latency and the dialer that it had" {
  history = chain_with("""
    at 1s cut all all
    at 2s restore {each("all all", "b a,c", "a,c b")}
    at 4s publish a news
    at 5s show b
    """)
  expect delays(history.publications[0]) == [10ms, 30ms]
  expect history.snapshots[0].neighbors.map((_, one) => one.is_dialed()) == [false, true]
}

test "one restore undoes any number of cuts, and only on its own links" {
  history = chain_with("at 1s cut all all\nat 2s cut b all\nat 3s restore b a\nat 3s show all")
  expect reachable(history) == [[1], [0], []]
}

test "restoring a link that isn't cut changes nothing, and doesn't reconnect a node" {
  scene = "at 2s publish a news every 1s\nat 2s disconnect c\nat 8s show all"
  expect chain_with("{scene}\nat 2.005s restore all all") == chain_with(scene)
}

test "cutting a link that's cut already changes nothing" {
  scene = "at 2s publish a news every 1s\nat 2.005s cut a b\nat 4s restore a b\nat 2.3s show all"
  expect chain_with("{scene}\nat 2.2s cut b a") == chain_with(scene)
}

test "a packet that's held or on its way is lost with a cut, however soon the link is back" {
  // Without the cut, the copy would leave at 2.2s, and reach bob at 2.22s.
  at = each(2.1s, 2.2s, 2.21s, 2.22s)
  history = played("""
    {pair}
    nodes cat
    link ann cat 30ms
    topic sport all
    at 1.5s slow ann 100ms
    at 2.1s publish ann sport
    at {at} cut {each("ann bob", "bob ann")}
    at {at} restore ann bob
    at 5s publish ann sport
    """)
  expect history.publications.map(delays) == [[none, 130ms], [120ms, 130ms]]
  expect dismissals(history) == []
}

test "recovering doesn't bring back a packet that was held for a cut link" {
  history = played("""
    {pair}
    at 2s slow ann 1h
    at 2s publish ann news
    at 2.1s cut ann bob
    at 2.1s restore ann bob
    at 3.5s honest ann
    at 4s publish ann news
    """)
  expect history.publications.map(delays) == [[none], [20ms]]
  expect dismissals(history) == []
}

test "a former partner is told of its dismissal if the link is restored by that heartbeat" {
  (back_at, wait) = each<(Duration, Duration?)>((3s, 13.02s), (3s + 1us, none))
  history = played("""
    {pair}
    at 2s faulty bob
    at 2.1s publish bob news
    at 2.2s cut ann bob
    at {back_at} restore ann bob
    at 3.4s show bob
    """)
  expect dismissals(history) == [Dismissed { at: 3s, node: 0, peer: 1, reason: :invalid_messages }]
  expect history.snapshots[0].neighbors[Peer(0)].waits_until.get(Topic(0)) == wait
}

test "meshes that filled up during a split stay apart after it, and only gossip gets across" {
  (gossip, is_crossed) = each((0s, false), (2s, true))
  history = played("""
    nodes a,b,c,d
    topic news all
    link all all 10ms
    set mesh-size 1
    set mesh-own 0
    set gossip {gossip}
    at 0s cut a,b c,d
    at 2s restore all all
    at 30s publish a news
    """)
  expect delays(history.publications[0]).map(delay => delay is not none)
    == [true, is_crossed, is_crossed]
}

fn flapping(name: Str) -> Text {
  List
    .filled_by(140, n => "at {n + 4}.2s disconnect {name}\nat {n + 4}.7s reconnect {name}")
    .join("\n")
}

test "a penalty fades at the same pace through a long absence, or through many reconnections" {
  absence = each(
    "",
    "at 2.5s disconnect b",  // It's gone before it's dismissed.
    "at 3.5s disconnect b",
    "at 3.5s disconnect a",
    "at 3.5s disconnect b\nat 149.5s reconnect b",
    "at 2.5s cut a b",
    "at 3.5s cut a b\nat 149.5s restore a b",
    flapping("a"),
    flapping("b"),
  )

  // At a's heartbeats from 3s to 150s, the penalty fades 148 times.
  history = played("""
    {chain}
    set fade 1%
    set invalid-penalty 1000
    at 1s faulty b
    at 2s publish b news
    {absence}
    at 150.5s show a
    run 151s
    """)

  var hundredths = 100_000
  for _ in 0..148 { hundredths = hundredths * 99 / 100 }
  expect history.snapshots[0].neighbors[Peer(1)].reputation.invalid.units == hundredths
}

// Generated scripts for ten nodes, in which only n0 to n4 ever do anything wrong.
type Culprit = Int where 0 <= it <= 4
type Second = Int where 0 <= it <= 9

type Mischief =
  | lazy
  | half_lazy
  | slow
  | very_slow
  | faulty
  | half_faulty
  | honest
  | flap
  | leave
  | cut
  | brief_cut
  | restore

// What befalls a node's links is none of its doing.
fn Mischief.is_blameless(self) -> Bool { self is :honest | :cut | :brief_cut | :restore }

// One step of a generated script's plot.
data Twist { second: Second, culprit: Culprit, mischief: Mischief }

// A test that calls this runs once with gossip off, and once with it on.
fn mischief_script(plot: [Twist], latency: Str = "0ms..250ms") -> Text {
  var text = """
    nodes n0..n9
    topic news all
    topic sport n2..n7
    link all all {latency} pick 3
    set mesh-size 2
    set mesh-max 3
    set mesh-own 1
    set wait 2s
    set fade 60%
    set gossip {each(0s, 2.5s)}
    at 0s publish n0,n9 news every 700ms
    at 0s publish n5 sport every 1s
    run 12s
    """
  for step in plot {
    Twist { second, culprit, mischief } = step
    action = match mischief {
      :lazy | :faulty | :honest => "{mischief.name} n{culprit}"
      :half_lazy => "lazy n{culprit} 50%"
      :half_faulty => "faulty n{culprit} 50%"
      :slow => "slow n{culprit} 300ms"
      :very_slow => "slow n{culprit} 3s"
      :flap => "disconnect n{culprit}\nat {second}.1s reconnect n{culprit}"
      :leave => "disconnect n{culprit}"
      :cut => "cut n{culprit} n3..n8"
      :brief_cut => "cut all n{culprit}\nat {second}.1s restore n{culprit} all"
      :restore => "restore n0..n6 n{culprit}"
    }

    text.add("\nat {second}s {action}")
  }

  text
}

test "whatever peers do, no invitation goes to a negative score or comes during a wait" (
  plot: List<Twist>,
  seed: u8,
) {
  var parted_at = Map<(Peer, Peer, Topic), Duration>()
  for entry in played(mischief_script(plot), seed).journal {
    match entry.decision {
      :dismissed(one) => parted_at[(entry.node, one.peer, one.topic)] = entry.at
      :refused(peer, topic, _) => parted_at[(entry.node, peer, topic)] = entry.at
      :invited(one) => {
        expect one.score >= 0
        if parted_at.get((entry.node, one.peer, one.topic)) is some(at) {
          expect entry.at >= at + 2s
        }
      }
    }
  }
}

test "whatever peers do, each delivery earns one credit, and those who do their share lose none" (
  plot: List<Twist>,
  seed: u8,
) {
  // Without fading, any penalty from the run is still there at its end.
  network = finished("{mischief_script(plot)}\nset fade 0%", seed)
  for number, host in network.hosts {
    deliveries = network.history.publications.count(one => {
      one.audience.get(Peer(number)) is some(listener) and listener.delay is not none
    })

    expect host.node.neighbors.values().sum(one => one.first_deliveries) == deliveries

    for peer, record in host.node.neighbors {
      if plot.any(step => Peer(step.culprit) == peer and not step.mischief.is_blameless()) {
        continue
      }

      expect record.reputation.invalid == 0 and record.reputation.missed == 0
    }
  }
}

type Few = Int where 0 <= it <= 2
type Latency = instant | even | uneven

// Settings that mischief_script doesn't try. The deadline only just fits the longest round trip.
data Setup {
  own: Few,
  others: Few,
  spare: Few,
  latency: Latency,
  has_quick_heartbeat: Bool,
  has_short_wait: Bool,
}

fn setup_script(setup: Setup, plot: [Twist]) -> Text {
  (latency, deadline) = match setup.latency {
    :instant => ("0ms", 1us)
    :even => ("100ms", 200ms)
    :uneven => ("0ms..400ms", 800ms)
  }

  """
    {mischief_script(plot, latency)}
    set deadline {deadline}
    set mesh-own {setup.own}
    set mesh-size {setup.own + setup.others}
    set mesh-max {setup.own + setup.others + setup.spare}
    set heartbeat {if setup.has_quick_heartbeat { 250ms } else { 1s }}
    set wait {if setup.has_short_wait { 1ms } else { 2s }}
    """
}

test "under any settings, a peer is only blamed for what the script had it do" (
  setup: Setup,
  plot: List<Twist>,
  seed: u8,
) {
  network = finished("{setup_script(setup, plot)}\nset fade 0%", seed)
  for host in network.hosts {
    for peer, record in host.node.neighbors {
      deeds = plot.filter(step => Peer(step.culprit) == peer).map(step => step.mischief)
      if not deeds.any(deed => deed is :faulty | :half_faulty) {
        expect record.reputation.invalid == 0
      }

      if deeds.all(deed => deed.is_blameless()) { expect record.reputation.missed == 0 }
    }
  }
}

// No packet is ever on its way along an instant link when that goes down, so no answer is lost.
test "on instant links, no disconnection gets a peer blamed that does its share" (
  setup: Setup,
  plot: List<Twist>,
  seed: u8,
) {
  text = setup_script(Setup { ..setup, latency: :instant }, plot)
  network = finished("{text}\nset fade 0%", seed)
  culprits = plot
    .filter(step => not step.mischief.is_blameless() and step.mischief is not :flap | :leave)
    .map(step => Peer(step.culprit))
  for host in network.hosts {
    for peer, record in host.node.neighbors {
      expect culprits.has(peer) or record.reputation.missed == 0
    }
  }
}

fn expect_mutual_meshes(text: Str, seed: Int) {
  network = finished(text, seed)
  for number, host in network.hosts {
    for peer, record in host.node.neighbors {
      mirror = network.host(peer).node.neighbors[Peer(number)]
      expect Set.of(record.partner_since.keys()) == Set.of(mirror.partner_since.keys())
    }
  }
}

test "once the packets have landed, two nodes agree on whether they're partners" (
  plot: List<Twist>,
  seed: u8,
  has_short_wait: Bool,
) {
  wait = if has_short_wait { 1ms } else { 2s }
  expect_mutual_meshes("{mischief_script(plot)}\nset wait {wait}", seed)
}

test "under any settings, partnerships end up mutual" (setup: Setup, plot: List<Twist>, seed: u8) {
  expect_mutual_meshes(setup_script(setup, plot), seed)
}

test "a rejection that's delayed past the wait doesn't leave a one-sided partnership" {
  plot = [
    Twist { second: 1, culprit: 2, mischief: :slow },
    Twist { second: 2, culprit: 2, mischief: :half_lazy },
    Twist { second: 1, culprit: 2, mischief: :flap },
    Twist { second: 1, culprit: 1, mischief: :half_lazy },
    Twist { second: 0, culprit: 3, mischief: :lazy },
    Twist { second: 1, culprit: 4, mischief: :very_slow },
    Twist { second: 1, culprit: 0, mischief: :very_slow },
    Twist { second: 2, culprit: 2, mischief: :flap },
    Twist { second: 1, culprit: 0, mischief: :flap },
  ]
  expect_mutual_meshes(mischief_script(plot), 0)
}

type Turn = publish | honest | lazy | faulty | slow(Tenths)

test "a copy leaves as soon as any behavior since its sending allows, and its duty counts from then" (
  turns: List<(Few, Turn)>,
) {
  // Ann has no heartbeat after the first, so the duties of the lazy bob all stay open.
  var text = "{pair}\nset heartbeat 2000h\nrun 999h\nat 0s lazy bob"
  var now = 1s, delay = 0s, is_faulty = false, departures = List<Duration?>()
  for (pause, turn) in turns {
    now += 300ms * pause
    if turn == :publish {
      text.add("\nat {now} publish ann news")
      departures.push(if is_faulty { none } else { now + delay })
      continue
    }

    delay = if turn is :slow(tenths) { 100ms * tenths } else { 0s }
    is_faulty = turn == :faulty
    text.add("\nat {now} {if turn is :slow(_) { "slow ann {delay}" } else { "{turn} ann" }}")
    departures = departures.map(planned => min(try planned, now + delay))
  }

  history = played("{text}\nat 999h show ann")
  duties = history.snapshots[0].neighbors[Peer(1)].duties
  for id, publication in history.publications {
    expect delays(publication) == [departures[id].map(at => at + 20ms - publication.at)]
    expect duties.get(MessageId(id)) == departures[id].map(at => at + 500ms)
  }
}

test "whatever peers do, packets on a link arrive in the order that they were sent" (
  setup: Setup,
  plot: List<Twist>,
  seed: u8,
) {
  var network = started(setup_script(setup, plot), seed)
  var latest = Map<(Peer, Peer), Int>(), now = 0s
  while network.queue.pending.peek() is some(next) {
    expect next.at >= now
    now = next.at
    if next.event is :arrival(from, to, session, _) and session == network.session(from, to) {
      // A packet is given its order as it's sent.
      expect next.order > (latest.get((from, to)) else -1)
      latest[(from, to)] = next.order
      expect network.host(from).is_online and network.host(to).is_online
    }

    _ = network.advance()
  }
}

// A plain model of which links are up, written from README.md. It has each pair both ways round.
data Outages {
  offline: Set<Peer> = Set(),
  cut: Set<(Peer, Peer)> = Set(),
  last_cut: Map<(Peer, Peer), Int> = Map(),  // its place in the order in which packets are sent
}

fn Outages.follow(edit self, step: Step, order: Int) {
  for peer in step.nodes {
    match step.action {
      :disconnect => _ = @offline.add(peer)
      :reconnect => _ = @offline.swap_remove(peer)
      :cut(others) => for other in others {
        for ends in [(peer, other), (other, peer)] {
          _ = @cut.add(ends)
          @last_cut[ends] = order
        }
      }
      :restore(others) => for other in others {
        for ends in [(peer, other), (other, peer)] { _ = @cut.swap_remove(ends) }
      }
      else => {}
    }
  }
}

fn Outages.is_up(self, a: Peer, b: Peer) -> Bool {
  not @cut.has((a, b)) and not @offline.has(a) and not @offline.has(b)
}

test "whatever peers do, both ends know whether a link is up, and no packet outlives a cut" (
  setup: Setup,
  plot: List<Twist>,
  seed: u8,
) {
  var network = started(setup_script(setup, plot), seed)
  var outages = Outages {}
  while network.queue.pending.peek() is some(next) {
    match next.event {
      :step(index) => {
        order = network.queue.next_order()
        outages.follow(network.script.steps[index], order)
        _ = network.advance()
        for number, host in network.hosts {
          for peer, record in host.node.neighbors {
            is_up = outages.is_up(Peer(number), peer)
            expect (record.connection is not none) == is_up
            expect is_up or record.partner_since.is_empty()
          }
        }
      }
      :arrival(from, to, _, _)
          if outages.cut.has((from, to))
            or next.order < (outages.last_cut.get((from, to)) else 0) => {
        before = (network.host(to).node.neighbors, network.history, network.queue.last_order)
        _ = network.advance()
        expect (network.host(to).node.neighbors, network.history, network.queue.last_order)
          == before
      }
      else => _ = network.advance()
    }
  }
}

// Returns the packets that are held or on their way, and were sent after the given place in the
// order of events. Each comes with its sender and its receiver.
fn Network.sent_after(self, order: Int) -> List<(Peer, Peer, Packet)> {
  var packets = List<(Peer, Peer, Packet)>()
  for one in @queue.pending.unordered() {
    if one.order > order and one.event is :arrival(from, to, _, packet) {
      packets.push((from, to, packet))
    }
  }

  for number, host in @hosts {
    for one in host.held {
      if one.order > order { packets.push((Peer(number), one.to, one.packet)) }
    }
  }

  packets
}

test "whatever peers do, no offer or request goes to a negative score, and each is counted" (
  setup: Setup,
  plot: List<Twist>,
  seed: u8,
) {
  var network = started(setup_script(setup, plot), seed)
  var offers = 0, requests = 0
  loop {
    order = network.queue.next_order()
    if not network.advance() { break }
    for (from, to, packet) in network.sent_after(order) {
      if packet is not :offer(_) | :request(_) { continue }
      record = network.host(from).node.neighbors[to]
      expect record.reputation.score() >= 0 and record.connection is not none
      if packet is :offer(_) { offers += 1 } else { requests += 1 }
    }
  }

  expect (network.history.offers, network.history.requests) == (offers, requests)
  expect (offers > 0) == network.script.tuning.has_gossip()
}

type Member = Int where 0 <= it <= 7

// Honest nodes, in which n0 publishes. The longest round trip only just fits in the deadline, and
// a message is offered for only just longer than a heartbeat.
data Commons {
  links: List<(Member, Member, Few)>,
  outsiders: (Member, Member),
  restored: List<Member>,  // Just before the publishing, their links are cut and restored,
  cut: (Member, Member)?,  // and then this one is cut for good.
  own: Few,
  others: Few,
  heartbeat: Tenths,
  published_at: Tenths,
}

test "among honest nodes, gossip reaches just those who are linked through subscribers" (
  plan: Commons,
  seed: u8,
) {
  subscribers = [0, 1, 2, 3, 4, 5, 6, 7].filter(number => {
    number == 0 or (number != plan.outsiders.0 and number != plan.outsiders.1)
  })

  var cuts = List<Text>()
  for number in plan.restored { cuts.extend(["cut n{number} all", "restore all n{number}"]) }
  if plan.cut is some((a, b)) { cuts.push("cut n{a} n{b}") }

  heartbeat = 100ms * (plan.heartbeat + 1)
  text = """
    nodes n0..n7
    topic news {subscribers.map(number => "n{number}").join(",")}
    topic sport all
    {plan.links.map(link => "link n{link.0} n{link.1} {100ms * link.2}").join("\n")}
    set mesh-own {plan.own}
    set mesh-size {plan.own + plan.others}
    set mesh-max {plan.own + plan.others}
    set deadline 400ms
    set wait 1s
    set heartbeat {heartbeat}
    set gossip {heartbeat + 1us}
    {cuts.map(step => "at {100ms * plan.published_at} {step}").join("\n")}
    at {100ms * plan.published_at} publish n0 news
    at {100ms * plan.published_at} publish n7 sport
    run {3s + (heartbeat + 600ms) * 7}
    """

  var linked = Set.of([0])
  for _ in subscribers {
    for (a, b, _) in plan.links {
      if (a, b) == plan.cut or (b, a) == plan.cut { continue }
      if subscribers.has(a) and subscribers.has(b) and (linked.has(a) or linked.has(b)) {
        linked.extend([Int(a), Int(b)])
      }
    }
  }

  history = played(text, seed)
  expect dismissals(history).all(one => one.reason == :surplus)
  for peer, listener in history.publications[0].audience {
    expect (listener.delay is not none) == linked.has(Int(peer))
  }
}

// A script in which each topic has two subscribers, which go through every kind of step. `ends`
// names them, and a node or a link that topics share is only written once.
fn many_topics(count: Int, ends: fn(Int) -> (Text, Text)) -> Text {
  var lines = Set<Text>()
  lines.extend(["set gossip 1.5s", "run 7s"])
  for number in 0..count {
    (near, far) = ends(number)
    lines.extend([
      "nodes {near}",
      "nodes {far}",
      "link {far} {near} 20ms pick 1",
      "topic t{number} {near},{far}",
      "at 1.5s publish {near} t{number} every 1s",
      "at 2s slow {far} 100ms",
      "at 2.55s honest {far}",
      "at 3.1s cut {near} {far}",
      "at 3.2s restore {near} {far}",
      "at 3.3s disconnect {near}",
      "at 3.4s reconnect {near}",
      "at 5s lazy {far}",
      "at 5s faulty {near}",
      "at 6s show {near}",
      "at 6s show {far}",
    ])
  }

  lines.keys().join("\n")
}

// Reading, running and reporting take a small share of the limit, and many times the limit if the
// work for one topic or one node goes through all of the others.
fn expect_quick(text: Str) {
  output = tasks.isolated(limits: tasks.Limits { cpu: :total(10s) }, () => {
    plan = script.parse(text)
    report.write(plan, run(plan, 1, _ => {}), true)
  })

  expect output.contains("\n  1s    100.0%") and output.contains(" for invalid messages")
}

test "a pair of nodes with a topic costs no more for there being many others" {
  set_time_limit(120s)
  expect_quick(many_topics(20_000, number => ("a{number}", "b{number}")))
}

test "a topic costs no more for its two nodes having many others" {
  set_time_limit(120s)
  expect_quick(many_topics(20_000, _ => ("a", "b")))
}

test "a client with a topic of its own costs no more for its hub having many others" {
  set_time_limit(120s)
  expect_quick(many_topics(10_000, number => ("hub", "n{number}")))
}
