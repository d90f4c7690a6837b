// Tests how messages travel, what lazy and faulty nodes do to them, and who gets the blame.
import ./mischief { Setup, Twist, mischief_script, setup_script }

// Delivery

test "a message travels from partner to partner, even after the run ends" {
  history = played("{chain}\nat 5s publish a news\nrun 5s")
  expect delays(history.publications[0]) == [10ms, 30ms]
}

test "a message doesn't pass through a node that isn't subscribed" {
  history = played("{chain}\ntopic ends a,c\nat 5s publish a ends")
  expect delays(history.publications[0]) == [none]
}

test "a listener has the role that it had when the message was published" {
  (step, role) = each(
    ("slow c 1ms", Role.slow),
    ("faulty c 1%", Role.faulty),
    ("lazy c\nat 1s faulty c", Role.faulty),
    ("lazy c\nat 1s disconnect c", Role.offline),
  )
  history = chain_with("at 1s {step}\nat 2s publish a news\nat 2.001s honest c")
  expect history.publications[0].audience[Peer(2)].role == role
}

// Duties

test "a copy does a duty up to the deadline, and not after it" {
  // The message reaches b by way of c, so b answers with its own copy, 320ms after a's left.
  (deadline, owed) = each((320ms, 0), (320ms - 1us, 1))
  history = played("""
    nodes a,b,c
    topic news all
    link c a,b 10ms
    link a b 300ms
    set deadline {deadline}
    at 2.1s publish a news
    at 2.9s show a
    """)
  expect history.snapshots[0].neighbors[Peer(1)].duties.size == owed
}

test "a late duplicate gets a receipt, unless the node is lazy" {
  // The slow link brings c the message after b has had it, and has become c's partner again.
  (behavior, owed) = each(("honest", 0), ("lazy", 1))
  history = played("""
    {chain}
    link a c 2s
    set deadline 5s
    at 3s {behavior} b
    at 3s publish a news
    at 3.015s disconnect b
    at 3.015s reconnect b
    at 5.1s show c
    """)
  expect history.snapshots[0].neighbors[Peer(1)].duties.size == owed
}

// Lazy and faulty nodes

test "a lazy node takes a message, passes nothing on, and is dismissed" {
  history = chain_with("at 1s lazy b\nat 2s publish a news")
  expect delays(history.publications[0]) == [10ms, none]
  expect history.publications[0].audience[Peer(1)].role == :lazy
  expect dismissals(history) == [Dismissed { at: 2.7s, node: 0, peer: 1, reason: :missed_duties }]
}

test "a lazy node still sends its own messages" {
  expect delays(chain_with("at 1s lazy b\nat 2s publish b news").publications[0]) == [10ms, 20ms]
}

test "a faulty node's rubbish isn't delivered, and gets it dismissed" {
  history = chain_with("at 1s faulty b\nat 2s publish a news")
  expect delays(history.publications[0]) == [10ms, none]
  expect dismissals(history)
    == [Dismissed { at: 2.4s, node: 2, peer: 1, reason: :invalid_messages }]
}

test "rubbish that comes first isn't passed on, and the real message still is" {
  history = played("""
    nodes a,b,c,d
    topic news all
    link b a,c 10ms
    link c a 100ms
    link c d 10ms
    at 2s faulty b
    at 2s publish a news
    at 2.2s show c,d
    """)
  expect delays(history.publications[0]) == [10ms, 100ms, 110ms]
  expect history.snapshots[0].neighbors[Peer(1)].reputation.score() == -20
  expect history.snapshots[1].neighbors[Peer(2)].reputation.score() == 1
}

// Their shares

// Passes 2,000 messages from a through b to c, with no heartbeat among them to dismiss anyone. It
// returns how many reached c, how many b didn't answer, and how many c found to be rubbish.
fn losses(behavior: Str, seed: Int) -> (Int, Int, Int) {
  text = """
    {chain}
    set heartbeat 30s
    set invalid-penalty 0.01
    at 21s {behavior}
    at 21s publish a news every 1ms until 22.999s
    at 25s show a,c
    run 25s
    """
  history = played(text, seed)
  (
    history.publications.count(one => delays(one) == [10ms, 30ms]),
    history.snapshots[0].neighbors[Peer(1)].duties.size,
    history.snapshots[1].neighbors[Peer(1)].reputation.invalid.units,
  )
}

test "a share of 0% does no harm" {
  history = played("{crowd}\nat 0s {each("lazy", "faulty")} n3..n30 0%")
  expect history.journal == played(crowd).journal
}

test "a lazy node drops its share of the copies, and of the receipts" {
  percent = each(0, 1, 10, 30, 50, 80, 99, 100)
  (delivered, unanswered, rubbish) = losses("lazy b {percent}%", each(1, 2))
  expect is_about(2000 - delivered, percent)
  expect is_about(unanswered, percent)
  expect rubbish == 0
}

test "a faulty node spoils its share of the copies, and drops nothing" {
  percent = each(0, 1, 10, 30, 50, 80, 99, 100)
  (delivered, unanswered, rubbish) = losses("faulty b {percent}%", each(1, 2))
  expect is_about(rubbish, percent)
  expect delivered + rubbish == 2000 and unanswered == 0
}

// Only the guilty are blamed

test "an honest crowd gets every message, and nobody is blamed" {
  history = played(crowd, each(1..6))
  expect history.publications.size == 26
  expect history.publications.all(one => delays(one).all(delay => delay is not none))
  for entry in history.journal {
    if entry.decision is :dismissed(dismissal) { expect dismissal.reason == :surplus }
  }
}

test "a crowd replaces its bad members, and its honest ones get every message again" {
  bad = each("lazy n21..n30", "faulty n21..n30", "faulty n21..n30 50%", "slow n21..n30 2s")
  history = played("{crowd}\nat 5s {bad}\nrun 30s", each(1..4))
  blamed = dismissals(history).filter(one => one.reason != :surplus)
  expect blamed.size >= 10 and blamed.all(one => one.peer >= 20)
  for publication in history.publications.filter(one => one.at >= 20s) {
    expect publication.audience.all((_, one) => one.role != :honest or one.delay is not none)
  }
}

test "whatever peers do, each delivery earns one credit, and those who do their share lose none" (
  plot: List<Twist>,
  seed: u8,
) {
  // Without fading, any penalty from the run is still there at its end.
  network = finished("{mischief_script(plot)}\nset fade 0%", seed)
  for number, host in network.hosts {
    deliveries = network.history.publications.count(one => {
      one.audience.get(Peer(number)) is some(listener) and listener.delay is not none
    })

    expect host.node.neighbors.values().sum(one => one.first_deliveries) == deliveries

    for peer, record in host.node.neighbors {
      if plot.any(step => Peer(step.culprit) == peer and not step.mischief.is_blameless()) {
        continue
      }

      expect record.reputation.invalid == 0 and record.reputation.missed == 0
    }
  }
}

test "under any settings, a peer is only blamed for what the script had it do" (
  setup: Setup,
  plot: List<Twist>,
  seed: u8,
) {
  network = finished("{setup_script(setup, plot)}\nset fade 0%", seed)
  for host in network.hosts {
    for peer, record in host.node.neighbors {
      deeds = plot.filter(step => Peer(step.culprit) == peer).map(step => step.mischief)
      if not deeds.any(deed => deed is :faulty | :half_faulty) {
        expect record.reputation.invalid == 0
      }

      if deeds.all(deed => deed.is_blameless()) { expect record.reputation.missed == 0 }
    }
  }
}

// No packet is ever on its way along an instant link when that goes down, so no answer is lost.
test "on instant links, no disconnection gets a peer blamed that does its share" (
  setup: Setup,
  plot: List<Twist>,
  seed: u8,
) {
  text = setup_script(Setup { ..setup, latency: :instant }, plot)
  network = finished("{text}\nset fade 0%", seed)
  culprits = plot
    .filter(step => not step.mischief.is_blameless() and step.mischief is not :flap | :leave)
    .map(step => Peer(step.culprit))
  for host in network.hosts {
    for peer, record in host.node.neighbors {
      expect culprits.has(peer) or record.reputation.missed == 0
    }
  }
}
