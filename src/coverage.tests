import ./ids { Peer }

fn published(at: Duration, topic: Int, listeners: [(Role, Duration?)]) -> Publication {
  var audience = Map<Peer, Listener>()
  for number, (role, delay) in listeners { audience[Peer(number)] = Listener { role, delay } }
  Publication { at, topic: Topic(topic), publisher: Peer(listeners.size), audience }
}

fn sample() -> List<Publication> {
  [
    published(0s, 0, [(:honest, 10ms), (:lazy, none)]),
    published(1.999s, 1, [(:honest, none)]),
    published(2s, 0, [(:honest, 30ms), (:lazy, 5ms)]),
    published(9s, 1, []),
  ]
}

expect by_topic_and_role(sample()) == Map.of_pairs([
  ((Topic(0), Role.honest), Tally { expected: 2, delays: [10ms, 30ms] }),
  ((Topic(0), Role.lazy), Tally { expected: 2, delays: [5ms] }),
  ((Topic(1), Role.honest), Tally { expected: 1 }),
])

expect over_time(sample(), 2s) == Map.of_pairs([
  (0s, Tally { expected: 2, delays: [10ms] }),
  (2s, Tally { expected: 1, delays: [30ms] }),
])

expect Tally {}.share(1000) is none and Tally {}.median_delay() is none
expect Tally { expected: 5000, delays: List.filled(4999, 1ms) }.share(1000) == 999
expect Tally { expected: 4, delays: [9ms, 1ms, 3ms, 2ms] }.median_delay() == 2ms
