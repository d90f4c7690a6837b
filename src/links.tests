import ./script

fn wired(text: Str, seed: Int = 0) -> List<Map<Peer, Link>> {
  var rng = random.new(seed)
  wire(script.parse(text), edit rng, _ => {})
}

test "the first link between two nodes stands, and no node is linked to itself" {
  links = wired("nodes a,b,c\nlink b a 5ms\nlink a all 7ms")
  expect links[0] == Map.of_pairs([
    (Peer(1), Link { is_dialed: false, latency: 5ms }),
    (Peer(2), Link { is_dialed: true, latency: 7ms }),
  ])
  expect links[1] == Map.of_pairs([(Peer(0), Link { is_dialed: true, latency: 5ms })])
}

test "each node dials as many as it picks, and both ends agree on each link" (seed: Int) {
  links = wired("nodes n1..n30\nlink all all 10ms..20ms pick 3", seed)
  for number, own in links {
    expect own.count((_, link) => link.is_dialed) == 3
    for peer, link in own {
      expect 10ms <= link.latency <= 20ms
      expect links[Int(peer)][Peer(number)] == Link { ..link, is_dialed: not link.is_dialed }
    }
  }
}

expect wired("nodes a,b,c\nlink all all 1ms pick 72057594037927936").all(own => own.size == 2)
expect wired("nodes a,b,c\nlink all all 1ms pick 0").all(own => own.is_empty())

test "latencies are drawn from the whole of their range" {
  latencies = wired("nodes n1..n100\nlink n1 all 1us..3us")[0].map((_, link) => link.latency)
  expect Set.of(latencies) == Set.of([1us, 2us, 3us])
}
