import ./script

fn played(text: Str, seed: Int = 1) -> History { run(script.parse(text), seed) }

fn delays(publication: Publication) -> List<Duration?> {
  publication.audience.map((_, listener) => listener.delay)
}

const chain = """
  nodes a,b,c
  topic news all
  link a b 10ms
  link b c 20ms
  """

test "a message travels from partner to partner, even after the run ends" {
  history = played("{chain}\nat 5s publish a news\nrun 5s")
  expect delays(history.publications[0]) == [10ms, 30ms]
}

test "a message doesn't pass through a node that isn't subscribed" {
  history = played("{chain}\ntopic ends a,c\nat 5s publish a ends")
  expect delays(history.publications[0]) == [none]
}

test "publishing repeats up to its own end or the run's, whichever is first" {
  history = played("""
    {chain}
    at 7s publish a news every 1s until 1h
    at 2s publish b,c news every 2s until 4s
    run 8.5s
    """)
  expect history.publications.map(one => one.at) == [2s, 2s, 4s, 4s, 7s, 8s]
}

const crowd = """
  nodes n1..n30
  topic news all
  link all all 10ms..80ms pick 5
  at 3s publish n1,n2 news every 1s
  run 15s
  """

test "an honest crowd gets every message, and nobody is blamed" {
  history = played(crowd, each(1..6))
  expect history.publications.size == 26
  expect history.publications.all(one => delays(one).all(delay => delay is not none))
  for entry in history.journal {
    if entry.decision is :dismissed(dismissal) { expect dismissal.reason == :surplus }
  }
}

test "a seed repeats its run, and another seed gives another" {
  expect played(crowd, 7) == played(crowd, 7)
  expect played(crowd, 7) != played(crowd, 8)
}
