// Tests that a whole run's work for one topic or one node doesn't go through all of the others.
import tasks
import ./network
import ./report
import ./script

// A script in which each topic has two subscribers, which go through every kind of step. `ends`
// names them, and a node or a link that topics share is only written once.
fn many_topics(count: Int, ends: fn(Int) -> (Text, Text)) -> Text {
  var lines = Set<Text>()
  lines.extend(["set gossip 1.5s", "run 7s"])
  for number in 0..count {
    (near, far) = ends(number)
    lines.extend([
      "nodes {near}",
      "nodes {far}",
      "link {far} {near} 20ms pick 1",
      "topic t{number} {near},{far}",
      "at 1.5s publish {near} t{number} every 1s",
      "at 2s slow {far} 100ms",
      "at 2.55s honest {far}",
      "at 3.1s cut {near} {far}",
      "at 3.2s restore {near} {far}",
      "at 3.3s disconnect {near}",
      "at 3.4s reconnect {near}",
      "at 5s lazy {far}",
      "at 5s faulty {near}",
      "at 6s show {near}",
      "at 6s show {far}",
    ])
  }

  lines.keys().join("\n")
}

// Reading, running and reporting take a small share of the limit, and many times the limit if the
// work for one topic or one node goes through all of the others.
fn expect_quick(text: Str) {
  output = tasks.isolated(limits: tasks.Limits { cpu: :total(10s) }, () => {
    plan = script.parse(text)
    report.write(plan, network.run(plan, 1, _ => {}), true)
  })

  expect output.contains("\n  1s    100.0%") and output.contains(" for invalid messages")
}

test "a pair of nodes with a topic costs no more for there being many others" {
  set_time_limit(120s)
  expect_quick(many_topics(20_000, number => ("a{number}", "b{number}")))
}

test "a topic costs no more for its two nodes having many others" {
  set_time_limit(120s)
  expect_quick(many_topics(20_000, _ => ("a", "b")))
}

test "a client with a topic of its own costs no more for its hub having many others" {
  set_time_limit(120s)
  expect_quick(many_topics(10_000, number => ("hub", "n{number}")))
}
