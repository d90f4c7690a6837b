import tasks

const sample = """
  # Every kind of line.
  nodes ann,n1..n2
  topic news all
  topic sport n1,n2,n1  # without ann
  link ann n1..n2 20ms
  link all all 10ms..30ms pick 2

  at 1s publish ann news
  at 1s publish n1 sport every 250ms until 5s
  at 2s lazy n1
  at 2s faulty n2 25%
  at 3s slow ann,n1 800ms
  at 4s honest all
  at 5s disconnect n1
  at 6s reconnect n1
  at 7s cut n1,n2 all
  at 8s restore ann n2,n2
  at 90s show ann
  run 90s
  """

test "reads every kind of line" {
  script = parse(sample)
  expect script.nodes.keys() == ["ann", "n1", "n2"] and script.length == 90s
  expect script.topic_name(Topic(1)) == "sport"
  expect script.subscribers(Topic(1)).keys() == [Peer(1), Peer(2)]
  expect script.wirings[0] == Wiring {
    line: 5,
    dialers: [Peer(0)],
    targets: [Peer(1), Peer(2)],
    latency: (20ms, 20ms),
    pick: none,
  }

  expect script.wirings[1].latency == (10ms, 30ms) and script.wirings[1].pick == 2
  expect script.steps[4]
    == Step { line: 12, at: 3s, nodes: [Peer(0), Peer(1)], action: :behave(:slow(800ms)) }
  expect script.steps.map(step => step.action) == [
    :publish(Topic(0), none),
    :publish(Topic(1), Repeat { interval: 250ms, until: 5s }),
    :behave(:lazy(100)),
    :behave(:faulty(25)),
    :behave(:slow(800ms)),
    :behave(:honest),
    :disconnect,
    :reconnect,
    :cut(Set.of([Peer(0), Peer(1), Peer(2)])),
    :restore(Set.of([Peer(2)])),
    :show,
  ]
}

test "each setting changes its own number" {
  text = """
    set mesh-size 8
    set mesh-max 12
    set mesh-own 3
    set heartbeat 2s
    set deadline 3s
    set wait 4s
    set gossip 5s
    set fade 0%
    set first-credit 0.5
    set credit-cap 6
    set missed-penalty 7
    set invalid-penalty 9
    """
  expect parse(text).tuning == Tuning {
    mesh_size: 8,
    mesh_max: 12,
    mesh_own: 3,
    heartbeat: 2s,
    deadline: 3s,
    wait: 4s,
    gossip: 5s,
    fade: 0,
    first_credit: 0.5,
    credit_cap: 6,
    missed_penalty: 7,
    invalid_penalty: 9,
  }
}

table Wrong     | line: Str                    | message: Str {
  unknown_line  | "hello"                      | "expected nodes, topic, link, set, run or at, but found 'hello'"
  short_line    | "link a b"                   | "write this as: link NODES NODES LATENCY [pick COUNT]"
  short_action  | "at 1s slow a"               | "write this as: at TIME slow NODES DELAY"
  short_cut     | "at 1s cut a"                | "write this as: at TIME cut NODES NODES"
  long_cut      | "at 1s cut a b 5ms"          | "write this as: at TIME cut NODES NODES"
  no_far_end    | "at 1s cut a b,c"            | "there's no node named c"
  short_restore | "at 1s restore a"            | "write this as: at TIME restore NODES NODES"
  late_restore  | "at 61s restore a b"         | "this is after the run ends, at 60s"
  same_node     | "nodes c,a"                  | "there's already a node named a"
  reserved_name | "nodes all"                  | "a node can't be named all"
  same_topic    | "topic t b"                  | "there's already a topic named t"
  no_node       | "at 1s lazy c"               | "there's no node named c"
  no_topic      | "at 1s publish a u"          | "there's no topic named u"
  no_setting    | "set speed 3"                | "there's no setting named speed"
  outsider      | "at 1s publish all t"        | "b doesn't subscribe to t"
  no_interval   | "at 1s publish a t every 0s" | "expected a time above zero, but found '0s'"
  too_late      | "at 61s show a"              | "this is after the run ends, at 60s"
  past_gossip   | "set gossip -1s"             | "expected a time that isn't negative, but found '-1s'"
  full_fade     | "set fade 100%"              | "expected a share below 100%, but found '100%'"
}

test "a mistake is reported with its line" {
  wrong = each(Wrong.all)
  _ = parse("nodes a,b\ntopic t a\n{wrong.line}\n# the end") catch e {
    expect e == ScriptError { line: 3, message: wrong.message }
    return
  }

  expect false
}

fn mistake_within_limits(text: Str) -> ScriptError? {
  tasks.isolated(limits: tasks.Limits { cpu: :total(1s), memory: 1 << 24 }, () => {
    _ = parse(text) catch e { return e }
    none
  })
}

expect mistake_within_limits("nodes n1..n10\ntopic t n1..n9999999999")
  == ScriptError { line: 2, message: "there's no node named n11" }

test "a list of nodes is refused at its first wrong name, however far it goes on" (extra: u32) {
  list = "n1..n{11 + Int(extra) * 1000}"
  (line, message) = each(
    ("nodes {list}", "there's already a node named n1"),
    ("topic t {list}", "there's no node named n11"),
    ("link {list} all 1ms", "there's no node named n11"),
    ("link all n2,{list} 1ms", "there's no node named n11"),
    ("at 1s show {list}", "there's no node named n11"),
    ("at 1s cut all {list}", "there's no node named n11"),
  )
  expect mistake_within_limits("nodes n1..n10\n{line}") == ScriptError { line: 2, message }
}

expect parse("topic t all") fails ScriptError { line: 1, .. }

expect parse("\nset {each("mesh-size 7", "mesh-own 5", "mesh-max 3")}\n\n") fails ScriptError {
  line: 2,
  ..,
}

expect parse("nodes a\ntopic t a\nat 2s publish a t every 1s until 1s") fails ScriptError {
  line: 3,
  ..,
}

test "a damaged script is read or refused, without a panic or a hang" (
  position: u16,
  new_byte: u8?,
) {
  var input = copy sample.bytes
  index = Int(position) % input.size
  if new_byte is some(byte) { input[index] = byte } else { input.truncate(index) }
  _ = tasks.isolated(
    limits: tasks.Limits { cpu: :total(1s), memory: 1 << 28 },
    () => parse(input.utf8_lossy()).steps.size catch e { e.line },
  )
}
