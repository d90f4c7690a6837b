// A script describes a network, and what happens to it and when. README.md has the language.
import ./ids { Peer, Topic }
import ./tuning { FadePercent, Period, Tuning }
import ./words { Mistake, Percent, expected }

pub data Script {
  tuning: Tuning = Tuning {},
  nodes: Set<Text> = Set(),              // A name's position is its Peer.
  topics: Map<Text, Set<Peer>> = Map(),  // each Topic's name and subscribers, by position
  wirings: List<Wiring> = [],
  steps: List<Step> = [],
  length: Period = 1m,
}

// Each dialer dials all of the targets, or `pick` of them at random.
pub data Wiring {
  line: Int,
  dialers: List<Peer>,
  targets: List<Peer>,
  latency: (Duration, Duration),
  pick: Size?,
}

pub data Step { line: Int, at: Duration, nodes: List<Peer>, action: Action }

pub type Action =
  | publish(topic: Topic, repeat: Repeat?)
  | behave(Behavior)
  | disconnect
  | reconnect
  | cut(far_ends: Set<Peer>)  // the links from the step's nodes to these
  | restore(far_ends: Set<Peer>)
  | show

pub data Repeat { interval: Period, until: Duration? }

pub type Behavior =
  | honest
  | lazy(Percent)    // It drops this share of the copies and receipts that it owes.
  | slow(Duration)   // All that it sends leaves this much later.
  | faulty(Percent)  // It turns this share of the copies that it sends into rubbish.

pub data ScriptError { line: Int, message: Text }

pub fn Script.node_name(self, peer: Peer) -> Str { @nodes.key_at(Int(peer)) }
pub fn Script.topic_name(self, topic: Topic) -> Str { @topics.key_at(Int(topic)) }
pub fn Script.subscribers(self, topic: Topic) -> read Set<Peer> { @topics.value_at(Int(topic)) }

// Returns each node's topics, in the order that they were declared.
pub fn Script.subscriptions(self) -> List<Set<Topic>> {
  var by_node = List.filled(@nodes.size, Set<Topic>())
  for position in 0..@topics.size {
    topic = Topic(position)
    for peer in @subscribers(topic) { by_node[Int(peer)].add(topic) }
  }

  by_node
}

pub fn parse(text: Str) -> Script {
  var script = Script {}, last_mesh_setting = 0
  for index, whole in text.lines() {
    line = index + 1
    parts = whole.cut('#').0.words().list()
    script.add_line(line, parts) catch e { fail ScriptError { line, message: e.message } }
    if parts is ["set", "mesh-size" | "mesh-max" | "mesh-own", _] { last_mesh_setting = line }
  }

  // These depend on lines that may come in any order.
  if not (script.tuning.mesh_own <= script.tuning.mesh_size <= script.tuning.mesh_max) {
    message = "mesh-own can't be above mesh-size, nor mesh-size above mesh-max"
    fail ScriptError { line: last_mesh_setting, message }
  }

  if script.steps.first_where(step => step.at > script.length) is some(late) {
    fail ScriptError { line: late.line, message: "this is after the run ends, at {script.length}" }
  }

  script
}

fn Script.add_line(edit self, line: Int, parts: [Str]) {
  match parts {
    [] => {}
    ["nodes", list] => @add_nodes(list)
    ["topic", name, list] => @add_topic(name, list)
    ["link", from, to, latency] => @add_wiring(line, from, to, latency, none)
    ["link", from, to, latency, "pick", count] =>
      @add_wiring(line, from, to, latency, words.count(count))
    ["set", name, value] => apply_setting(edit @tuning, name, value)
    ["run", length] => @length = words.period(length)
    ["at", time, verb, list, ..] => {
      at = words.duration(time)
      nodes = @peers(list)
      action = @action(at, verb, nodes, parts[4..])
      @steps.push(Step { line, at, nodes, action })
    }
    else => fail misuse(parts[0], "nodes, topic, link, set, run or at")
  }
}

fn Script.add_nodes(edit self, list: Str) {
  words.each_name(list, name => {
    if name == "all" { fail Mistake { message: "a node can't be named all" } }
    if not @nodes.add(name) {
      fail Mistake { message: "there's already a node named {name}" }
    }
  })
}

fn Script.add_topic(edit self, name: Str, list: Str) {
  if @topics.has(name) {
    fail Mistake { message: "there's already a topic named {name}" }
  }

  subscribers = Set.of(@peers(list))
  @topics[words.name(name)] = subscribers
}

fn Script.add_wiring(edit self, line: Int, from: Str, to: Str, latency: Str, pick: Size?) {
  dialers = @peers(from)
  targets = @peers(to)
  @wirings.push(Wiring { line, dialers, targets, latency: words.duration_range(latency), pick })
}

// A node that's listed twice counts once.
fn Script.peers(self, list: Str) -> List<Peer> {
  if list == "all" {
    if @nodes.is_empty() { fail Mistake { message: "no nodes have been declared yet" } }
    return List.filled_by(@nodes.size, position => Peer(position))
  }

  var peers = Set<Peer>()
  words.each_name(list, name => {
    position = @nodes.position(name) else fail Mistake { message: "there's no node named {name}" }
    _ = peers.add(Peer(position))
  })

  peers.keys()
}

fn Script.action(self, at: Duration, verb: Str, nodes: [Peer], rest: [Str]) -> Action {
  match (verb, rest) {
    ("publish", [topic]) => :publish(@topic_of(nodes, topic), none)
    ("publish", [topic, "every", interval]) =>
      :publish(@topic_of(nodes, topic), Repeat { interval: words.period(interval), until: none })
    ("publish", [topic, "every", interval, "until", end]) => {
      until = words.duration(end)
      if until < at { fail expected("a time that isn't before {at}", end) }
      :publish(@topic_of(nodes, topic), Repeat { interval: words.period(interval), until })
    }
    ("lazy", []) => :behave(:lazy(100))
    ("lazy", [share]) => :behave(:lazy(words.percent(share)))
    ("faulty", []) => :behave(:faulty(100))
    ("faulty", [share]) => :behave(:faulty(words.percent(share)))
    ("slow", [delay]) => :behave(:slow(words.duration(delay)))
    ("honest", []) => :behave(:honest)
    ("disconnect", []) => :disconnect
    ("reconnect", []) => :reconnect
    ("cut", [list]) => :cut(Set.of(@peers(list)))
    ("restore", [list]) => :restore(Set.of(@peers(list)))
    ("show", []) => :show
    else => fail misuse(
      verb,
      "publish, lazy, slow, faulty, honest, disconnect, reconnect, cut, restore or show",
    )
  }
}

fn Script.topic_of(self, publishers: [Peer], name: Str) -> Topic {
  topic =
    Topic(@topics.position(name) else fail Mistake { message: "there's no topic named {name}" })
  if publishers.first_where(peer => not @subscribers(topic).has(peer)) is some(outsider) {
    fail Mistake { message: "{@node_name(outsider)} doesn't subscribe to {name}" }
  }

  topic
}

fn apply_setting(edit tuning: Tuning, name: Str, value: Str) {
  match name {
    "mesh-size" => tuning.mesh_size = words.count(value)
    "mesh-max" => tuning.mesh_max = words.count(value)
    "mesh-own" => tuning.mesh_own = words.count(value)
    "heartbeat" => tuning.heartbeat = words.period(value)
    "deadline" => tuning.deadline = words.period(value)
    "wait" => tuning.wait = words.period(value)
    "gossip" => tuning.gossip = words.duration(value)
    "fade" => tuning.fade =
      FadePercent.of(words.percent(value)) else fail expected("a share below 100%", value)
    "first-credit" => tuning.first_credit = words.weight(value)
    "credit-cap" => tuning.credit_cap = words.weight(value)
    "missed-penalty" => tuning.missed_penalty = words.weight(value)
    "invalid-penalty" => tuning.invalid_penalty = words.weight(value)
    else => fail Mistake { message: "there's no setting named {name}" }
  }
}

// Shows how a known word is used, or else lists the words that could have stood in its place.
fn misuse(word: Str, choices: Str) -> Mistake {
  form: Text = match word {
    "nodes" => "nodes NODES, with commas and no spaces between the names"
    "topic" => "topic NAME NODES"
    "link" => "link NODES NODES LATENCY [pick COUNT]"
    "set" => "set NAME VALUE"
    "run" => "run TIME"
    "at" => "at TIME ACTION NODES"
    "publish" => "at TIME publish NODES TOPIC [every TIME [until TIME]]"
    "lazy" | "faulty" => "at TIME {word} NODES [SHARE]"
    "slow" => "at TIME slow NODES DELAY"
    "honest" | "disconnect" | "reconnect" | "show" => "at TIME {word} NODES"
    "cut" | "restore" => "at TIME {word} NODES NODES"
    else => return expected(choices, word)
  }

  Mistake { message: "write this as: {form}" }
}
