import ./history { Listener, Publication }
import ./ids { Peer }
import ./neighbor { Connection }
import ./node { Dismissal, Invitation }
import ./script
import ./tuning { Points }

const node_names = ["ann", "bob", "cat"]
const topic_names = ["news", "sport"]

type Who = Int where 0 <= it <= 2
type Which = Int where 0 <= it <= 1

fn written(history: History) -> Text {
  plan = script.parse("nodes ann,bob,cat\ntopic news all\ntopic sport all\nrun 45s")
  write(plan, history, true)
}

// Returns the lines of the section whose title begins so, with single spaces between the words.
fn section_lines(report: Str, title: Str) -> List<Text> {
  found = report.split_text("\n\n").first_where(one => one.starts_with(title))
    else panic("no such section")
  found.lines().map(line => line.words().list().join(" "))
}

fn in_points(hundredths: Int) -> Text {
  sign = if hundredths < 0 { "-" } else { "" }
  "{sign}{hundredths.abs() / 100}.{(hundredths.abs() % 100).zero_pad(2)}"
}

// A dismissal, and whether the journal has an invitation just before it. Points are in hundredths.
data Parting {
  second: u8,
  node: Who,
  peer: Who,
  topic: Which,
  reason: Reason,
  credit: u8,
  missed: u8,
  invalid: u8,
  follows_invitation: Bool,
}

fn expect_all_listed(partings: [Parting]) {
  var journal = List<Entry>(), rows = List<Text>()
  for one in partings {
    (at, node, peer, topic) = (1s * one.second, Peer(one.node), Peer(one.peer), Topic(one.topic))
    if one.follows_invitation {
      journal.push(Entry { at, node, decision: :invited(Invitation { peer, topic, score: 0 }) })
    }

    reputation = Reputation {
      credit: Points.units(one.credit),
      missed: Points.units(one.missed),
      invalid: Points.units(one.invalid),
    }

    dismissal = Dismissal { peer, topic, reason: one.reason, reputation, waits_until: at + 25ms }
    journal.push(Entry { at, node, decision: :dismissed(dismissal) })

    who = "{node_names[one.node]} {node_names[one.peer]} {topic_names[one.topic]}"
    amounts = [Int(one.credit), -Int(one.missed), -Int(one.invalid)]
    points = "{in_points(amounts.sum())} {amounts.map(in_points).join(" ")}"
    rows.push("{one.second}.000s {who} {in_words(one.reason)} {points} {one.second}.025s")
  }

  lines = section_lines(written(History { journal }), "Dismissals")
  if partings.is_empty() {
    expect lines == ["Dismissals: none"]
    return
  }

  totals = Reason.all.filter_map(reason => {
    count = partings.count(one => one.reason == reason)
    if count > 0 { "{count} for {in_words(reason)}" } else { none }
  })

  expect lines[0] == "Dismissals: {totals.join(", ")}"
  expect lines[2..] == rows
}

table in_words(reason: Reason) -> Str {
  :invalid_messages => "invalid messages"
  :missed_duties    => "missed duties"
  :surplus          => "overcrowding"
}

test "every dismissal is listed in order, with its own reason and record" (
  partings: List<Parting>,
) {
  expect_all_listed(partings)
}

test "a long list of dismissals isn't cut short, and repeats aren't merged" {
  parting = Parting {
    second: 1,
    node: 0,
    peer: 1,
    topic: 0,
    reason: each(Reason.all),
    credit: 0,
    missed: 0,
    invalid: 0,
    follows_invitation: false,
  }

  expect_all_listed(List.filled(2500, parting))
}

// Of the two listeners, the first has the given role and the second is honest.
fn published(at: Duration, topic: Int, role: Role, delays: (Duration?, Duration?)) -> Publication {
  audience = Map.of_pairs([
    (Peer(1), Listener { role, delay: delays.0 }),
    (Peer(2), Listener { role: :honest, delay: delays.1 }),
  ])
  Publication { at, topic: Topic(topic), publisher: Peer(0), audience }
}

test "coverage has a row for each topic and role, and its timeline counts only honest receivers" {
  report = written(History {
    publications: [
      published(0s, 1, :offline, (none, 7ms)),
      published(2.9s, 0, :honest, (none, 1.5s)),
      published(3s, 0, :faulty, (40ms, 10ms)),
      published(44s, 0, :slow, (2s, none)),
      published(44s, 0, :honest, (20ms, none)),
      published(45s, 1, :lazy, (5ms, none)),
    ],
  })

  expect section_lines(report, "Coverage\n")[2..] == [
    "news honest 3/6 50.0% 0.020s 1.500s",
    "news slow 1/1 100.0% 2.000s 2.000s",
    "news faulty 1/1 100.0% 0.040s 0.040s",
    "sport honest 1/2 50.0% 0.007s 0.007s",
    "sport lazy 1/1 100.0% 0.005s 0.005s",
    "sport offline 0/1 0.0% - -",
  ]

  expect section_lines(report, "Coverage of")[2..] == [
    "0s 66.6% ##########################..............",
    "3s 100.0% ########################################",
    "42s 33.3% #############...........................",
    "45s 0.0% ........................................",
  ]
}

test "with gossip on, its totals follow the coverage, even if there's none" {
  plan = script.parse("set gossip 1us")
  expect write(plan, History { offers: 1204, requests: 1 }, false)
    .contains("\n\nCoverage: none\n\nGossip: 1,204 offers, 1 request\n\nCoverage of")
  expect write(plan, History { offers: 1 }, false).contains("\nGossip: 1 offer, 0 requests\n")
}

test "an invitation or a refusal is listed with its topic" {
  invitation = Invitation { peer: Peer(2), topic: Topic(1), score: 1.5 }
  report = written(History {
    journal: [
      Entry { at: 1s, node: Peer(1), decision: :invited(invitation) },
      Entry { at: 2s, node: Peer(2), decision: :refused(Peer(1), Topic(1), :waiting) },
    ],
  })

  expect section_lines(report, "Invitations")[2..]
    == ["1.000s bob invited cat sport score 1.50", "2.000s cat refused bob sport waiting period"]
}

test "neighbors are shown in the order that they were declared, with each of their meshes" {
  var partner = Neighbor()
  partner.gain_link(Connection { is_dialed: true, topics: Frozen.of(Set.of([Topic(0), Topic(1)])) })
  partner.admit(Topic(1), 0s)
  partner.keep_out(Topic(0), 5s)
  neighbors = Map.of_pairs([(Peer(2), partner), (Peer(1), Neighbor())])
  report = written(History { snapshots: [Snapshot { at: 1s, node: Peer(0), neighbors }] })
  expect section_lines(report, "Neighbors of ann")[2..] == [
    "bob 0.00 0.00 0.00 0.00 0 down -",
    "cat 0.00 0.00 0.00 0.00 0 dialed in sport, out of news until 5.000s",
  ]
}

test "a wait is shown until the moment that it ends" {
  var neighbor = Neighbor()
  neighbor.keep_out(Topic(0), 5s)
  plan = script.parse("nodes ann\ntopic news all")
  expect memberships(plan, neighbor, 5s - 1us) == "out of news until 5.000s"
  expect memberships(plan, neighbor, 5s) == "-"
}
