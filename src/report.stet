// Writes up a run for the person who scripted it.
import unicode { Align }
import ./coverage { Tally }
import ./history { Entry, History, Role, Snapshot }
import ./ids { Topic }
import ./neighbor { Neighbor }
import ./node { Reason }
import ./reputation { Reputation }
import ./script { Script }

const timeline_rows = 20
const bar_width = 40

pub fn write(script: Script, history: History, lists_invitations: Bool) -> Text {
  nodes = script.nodes.size.with_noun("node", "nodes")
  messages = history.publications.size.with_noun("message", "messages")
  var sections: List<Text> = ["{nodes}, {messages}, {script.length}\n"]
  sections.push(coverage_table(script, history))
  if script.tuning.has_gossip() { sections.push(gossip_totals(history)) }
  sections.push(timeline(script, history))
  sections.push(dismissals(script, history.journal))
  if lists_invitations { sections.push(invitations(script, history.journal)) }
  for snapshot in history.snapshots { sections.push(neighbor_table(script, snapshot)) }
  sections.join("\n")
}

// The first row holds the headings. Each letter of `layout` aligns a column, l for left or r for
// right.
fn section(title: Str, layout: Str, rows: [List<Text>]) -> Text {
  if rows.size == 1 { return "{title}: none\n" }
  alignments = layout.bytes.map(letter => if letter == 'r' { Align.right } else { Align.left })
  "{title}\n{unicode.format_table(rows, alignments)}"
}

// A column's name is its heading.
table CoverageColumn | layout: Str {
  topic              | "l"
  receivers          | "l"
  delivered          | "r"
  coverage           | "r"
  fetched            | "r"
  median             | "r"
  slowest            | "r"
}

fn coverage_table(script: Script, history: History) -> Text {
  columns = CoverageColumn.all.filter(column => column != :fetched or script.tuning.has_gossip())
  tallies = coverage.by_topic_and_role(history.publications)
  var rows: List<List<Text>> = [columns.map(column => column.name)]
  for position in 0..script.topics.size {
    topic = Topic(position)
    for role in Role.all {
      tally = tallies.get((topic, role)) else continue
      rows.push(columns.map(column => coverage_cell(column, script.topic_name(topic), role, tally)))
    }
  }

  section("Coverage", columns.map(column => column.layout).join(""), rows)
}

fn coverage_cell(column: CoverageColumn, topic_name: Str, role: Role, tally: Tally) -> Text {
  match column {
    :topic => topic_name
    :receivers => role.name
    :delivered => "{tally.delays.size}/{tally.expected}"
    :coverage => percentage(tally)
    :fetched => "{tally.fetched}"
    :median => tally.median_delay().map(seconds) else "-"
    :slowest => tally.delays.max().map(seconds) else "-"
  }
}

fn gossip_totals(history: History) -> Text {
  offers = history.offers.with_noun("offer", "offers")
  requests = history.requests.with_noun("request", "requests")
  "Gossip: {offers}, {requests}\n"
}

fn timeline(script: Script, history: History) -> Text {
  period = max((script.length / timeline_rows).round_up(1s), 1s)
  var rows: List<List<Text>> = [["from", "coverage"]]
  for start, tally in coverage.over_time(history.publications, period) {
    filled = tally.share(bar_width) else panic("a period is only listed if it has a listener")
    rows.push(["{start}", percentage(tally), "#".repeat(filled).pad_end(bar_width, '.')])
  }

  section("Coverage of honest receivers, by time of publishing", "rrl", rows)
}

fn dismissals(script: Script, journal: [Entry]) -> Text {
  var rows: List<List<Text>> = [
    ["time", "node", "dismissed", "topic", "reason"] + score_headings + ["waits until"],
  ]
  var counts = Map<Reason, Int>()
  for entry in journal {
    :dismissed(dismissal) = entry.decision else continue
    counts.increment(dismissal.reason)
    what: List<Text> = [
      seconds(entry.at),
      script.node_name(entry.node),
      script.node_name(dismissal.peer),
      script.topic_name(dismissal.topic),
      dismissal.reason.text,
    ]

    rows.push(what + score_cells(dismissal.reputation) + [seconds(dismissal.waits_until)])
  }

  totals = Reason.all.filter_map(reason => "{try counts.get(reason)} for {reason.text}")
  title = if totals.is_empty() { "Dismissals" } else { "Dismissals: {totals.join(", ")}" }
  section(title, "rllllrrrrr", rows)
}

fn invitations(script: Script, journal: [Entry]) -> Text {
  var rows: List<List<Text>> = [["time", "node", "decision", "neighbor", "topic", "grounds"]]
  for entry in journal {
    (verb, peer, topic, grounds) = match entry.decision {
      :invited(one) => ("invited", one.peer, one.topic, "score {one.score}")
      :refused(from, about, refusal) => ("refused", from, about, "{refusal.text}")
      :dismissed(_) => continue
    }

    rows.push([
      seconds(entry.at),
      script.node_name(entry.node),
      verb,
      script.node_name(peer),
      script.topic_name(topic),
      grounds,
    ])
  }

  section("Invitations and refusals", "r", rows)
}

fn neighbor_table(script: Script, snapshot: Snapshot) -> Text {
  var rows: List<List<Text>> = [["neighbor"] + score_headings + ["firsts", "link", "meshes"]]
  for peer in snapshot.neighbors.keys().sorted() {
    neighbor = snapshot.neighbors[peer]
    link = match neighbor.connection {
      some(connection) => if connection.is_dialed { "dialed" } else { "accepted" }
      none => "down"
    }

    var row: List<Text> = [script.node_name(peer)]
    row += score_cells(neighbor.reputation)
    row += ["{neighbor.first_deliveries}", link, memberships(script, neighbor, snapshot.at)]
    rows.push(row)
  }

  title = "Neighbors of {script.node_name(snapshot.node)} at {snapshot.at}"
  section(title, "lrrrrr", rows)
}

fn memberships(script: Script, neighbor: Neighbor, now: Duration) -> Text {
  var notes = neighbor.partner_since.map((topic, _) => "in {script.topic_name(topic)}")
  for topic, until in neighbor.waits_until {
    if now < until {
      notes.push("out of {script.topic_name(topic)} until {seconds(until)}")
    }
  }

  if notes.is_empty() { "-" } else { notes.join(", ") }
}

const score_headings: List<Text> = ["score", "credit", "missed", "invalid"]

fn score_cells(reputation: Reputation) -> List<Text> {
  ["{reputation.score()}", "{reputation.credit}", "{-reputation.missed}", "{-reputation.invalid}"]
}

fn percentage(tally: Tally) -> Text {
  tenths = tally.share(1000) else return "-"
  "{tenths / 10}.{tenths % 10}%"
}

fn seconds(time: Duration) -> Text { "{time.ms() / 1000}.{(time.ms() % 1000).zero_pad(3)}s" }
