// These tests run the real main on a simulated machine.
import server/scenarios { CommandResult, run_command, start_command }

// The heartbeats of ann, bob and cat come 0s, 0.3s and 0.6s into each 0.9s.
const lazy_middle = """
  nodes ann,bob,cat
  topic news all
  link bob ann,cat 20ms
  set heartbeat 900ms
  at 1s publish ann news every 1s
  at 1.5s lazy bob
  run 3s
  """

const lazy_middle_report = """
  3 nodes, 3 messages, 3s

  Coverage
  topic  receivers  delivered  coverage  median  slowest
  news   honest           2/4     50.0%  0.020s   0.040s
  news   lazy             1/2     50.0%  0.020s   0.020s

  Coverage of honest receivers, by time of publishing
  from  coverage
    1s    100.0%  ########################################
    2s      0.0%  ........................................
    3s      0.0%  ........................................

  Dismissals: 1 for missed duties
    time  node  dismissed  topic  reason         score  credit  missed  invalid  waits until
  2.700s  ann   bob        news   missed duties  -2.00    0.00   -2.00     0.00      12.700s

  """

fn with_tool(scene: fn()) {
  scenarios.run(main, autostart: false, files: [("lazy.mesh", lazy_middle)], scene)
}

test "reports coverage and dismissals, from a file or standard input" with scenarios {
  with_tool(() => {
    expect run_command("lazy.mesh") == CommandResult { stdout: lazy_middle_report }
    expect run_command("", input: lazy_middle) == CommandResult { stdout: lazy_middle_report }
  })
}

test "an empty script has an empty report" with scenarios {
  stdout = """
    0 nodes, 0 messages, 60s

    Coverage: none

    Coverage of honest receivers, by time of publishing: none

    Dismissals: none

    """
  with_tool(() => {
    expect run_command("", input: "") == CommandResult { stdout }
  })
}

test "the seed decides the run" with scenarios {
  input = "nodes n1..n9\ntopic t all\nlink all all 1ms..90ms pick 2\nat 2s publish all t\nrun 3s"
  with_tool(() => {
    expect run_command("--seed 1", input: input) == run_command("", input: input)
    expect run_command("--seed 2", input: input) != run_command("", input: input)
  })
}

test "the whole of the seed reaches the network" (seed: Int) with scenarios {
  input = "nodes n1..n9\ntopic t all\nlink all all 1ms..90ms pick 2\nat 2s publish all t\nrun 3s"
  plan = script.parse(input)
  stdout = report.write(plan, network.run(plan, seed, _ => {}), true)
  with_tool(() => {
    expect run_command("--invitations --seed={seed}", input: input) == CommandResult { stdout }
  })
}

test "each kind of failure has its message and exit code" with scenarios {
  with_tool(() => {
    expect run_command("", input: "nodes a\nat 1s lazy b")
      == CommandResult { exit_code: 1, stderr: "meshes: line 2: there's no node named b\n" }
    expect run_command("x")
      == CommandResult { exit_code: 2, stderr: "meshes: \"x\": no such file or folder\n" }
    expect run_command("--seed many").exit_code == 2
  })
}

test "a reader that goes away ends the tool with 141" with scenarios {
  with_tool(() => {
    process = start_command("lazy.mesh")
    process.close_output()
    expect process.wait_for_exit(1m) == 141
  })
}

test "shows invitations, and what a node remembers across a reconnection" with scenarios {
  input = """
    nodes ann,bob,cat
    topic news all
    link bob ann 20ms
    link ann cat 20ms
    set heartbeat 900ms
    set wait 2s
    at 1s faulty bob
    at 1s publish bob,cat news
    at 2s disconnect bob
    at 2.5s show ann
    at 3s reconnect bob
    at 3s show ann
    run 4s
    """
  ending = """
    Invitations and refusals
      time  node  decision  neighbor  topic  grounds
    0.000s  ann   invited   cat       news   score 0.00
    0.000s  ann   invited   bob       news   score 0.00
    3.900s  bob   invited   ann       news   score 0.80
    3.920s  ann   refused   bob       news   negative score

    Neighbors of ann at 2.5s
    neighbor   score  credit  missed  invalid  firsts  link    meshes
    bob       -19.00    0.00    0.00   -19.00       0  down    out of news until 3.800s
    cat         0.95    0.95    0.00     0.00       1  dialed  in news

    Neighbors of ann at 3s
    neighbor   score  credit  missed  invalid  firsts  link      meshes
    bob       -18.05    0.00    0.00   -18.05       0  accepted  out of news until 3.800s
    cat         0.90    0.90    0.00     0.00       1  dialed    in news

    """
  with_tool(() => {
    stdout = run_command("--invitations", input: input).stdout
    expect stdout.last_bytes(ending.size) == ending
    expect not run_command("", input: input).stdout.contains("Invitations")
  })
}

fn expect_report(arguments: Str, input: Str, stdout: Str) {
  with_tool(() => {
    expect run_command(arguments, input: input) == CommandResult { stdout }
  })
}

test "a publisher that drops out with a copy on its way takes its partner back" with scenarios {
  input = """
    nodes ann,bob
    topic news all
    link ann bob 20ms
    at 2s publish ann news every 1s
    at 2010ms disconnect ann
    at 2900ms reconnect ann
    at 6s show ann
    run 6s
    """
  stdout = """
    2 nodes, 5 messages, 6s

    Coverage
    topic  receivers  delivered  coverage  median  slowest
    news   honest           3/5     60.0%  0.020s   0.020s

    Coverage of honest receivers, by time of publishing
    from  coverage
      2s      0.0%  ........................................
      3s      0.0%  ........................................
      4s    100.0%  ########################################
      5s    100.0%  ########################################
      6s    100.0%  ########################################

    Dismissals: none

    Invitations and refusals
      time  node  decision  neighbor  topic  grounds
    0.000s  ann   invited   bob       news   score 0.00
    3.000s  ann   invited   bob       news   score 0.00

    Neighbors of ann at 6s
    neighbor  score  credit  missed  invalid  firsts  link    meshes
    bob        0.00    0.00    0.00     0.00       0  dialed  in news

    """
  expect_report("--invitations", input, stdout)
}

test "a bad partner that leaves is dismissed, and waits as long as if it had stayed"
    with scenarios {
  input = """
    nodes ann,bob
    topic news all
    link ann bob 20ms
    set wait 50s
    set fade 50%
    at 2s faulty bob
    at 2100ms publish bob news
    at 2200ms honest bob
    at 2500ms disconnect bob
    at 13s reconnect bob
    at 15s show ann
    run 15s
    """
  stdout = """
    2 nodes, 1 message, 15s

    Coverage
    topic  receivers  delivered  coverage  median  slowest
    news   honest           0/1      0.0%       -        -

    Coverage of honest receivers, by time of publishing
    from  coverage
      2s      0.0%  ........................................

    Dismissals: 1 for invalid messages
      time  node  dismissed  topic  reason             score  credit  missed  invalid  waits until
    3.000s  ann   bob        news   invalid messages  -10.00    0.00    0.00   -10.00      53.000s

    Invitations and refusals
       time  node  decision  neighbor  topic  grounds
     0.000s  ann   invited   bob       news   score 0.00
    13.500s  bob   invited   ann       news   score 0.00
    13.520s  ann   refused   bob       news   waiting period

    Neighbors of ann at 15s
    neighbor  score  credit  missed  invalid  firsts  link    meshes
    bob        0.00    0.00    0.00     0.00       0  dialed  out of news until 63.520s

    """
  expect_report("--invitations", input, stdout)
}

test "a lazy partner that leaves is dismissed once its duty is overdue" with scenarios {
  input = """
    nodes ann,bob
    topic news all
    link ann bob 20ms
    at 2s lazy bob
    at 2600ms publish ann news
    at 2700ms disconnect bob
    at 5s show ann,bob
    run 5s
    """
  stdout = """
    2 nodes, 1 message, 5s

    Coverage
    topic  receivers  delivered  coverage  median  slowest
    news   lazy             1/1    100.0%  0.020s   0.020s

    Coverage of honest receivers, by time of publishing: none

    Dismissals: 1 for missed duties
      time  node  dismissed  topic  reason         score  credit  missed  invalid  waits until
    4.000s  ann   bob        news   missed duties  -2.00    0.00   -2.00     0.00      14.000s

    Neighbors of ann at 5s
    neighbor  score  credit  missed  invalid  firsts  link  meshes
    bob       -2.00    0.00   -2.00     0.00       0  down  out of news until 14.000s

    Neighbors of bob at 5s
    neighbor  score  credit  missed  invalid  firsts  link  meshes
    ann        0.90    0.90    0.00     0.00       1  down  -

    """
  expect_report("", input, stdout)
}

test "an offline node dismisses for an overdue duty, but not for one that it forgave"
    with scenarios {
  input = """
    nodes ann,bob,cat,dan
    topic news ann,bob
    topic sport cat,dan
    link ann bob 20ms
    link cat dan 20ms
    at 2s lazy bob,dan
    at 2100ms publish ann news
    at 2100ms publish cat sport
    at 2600ms disconnect ann
    at 2601ms disconnect cat
    at 5s show ann,cat
    run 5s
    """
  stdout = """
    4 nodes, 2 messages, 5s

    Coverage
    topic  receivers  delivered  coverage  median  slowest
    news   lazy             1/1    100.0%  0.020s   0.020s
    sport  lazy             1/1    100.0%  0.020s   0.020s

    Coverage of honest receivers, by time of publishing: none

    Dismissals: 1 for missed duties
      time  node  dismissed  topic  reason         score  credit  missed  invalid  waits until
    3.500s  cat   dan        sport  missed duties  -2.00    0.00   -2.00     0.00      13.500s

    Neighbors of ann at 5s
    neighbor  score  credit  missed  invalid  firsts  link  meshes
    bob        0.00    0.00    0.00     0.00       0  down  -

    Neighbors of cat at 5s
    neighbor  score  credit  missed  invalid  firsts  link  meshes
    dan       -1.90    0.00   -1.90     0.00       0  down  out of sport until 13.500s

    """
  expect_report("", input, stdout)
}

test "a bad partner that's soon back is dismissed from each mesh, and is told" with scenarios {
  input = """
    nodes ann,bob
    topic news all
    topic sport all
    link ann bob 20ms
    at 2s faulty bob
    at 2100ms publish bob news
    at 2200ms disconnect bob
    at 2600ms reconnect bob
    at 5s show bob
    run 5s
    """
  stdout = """
    2 nodes, 1 message, 5s

    Coverage
    topic  receivers  delivered  coverage  median  slowest
    news   honest           0/1      0.0%       -        -

    Coverage of honest receivers, by time of publishing
    from  coverage
      2s      0.0%  ........................................

    Dismissals: 2 for invalid messages
      time  node  dismissed  topic  reason             score  credit  missed  invalid  waits until
    3.000s  ann   bob        news   invalid messages  -19.00    0.00    0.00   -19.00      13.000s
    3.000s  ann   bob        sport  invalid messages  -19.00    0.00    0.00   -19.00      13.000s

    Invitations and refusals
      time  node  decision  neighbor  topic  grounds
    0.000s  ann   invited   bob       news   score 0.00
    0.000s  ann   invited   bob       sport  score 0.00

    Neighbors of bob at 5s
    neighbor  score  credit  missed  invalid  firsts  link      meshes
    ann        0.00    0.00    0.00     0.00       0  accepted  out of news until 13.020s, out of sport until 13.020s

    """
  expect_report("--invitations", input, stdout)
}

test "a slow node that turns honest sends what it holds at once, and is quick from then on"
    with scenarios {
  input = """
    nodes ann,bob
    topic news all
    link ann bob 20ms
    at 2s slow ann 1h
    at 3s publish ann news every 1s
    at 4500ms honest ann
    run 6s
    """
  stdout = """
    2 nodes, 4 messages, 6s

    Coverage
    topic  receivers  delivered  coverage  median  slowest
    news   honest           4/4    100.0%  0.020s   1.520s

    Coverage of honest receivers, by time of publishing
    from  coverage
      3s    100.0%  ########################################
      4s    100.0%  ########################################
      5s    100.0%  ########################################
      6s    100.0%  ########################################

    Dismissals: none

    """
  expect_report("", input, stdout)
}

test "a copy that leaves sooner than planned has its deadline sooner too" with scenarios {
  input = """
    nodes ann,bob
    topic news all
    link ann bob 20ms
    at 2s lazy bob
    at 2s slow ann 1h
    at 3s publish ann news
    at 4s slow ann 1s
    run 8s
    """
  stdout = """
    2 nodes, 1 message, 8s

    Coverage
    topic  receivers  delivered  coverage  median  slowest
    news   lazy             1/1    100.0%  2.020s   2.020s

    Coverage of honest receivers, by time of publishing: none

    Dismissals: 1 for missed duties
      time  node  dismissed  topic  reason         score  credit  missed  invalid  waits until
    6.000s  ann   bob        news   missed duties  -2.00    0.00   -2.00     0.00      16.000s

    """
  expect_report("", input, stdout)
}

test "a former partner that's invited and refuses is still dismissed" with scenarios {
  input = """
    nodes ann,cat,bob
    topic news all
    link ann bob 20ms
    link cat bob 20ms
    set mesh-size 1
    set mesh-max 1
    set mesh-own 1
    set deadline 3s
    set gossip 0s
    at 0s disconnect cat
    at 2s lazy bob
    at 2100ms publish ann news
    at 2200ms disconnect bob
    at 3100ms reconnect cat,bob
    at 7s show ann
    run 7s
    """
  stdout = """
    3 nodes, 1 message, 7s

    Coverage
    topic  receivers  delivered  coverage  median  slowest
    news   lazy             1/1    100.0%  0.020s   0.020s
    news   offline          0/1      0.0%       -        -

    Coverage of honest receivers, by time of publishing: none

    Dismissals: 1 for missed duties
      time  node  dismissed  topic  reason         score  credit  missed  invalid  waits until
    6.000s  ann   bob        news   missed duties  -2.00    0.00   -2.00     0.00      16.000s

    Invitations and refusals
      time  node  decision  neighbor  topic  grounds
    0.000s  ann   invited   bob       news   score 0.00
    3.333s  cat   invited   bob       news   score 0.00
    4.000s  ann   invited   bob       news   score 0.00
    4.020s  bob   refused   ann       news   mesh full

    Neighbors of ann at 7s
    neighbor  score  credit  missed  invalid  firsts  link    meshes
    bob       -2.00    0.00   -2.00     0.00       0  dialed  out of news until 16.000s

    """
  expect_report("--invitations", input, stdout)
}

test "a node that a full mesh refused fetches the message" with scenarios {
  input = """
    nodes hub,bob,cat
    topic news all
    link hub bob 20ms
    link cat hub 30ms
    set mesh-size 1
    set mesh-max 1
    set mesh-own 1
    set gossip 3s
    at 2100ms publish bob news
    at 6s show cat
    run 6s
    """
  stdout = """
    3 nodes, 1 message, 6s

    Coverage
    topic  receivers  delivered  coverage  fetched  median  slowest
    news   honest           2/2    100.0%        1  0.020s   0.990s

    Gossip: 12 offers, 1 request

    Coverage of honest receivers, by time of publishing
    from  coverage
      2s    100.0%  ########################################

    Dismissals: none

    Invitations and refusals
      time  node  decision  neighbor  topic  grounds
    0.000s  hub   invited   bob       news   score 0.00
    0.666s  cat   invited   hub       news   score 0.00
    0.696s  hub   refused   cat       news   mesh full

    Neighbors of cat at 6s
    neighbor  score  credit  missed  invalid  firsts  link    meshes
    hub        0.85    0.85    0.00     0.00       1  dialed  out of news until 10.726s

    """
  expect_report("--invitations", input, stdout)
}

test "a node fetches a message that exposes its lazy partner" with scenarios {
  input = """
    nodes ann,bob,cat
    topic news all
    link ann bob 20ms
    link cat ann 30ms
    set mesh-size 1
    set mesh-max 1
    set mesh-own 1
    set gossip 3s
    set wait 1s
    at 2s lazy bob
    at 2100ms publish cat news
    at 5s show ann
    run 5s
    """
  stdout = """
    3 nodes, 1 message, 5s

    Coverage
    topic  receivers  delivered  coverage  fetched  median  slowest
    news   honest           1/1    100.0%        1  0.656s   0.656s
    news   lazy             1/1    100.0%        0  0.676s   0.676s

    Gossip: 9 offers, 1 request

    Coverage of honest receivers, by time of publishing
    from  coverage
      2s    100.0%  ########################################

    Dismissals: 1 for missed duties
      time  node  dismissed  topic  reason         score  credit  missed  invalid  waits until
    4.000s  ann   bob        news   missed duties  -2.00    0.00   -2.00     0.00       5.000s

    Neighbors of ann at 5s
    neighbor  score  credit  missed  invalid  firsts  link      meshes
    bob       -2.00    0.00   -2.00     0.00       0  dialed    -
    cat        0.90    0.90    0.00     0.00       1  accepted  in news

    """
  expect_report("", input, stdout)
}

test "a node may ask several neighbors, and only the first earns credit" with scenarios {
  input = """
    nodes ann,bob,cat,dan
    topic news all
    link ann bob,cat 20ms
    link dan bob 200ms
    link dan cat 100ms
    set mesh-size 0
    set mesh-max 0
    set mesh-own 0
    set gossip 3s
    at 1500ms publish ann news
    at 6s show dan
    run 6s
    """
  stdout = """
    4 nodes, 1 message, 6s

    Coverage
    topic  receivers  delivered  coverage  fetched  median  slowest
    news   honest           3/3    100.0%        3  0.560s   1.300s

    Gossip: 24 offers, 4 requests

    Coverage of honest receivers, by time of publishing
    from  coverage
      1s    100.0%  ########################################

    Dismissals: none

    Neighbors of dan at 6s
    neighbor  score  credit  missed  invalid  firsts  link    meshes
    bob        0.00    0.00    0.00     0.00       0  dialed  -
    cat        0.85    0.85    0.00     0.00       1  dialed  -

    """
  expect_report("", input, stdout)
}

test "a lazy node answers only for its own messages" with scenarios {
  input = """
    nodes ann,bob,cat
    topic news all
    link bob ann,cat 20ms
    set mesh-size 0
    set mesh-max 0
    set mesh-own 0
    set gossip 3s
    at 1s lazy bob
    at 1s publish ann news
    at 1100ms publish bob news
    at 3500ms publish ann news
    at 6s show ann,cat
    run 6s
    """
  stdout = """
    3 nodes, 3 messages, 6s

    Coverage
    topic  receivers  delivered  coverage  fetched  median  slowest
    news   honest           2/4     50.0%        2  0.293s   0.293s
    news   lazy             1/2     50.0%        1  0.060s   0.060s

    Gossip: 8 offers, 4 requests

    Coverage of honest receivers, by time of publishing
    from  coverage
      1s     66.6%  ##########################..............
      3s      0.0%  ........................................

    Dismissals: none

    Neighbors of ann at 6s
    neighbor  score  credit  missed  invalid  firsts  link      meshes
    bob       -0.91    0.80   -1.71     0.00       1  accepted  -

    Neighbors of cat at 6s
    neighbor  score  credit  missed  invalid  firsts  link      meshes
    bob       -0.95    0.76   -1.71     0.00       1  accepted  -

    """
  expect_report("", input, stdout)
}

test "a faulty node's answer is rubbish, and meets no duty" with scenarios {
  input = """
    nodes ann,bob,cat,dan
    topic news all
    link ann bob,cat 20ms
    link dan bob,cat 30ms
    set mesh-size 0
    set mesh-max 0
    set mesh-own 0
    set gossip 3s
    at 1s faulty bob
    at 1500ms publish ann news every 2s until 4s
    at 6s show dan
    run 6s
    """
  stdout = """
    4 nodes, 2 messages, 6s

    Coverage
    topic  receivers  delivered  coverage  fetched  median  slowest
    news   honest           4/4    100.0%        4  0.560s   1.090s
    news   faulty           2/2    100.0%        2  0.560s   0.560s

    Gossip: 30 offers, 7 requests

    Coverage of honest receivers, by time of publishing
    from  coverage
      1s    100.0%  ########################################
      3s    100.0%  ########################################

    Dismissals: none

    Neighbors of dan at 6s
    neighbor   score  credit  missed  invalid  firsts  link    meshes
    bob       -18.08    0.00   -1.80   -16.28       0  dialed  -
    cat         1.71    1.71    0.00     0.00       2  dialed  -

    """
  expect_report("", input, stdout)
}

test "a node that's back fetches just what's still offered" with scenarios {
  input = """
    nodes ann,bob
    topic news all
    link ann bob 20ms
    set gossip 2s
    at 1500ms disconnect bob
    at 3s publish ann news
    at 3001ms publish ann news
    at 4900ms reconnect bob
    at 7s show bob
    run 7s
    """
  stdout = """
    2 nodes, 2 messages, 7s

    Coverage
    topic  receivers  delivered  coverage  fetched  median  slowest
    news   offline          1/2     50.0%        1  2.059s   2.059s

    Gossip: 3 offers, 1 request

    Coverage of honest receivers, by time of publishing: none

    Dismissals: none

    Neighbors of bob at 7s
    neighbor  score  credit  missed  invalid  firsts  link      meshes
    ann        0.90    0.90    0.00     0.00       1  accepted  in news

    """
  expect_report("", input, stdout)
}

test "a slow neighbor isn't asked again while its duty is open" with scenarios {
  input = """
    nodes ann,bob
    topic news all
    link ann bob 20ms
    set mesh-size 0
    set mesh-max 0
    set mesh-own 0
    set gossip 3s
    set deadline 5s
    at 1s slow ann 4s
    at 1s publish ann news
    at 12s show ann,bob
    run 12s
    """
  stdout = """
    2 nodes, 1 message, 12s

    Coverage
    topic  receivers  delivered  coverage  fetched  median  slowest
    news   honest           1/1    100.0%        1  8.060s   8.060s

    Gossip: 6 offers, 1 request

    Coverage of honest receivers, by time of publishing
    from  coverage
      1s    100.0%  ########################################

    Dismissals: none

    Neighbors of ann at 12s
    neighbor  score  credit  missed  invalid  firsts  link    meshes
    bob        0.00    0.00    0.00     0.00       0  dialed  -

    Neighbors of bob at 12s
    neighbor  score  credit  missed  invalid  firsts  link      meshes
    ann        0.85    0.85    0.00     0.00       1  accepted  -

    """
  expect_report("", input, stdout)
}

test "a split shows as a dip for honest receivers, and ends when it's healed" with scenarios {
  input = """
    nodes ann,bob,cat,dan
    topic news all
    link ann bob 20ms
    link bob cat 30ms
    link cat dan 10ms
    at 1100ms publish ann news every 1s until 8s
    at 2900ms cut ann,bob cat,dan
    at 5900ms restore ann,bob cat,dan
    at 4s show bob
    run 9s
    """
  stdout = """
    4 nodes, 7 messages, 9s

    Coverage
    topic  receivers  delivered  coverage  median  slowest
    news   honest         13/21     61.9%  0.020s   0.060s

    Coverage of honest receivers, by time of publishing
    from  coverage
      1s    100.0%  ########################################
      2s    100.0%  ########################################
      3s     33.3%  #############...........................
      4s     33.3%  #############...........................
      5s     33.3%  #############...........................
      6s     33.3%  #############...........................
      7s    100.0%  ########################################

    Dismissals: none

    Invitations and refusals
      time  node  decision  neighbor  topic  grounds
    0.000s  ann   invited   bob       news   score 0.00
    0.250s  bob   invited   cat       news   score 0.00
    0.500s  cat   invited   dan       news   score 0.00
    6.250s  bob   invited   cat       news   score 0.00

    Neighbors of bob at 4s
    neighbor  score  credit  missed  invalid  firsts  link      meshes
    ann        2.70    2.70    0.00     0.00       3  accepted  in news
    cat        0.00    0.00    0.00     0.00       0  down      -

    """
  expect_report("--invitations", input, stdout)
}

test "after a split heals, gossip fetches what's still offered" with scenarios {
  input = """
    nodes ann,bob,cat,dan
    topic news all
    link ann bob 20ms
    link bob cat 30ms
    link cat dan 10ms
    at 1100ms publish ann news every 1s until 8s
    at 2900ms cut ann,bob cat,dan
    at 5900ms restore ann,bob cat,dan
    set gossip 2s
    at 9s show cat
    run 9s
    """
  stdout = """
    4 nodes, 7 messages, 9s

    Coverage
    topic  receivers  delivered  coverage  fetched  median  slowest
    news   honest         17/21     80.9%        2  0.050s   1.250s

    Gossip: 38 offers, 2 requests

    Coverage of honest receivers, by time of publishing
    from  coverage
      1s    100.0%  ########################################
      2s    100.0%  ########################################
      3s     33.3%  #############...........................
      4s     33.3%  #############...........................
      5s    100.0%  ########################################
      6s    100.0%  ########################################
      7s    100.0%  ########################################

    Dismissals: none

    Neighbors of cat at 9s
    neighbor  score  credit  missed  invalid  firsts  link      meshes
    bob        3.96    3.96    0.00     0.00       5  accepted  in news
    dan        0.00    0.00    0.00     0.00       0  dialed    in news

    """
  expect_report("", input, stdout)
}

test "a message goes around a cut link" with scenarios {
  input = """
    nodes ann,bob,cat
    topic news all
    link ann bob,cat 20ms
    link bob cat 30ms
    at 2s cut cat ann
    at 2100ms publish ann news
    at 3s show ann,cat
    run 3s
    """
  stdout = """
    3 nodes, 1 message, 3s

    Coverage
    topic  receivers  delivered  coverage  median  slowest
    news   honest           2/2    100.0%  0.020s   0.050s

    Coverage of honest receivers, by time of publishing
    from  coverage
      2s    100.0%  ########################################

    Dismissals: none

    Neighbors of ann at 3s
    neighbor  score  credit  missed  invalid  firsts  link    meshes
    bob        0.00    0.00    0.00     0.00       0  dialed  in news
    cat        0.00    0.00    0.00     0.00       0  down    -

    Neighbors of cat at 3s
    neighbor  score  credit  missed  invalid  firsts  link      meshes
    ann        0.00    0.00    0.00     0.00       0  down      -
    bob        0.95    0.95    0.00     0.00       1  accepted  in news

    """
  expect_report("", input, stdout)
}

test "a link is up only while it isn't cut and both ends are online" with scenarios {
  input = """
    nodes ann,bob,cat
    topic news all
    link ann bob,cat 20ms
    at 1500ms disconnect bob,cat
    at 2s cut all all
    at 2500ms reconnect bob
    at 2500ms restore ann cat
    at 3s show ann
    at 3500ms restore bob ann
    at 3500ms reconnect cat
    at 5s show ann
    run 5s
    """
  stdout = """
    3 nodes, 0 messages, 5s

    Coverage: none

    Coverage of honest receivers, by time of publishing: none

    Dismissals: none

    Neighbors of ann at 3s
    neighbor  score  credit  missed  invalid  firsts  link  meshes
    bob        0.00    0.00    0.00     0.00       0  down  -
    cat        0.00    0.00    0.00     0.00       0  down  -

    Neighbors of ann at 5s
    neighbor  score  credit  missed  invalid  firsts  link    meshes
    bob        0.00    0.00    0.00     0.00       0  dialed  in news
    cat        0.00    0.00    0.00     0.00       0  dialed  in news

    """
  expect_report("", input, stdout)
}

test "an invitation is lost with a cut, even if the link is restored at once" with scenarios {
  input = """
    nodes ann,bob
    topic news all
    link ann bob 2s
    set heartbeat 10s
    at 1s cut ann bob
    at 1s restore ann bob
    at 4s show bob
    at 6s restore all all
    at 8s show ann
    run 9s
    """
  stdout = """
    2 nodes, 0 messages, 9s

    Coverage: none

    Coverage of honest receivers, by time of publishing: none

    Dismissals: none

    Invitations and refusals
      time  node  decision  neighbor  topic  grounds
    0.000s  ann   invited   bob       news   score 0.00
    5.000s  bob   invited   ann       news   score 0.00

    Neighbors of bob at 4s
    neighbor  score  credit  missed  invalid  firsts  link      meshes
    ann        0.00    0.00    0.00     0.00       0  accepted  -

    Neighbors of ann at 8s
    neighbor  score  credit  missed  invalid  firsts  link    meshes
    bob        0.00    0.00    0.00     0.00       0  dialed  in news

    """
  expect_report("--invitations", input, stdout)
}

test "a bad partner is dismissed across a cut, and waits after it's restored" with scenarios {
  input = """
    nodes ann,bob
    topic news all
    link ann bob 20ms
    at 2s faulty bob
    at 2100ms publish bob news
    at 2200ms cut ann bob
    at 2300ms cut bob ann
    at 3600ms restore ann bob
    at 4s show ann,bob
    run 4s
    """
  stdout = """
    2 nodes, 1 message, 4s

    Coverage
    topic  receivers  delivered  coverage  median  slowest
    news   honest           0/1      0.0%       -        -

    Coverage of honest receivers, by time of publishing
    from  coverage
      2s      0.0%  ........................................

    Dismissals: 1 for invalid messages
      time  node  dismissed  topic  reason             score  credit  missed  invalid  waits until
    3.000s  ann   bob        news   invalid messages  -19.00    0.00    0.00   -19.00      13.000s

    Neighbors of ann at 4s
    neighbor   score  credit  missed  invalid  firsts  link    meshes
    bob       -19.00    0.00    0.00   -19.00       0  dialed  out of news until 13.000s

    Neighbors of bob at 4s
    neighbor  score  credit  missed  invalid  firsts  link      meshes
    ann        0.00    0.00    0.00     0.00       0  accepted  -

    """
  expect_report("", input, stdout)
}

test "a cut that names an unknown node is a mistake" with scenarios {
  with_tool(() => {
    expect run_command("", input: "nodes ann,bob\nlink ann bob 20ms\nat 1s cut ann bob,zed\n")
      == CommandResult { exit_code: 1, stderr: "meshes: line 3: there's no node named zed\n" }
  })
}

fn no_link_warning(line: Int) -> Text {
  "meshes: line {line}: this makes no link (two nodes keep the first link that they're given)\n"
}

test "a special link that comes after the general ones gets a warning" with scenarios {
  input = """
    nodes a,b,c
    topic t b,c
    link all all 20ms
    link b c 200ms
    at 2s publish b t
    run 3s
    """
  stdout = """
    3 nodes, 1 message, 3s

    Coverage
    topic  receivers  delivered  coverage  median  slowest
    t      honest           1/1    100.0%  0.020s   0.020s

    Coverage of honest receivers, by time of publishing
    from  coverage
      2s    100.0%  ########################################

    Dismissals: none

    """
  with_tool(() => {
    expect run_command("", input: input) == CommandResult { stdout, stderr: no_link_warning(4) }
  })
}

test "a special link that comes before the general ones is kept" with scenarios {
  input = """
    nodes a,b,c
    topic t b,c
    link b c 200ms
    link all all 20ms
    at 2s publish b t
    run 3s
    """
  stdout = """
    3 nodes, 1 message, 3s

    Coverage
    topic  receivers  delivered  coverage  median  slowest
    t      honest           1/1    100.0%  0.200s   0.200s

    Coverage of honest receivers, by time of publishing
    from  coverage
      2s    100.0%  ########################################

    Dismissals: none

    """
  expect_report("", input, stdout)
}

test "a link that's given again from its other end gets a warning" with scenarios {
  input = """
    nodes a,b
    topic t all
    link a b 20ms
    link b a 20ms
    at 2s publish b t
    at 3s show all
    run 3s
    """
  stdout = """
    2 nodes, 1 message, 3s

    Coverage
    topic  receivers  delivered  coverage  median  slowest
    t      honest           1/1    100.0%  0.020s   0.020s

    Coverage of honest receivers, by time of publishing
    from  coverage
      2s    100.0%  ########################################

    Dismissals: none

    Neighbors of a at 3s
    neighbor  score  credit  missed  invalid  firsts  link    meshes
    b          1.00    1.00    0.00     0.00       1  dialed  in t

    Neighbors of b at 3s
    neighbor  score  credit  missed  invalid  firsts  link      meshes
    a          0.00    0.00    0.00     0.00       0  accepted  in t

    """
  with_tool(() => {
    expect run_command("", input: input) == CommandResult { stdout, stderr: no_link_warning(4) }
  })
}

test "a script with a mistake gets its error, and no warning" with scenarios {
  with_tool(() => {
    expect run_command("", input: "nodes a,b\nlink a b 1ms\nlink a b 2ms\nat 2m lazy a")
      == CommandResult {
        exit_code: 1,
        stderr: "meshes: line 4: this is after the run ends, at 60s\n",
      }
  })
}

type Group = Int where 0 <= it <= 5
type Pick = Int where 0 <= it <= 2
type LinkLines = List<(Group, Group, Pick?)> where it.size <= 8

// Counts the ends of links that the report shows.
fn link_ends(report: Str) -> Int {
  report.lines().count(row => row.contains(" dialed ") or row.contains(" accepted "))
}

// The script grows by a line at a time. That leaves the earlier lines' links as they were.
test "a link line gets a warning just when the network has no more links for it" (
  link_lines: LinkLines,
  seed: u8,
) with scenarios {
  groups = ["a", "b", "a,b", "c,d", "b,c,d", "all"]
  with_tool(() => {
    var input = "nodes a,b,c,d\nat 0s show all\nrun 1ms\n", stderr = "", ends = 0
    for (from, to, pick) in link_lines {
      picking = pick.map(count => "pick {count}") else ""
      input += "# a comment\nlink {groups[from]} {groups[to]} 1ms..9ms {picking}\n"
      outcome = run_command("--seed {seed}", input: input)
      if link_ends(outcome.stdout) == ends { stderr += no_link_warning(input.lines().size) }
      ends = link_ends(outcome.stdout)
      expect outcome.exit_code == 0 and outcome.stderr == stderr
    }
  })
}

test "a message goes to partners in the order of their links, whichever joined first"
    with scenarios {
  input = """
    nodes p,x,y,z
    topic t all
    link p y,x 20ms
    link z x,y 20ms
    link x y 20ms
    link p z 200ms
    at 0s cut p y
    at 2s restore p y
    at 4100ms publish p t every 100ms until 4500ms
    at 5s show z
    run 5s
    """
  stdout = """
    4 nodes, 5 messages, 5s

    Coverage
    topic  receivers  delivered  coverage  median  slowest
    t      honest         15/15    100.0%  0.020s   0.040s

    Coverage of honest receivers, by time of publishing
    from  coverage
      4s    100.0%  ########################################

    Dismissals: none

    Neighbors of z at 5s
    neighbor  score  credit  missed  invalid  firsts  link      meshes
    p          0.00    0.00    0.00     0.00       0  accepted  in t
    x          0.00    0.00    0.00     0.00       0  dialed    in t
    y          4.75    4.75    0.00     0.00       5  dialed    in t

    """
  expect_report("", input, stdout)
}

test "separate pairs keep to their own topics, whatever the order that those were declared in"
    with scenarios {
  input = """
    nodes a1,a2,a3,b1,b2,b3
    link a1 b1 10ms
    link a2 b2 20ms
    link a3 b3 30ms
    link b1 b2 5ms
    topic t3 b3,a3
    topic t1 a1,b1
    topic t2 a2,b2
    at 2s publish a1 t1
    at 2s publish a2 t2
    at 2s publish a3 t3
    at 3s show b1
    run 3s
    """
  stdout = """
    6 nodes, 3 messages, 3s

    Coverage
    topic  receivers  delivered  coverage  median  slowest
    t3     honest           1/1    100.0%  0.030s   0.030s
    t1     honest           1/1    100.0%  0.010s   0.010s
    t2     honest           1/1    100.0%  0.020s   0.020s

    Coverage of honest receivers, by time of publishing
    from  coverage
      2s    100.0%  ########################################

    Dismissals: none

    Invitations and refusals
      time  node  decision  neighbor  topic  grounds
    0.000s  a1    invited   b1        t1     score 0.00
    0.166s  a2    invited   b2        t2     score 0.00
    0.333s  a3    invited   b3        t3     score 0.00

    Neighbors of b1 at 3s
    neighbor  score  credit  missed  invalid  firsts  link      meshes
    a1         0.95    0.95    0.00     0.00       1  accepted  in t1
    b2         0.00    0.00    0.00     0.00       0  dialed    -

    """
  expect_report("--invitations", input, stdout)
}

test "each topic's offer has just its own recent messages" with scenarios {
  input = """
    set mesh-size 0
    set mesh-max 0
    set mesh-own 0
    nodes a,b
    link a b 20ms
    set gossip 2s
    topic t1 all
    topic t2 all
    topic quiet all
    topic own a
    at 1100ms publish a t2 every 1s until 4s
    at 2200ms publish b t1
    at 2300ms publish a own
    at 7s show all
    run 7s
    """
  stdout = """
    2 nodes, 5 messages, 7s

    Coverage
    topic  receivers  delivered  coverage  fetched  median  slowest
    t1     honest           1/1    100.0%        1  0.360s   0.360s
    t2     honest           3/3    100.0%        3  0.960s   0.960s

    Gossip: 12 offers, 4 requests

    Coverage of honest receivers, by time of publishing
    from  coverage
      1s    100.0%  ########################################
      2s    100.0%  ########################################
      3s    100.0%  ########################################

    Dismissals: none

    Neighbors of a at 7s
    neighbor  score  credit  missed  invalid  firsts  link    meshes
    b          0.80    0.80    0.00     0.00       1  dialed  -

    Neighbors of b at 7s
    neighbor  score  credit  missed  invalid  firsts  link      meshes
    a          2.43    2.43    0.00     0.00       3  accepted  -

    """
  expect_report("", input, stdout)
}

test "a hub dismisses a bad client from each of that client's topics" with scenarios {
  input = """
    nodes hub,n1,n2,n3
    link n1,n2,n3 hub 20ms
    topic t1 hub,n1
    topic t2 hub,n2
    topic t3 hub,n3
    topic t4 hub,n2,n3
    at 2s faulty n2
    at 2100ms publish n2 t2
    at 4s publish hub t1
    at 4s publish hub t2
    at 4s publish hub t3
    at 4s publish hub t4
    at 5s show hub
    run 5s
    """
  stdout = """
    4 nodes, 5 messages, 5s

    Coverage
    topic  receivers  delivered  coverage  median  slowest
    t1     honest           1/1    100.0%  0.020s   0.020s
    t2     honest           0/1      0.0%       -        -
    t2     faulty           0/1      0.0%       -        -
    t3     honest           1/1    100.0%  0.020s   0.020s
    t4     honest           1/1    100.0%  0.020s   0.020s
    t4     faulty           0/1      0.0%       -        -

    Coverage of honest receivers, by time of publishing
    from  coverage
      2s      0.0%  ........................................
      4s    100.0%  ########################################

    Dismissals: 2 for invalid messages
      time  node  dismissed  topic  reason             score  credit  missed  invalid  waits until
    3.000s  hub   n2         t2     invalid messages  -19.00    0.00    0.00   -19.00      13.000s
    3.000s  hub   n2         t4     invalid messages  -19.00    0.00    0.00   -19.00      13.000s

    Neighbors of hub at 5s
    neighbor   score  credit  missed  invalid  firsts  link      meshes
    n1          0.00    0.00    0.00     0.00       0  accepted  in t1
    n2        -18.05    0.00    0.00   -18.05       0  accepted  out of t2 until 13.000s, out of t4 until 13.000s
    n3          0.00    0.00    0.00     0.00       0  accepted  in t3, in t4

    """
  expect_report("", input, stdout)
}

test "a node trims a partner that dialed in, to keep a place for one that it dialed"
    with scenarios {
  input = """
    set mesh-size 1
    set mesh-max 1
    set mesh-own 1
    nodes bob,hub,ann
    topic news all
    link bob hub 20ms
    link hub ann 30ms
    at 2s publish hub news
    at 3s show hub,bob
    run 3s
    """
  stdout = """
    3 nodes, 1 message, 3s

    Coverage
    topic  receivers  delivered  coverage  median  slowest
    news   honest           1/2     50.0%  0.030s   0.030s

    Coverage of honest receivers, by time of publishing
    from  coverage
      2s     50.0%  ####################....................

    Dismissals: 1 for overcrowding
      time  node  dismissed  topic  reason        score  credit  missed  invalid  waits until
    0.333s  hub   bob        news   overcrowding   0.00    0.00    0.00     0.00      10.333s

    Invitations and refusals
      time  node  decision  neighbor  topic  grounds
    0.000s  bob   invited   hub       news   score 0.00
    0.333s  hub   invited   ann       news   score 0.00

    Neighbors of hub at 3s
    neighbor  score  credit  missed  invalid  firsts  link      meshes
    bob        0.00    0.00    0.00     0.00       0  accepted  out of news until 10.333s
    ann        0.00    0.00    0.00     0.00       0  dialed    in news

    Neighbors of bob at 3s
    neighbor  score  credit  missed  invalid  firsts  link    meshes
    hub        0.00    0.00    0.00     0.00       0  dialed  out of news until 10.353s

    """
  expect_report("--invitations", input, stdout)
}

test "credit is capped, so a long good record doesn't pay for rubbish" with scenarios {
  input = """
    nodes ann,bob
    topic news all
    link ann bob 20ms
    set credit-cap 3
    set invalid-penalty 4
    at 2100ms publish bob news every 100ms until 2700ms
    at 2800ms faulty bob
    at 2800ms publish bob news
    at 3s show ann
    run 3s
    """
  stdout = """
    2 nodes, 8 messages, 3s

    Coverage
    topic  receivers  delivered  coverage  median  slowest
    news   honest           7/8     87.5%  0.020s   0.020s

    Coverage of honest receivers, by time of publishing
    from  coverage
      2s     87.5%  ###################################.....

    Dismissals: 1 for invalid messages
      time  node  dismissed  topic  reason            score  credit  missed  invalid  waits until
    3.000s  ann   bob        news   invalid messages  -0.95    2.85    0.00    -3.80      13.000s

    Neighbors of ann at 3s
    neighbor  score  credit  missed  invalid  firsts  link    meshes
    bob       -1.00    3.00    0.00    -4.00       7  dialed  in news

    """
  expect_report("", input, stdout)
}

test "if the two penalties are equal, the reason is invalid messages" with scenarios {
  input = """
    nodes ann,bob
    topic news all
    link ann bob 20ms
    set invalid-penalty 2
    set fade 0%
    at 2s faulty bob
    at 2100ms publish bob news
    at 2200ms lazy bob
    at 2300ms publish ann news
    run 4s
    """
  stdout = """
    2 nodes, 2 messages, 4s

    Coverage
    topic  receivers  delivered  coverage  median  slowest
    news   honest           0/1      0.0%       -        -
    news   lazy             1/1    100.0%  0.020s   0.020s

    Coverage of honest receivers, by time of publishing
    from  coverage
      2s      0.0%  ........................................

    Dismissals: 1 for invalid messages
      time  node  dismissed  topic  reason            score  credit  missed  invalid  waits until
    3.000s  ann   bob        news   invalid messages  -4.00    0.00   -2.00    -2.00      13.000s

    """
  expect_report("", input, stdout)
}

test "a slow partner's receipt counts up to the deadline, and not after it" with scenarios {
  input = """
    nodes ann,bob,cat,dan
    topic news ann,bob
    topic sport cat,dan
    link ann bob 20ms
    link cat dan 20ms
    at 2s slow bob 460ms
    at 2s slow dan 461ms
    at 2100ms publish ann news
    at 2100ms publish cat sport
    run 4s
    """
  stdout = """
    4 nodes, 2 messages, 4s

    Coverage
    topic  receivers  delivered  coverage  median  slowest
    news   slow             1/1    100.0%  0.020s   0.020s
    sport  slow             1/1    100.0%  0.020s   0.020s

    Coverage of honest receivers, by time of publishing: none

    Dismissals: 1 for missed duties
      time  node  dismissed  topic  reason         score  credit  missed  invalid  waits until
    3.500s  cat   dan        sport  missed duties  -2.00    0.00   -2.00     0.00      13.500s

    """
  expect_report("", input, stdout)
}

test "a negative score keeps a neighbor out after its wait, until the penalty has faded"
    with scenarios {
  input = """
    nodes ann,bob
    topic news all
    link ann bob 20ms
    set wait 2s
    set fade 70%
    at 2s faulty bob
    at 2100ms publish bob news every 1s
    at 2200ms honest bob
    run 12s
    """
  stdout = """
    2 nodes, 10 messages, 12s

    Coverage
    topic  receivers  delivered  coverage  median  slowest
    news   honest          1/10     10.0%  0.020s   0.020s

    Coverage of honest receivers, by time of publishing
    from  coverage
      2s      0.0%  ........................................
      3s      0.0%  ........................................
      4s      0.0%  ........................................
      5s      0.0%  ........................................
      6s      0.0%  ........................................
      7s      0.0%  ........................................
      8s      0.0%  ........................................
      9s      0.0%  ........................................
     10s      0.0%  ........................................
     11s    100.0%  ########################################

    Dismissals: 1 for invalid messages
      time  node  dismissed  topic  reason            score  credit  missed  invalid  waits until
    3.000s  ann   bob        news   invalid messages  -6.00    0.00    0.00    -6.00       5.000s

    Invitations and refusals
       time  node  decision  neighbor  topic  grounds
     0.000s  ann   invited   bob       news   score 0.00
     5.500s  bob   invited   ann       news   score 0.00
     5.520s  ann   refused   bob       news   negative score
     8.500s  bob   invited   ann       news   score 0.00
     8.520s  ann   refused   bob       news   negative score
    11.000s  ann   invited   bob       news   score 0.00

    """
  expect_report("--invitations", input, stdout)
}

test "a message at 0s reaches nobody, and a long run's timeline has longer periods" with scenarios {
  input = """
    nodes ann,bob
    topic news all
    link ann bob 20ms
    at 0s publish ann news every 2s until 8s
    run 60s
    """
  stdout = """
    2 nodes, 5 messages, 60s

    Coverage
    topic  receivers  delivered  coverage  median  slowest
    news   honest           4/5     80.0%  0.020s   0.020s

    Coverage of honest receivers, by time of publishing
    from  coverage
      0s     50.0%  ####################....................
      3s    100.0%  ########################################
      6s    100.0%  ########################################

    Dismissals: none

    """
  expect_report("", input, stdout)
}

test "a peer that dropped its copy while lazy can be charged for it after turning honest"
    with scenarios {
  input = """
    nodes p,s,b,c
    topic t all
    link p,c s,b 20ms
    at 2s slow s 20s
    at 2s lazy b
    at 2100ms publish p t
    at 3s honest b
    run 25s
    """
  stdout = """
    4 nodes, 1 message, 25s

    Coverage
    topic  receivers  delivered  coverage   median  slowest
    t      honest           1/1    100.0%  20.040s  20.040s
    t      lazy             1/1    100.0%   0.020s   0.020s
    t      slow             1/1    100.0%   0.020s   0.020s

    Coverage of honest receivers, by time of publishing
    from  coverage
      2s    100.0%  ########################################

    Dismissals: 3 for missed duties
       time  node  dismissed  topic  reason         score  credit  missed  invalid  waits until
     3.000s  p     s          t      missed duties  -2.00    0.00   -2.00     0.00      13.000s
     3.000s  p     b          t      missed duties  -2.00    0.00   -2.00     0.00      13.000s
    22.750s  c     b          t      missed duties  -2.00    0.00   -2.00     0.00      32.750s

    """
  expect_report("", input, stdout)
}

test "mesh sizes that are out of order are a mistake on the last line that sets one"
    with scenarios {
  input = "nodes ann,bob\nset mesh-size 8\nset mesh-max 7\nrun 3s\n"
  stderr = "meshes: line 3: mesh-own can't be above mesh-size, nor mesh-size above mesh-max\n"
  with_tool(() => {
    expect run_command("", input: input) == CommandResult { exit_code: 1, stderr }
  })
}
