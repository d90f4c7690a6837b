// These tests run the real main on a simulated machine. They cover its input, options and exit
// codes. Those in runs/ use the helpers here, to compare whole reports for each group of rules.
import server/scenarios { CommandResult, run_command, start_command }

// The heartbeats of ann, bob and cat come 0s, 0.3s and 0.6s into each 0.9s.
const lazy_middle = """
  nodes ann,bob,cat
  topic news all
  link bob ann,cat 20ms
  set heartbeat 900ms
  at 1s publish ann news every 1s
  at 1.5s lazy bob
  run 3s
  """

const lazy_middle_report = """
  3 nodes, 3 messages, 3s

  Coverage
  topic  receivers  delivered  coverage  median  slowest
  news   honest           2/4     50.0%  0.020s   0.040s
  news   lazy             1/2     50.0%  0.020s   0.020s

  Coverage of honest receivers, by time of publishing
  from  coverage
    1s    100.0%  ########################################
    2s      0.0%  ........................................
    3s      0.0%  ........................................

  Dismissals: 1 for missed duties
    time  node  dismissed  topic  reason         score  credit  missed  invalid  waits until
  2.700s  ann   bob        news   missed duties  -2.00    0.00   -2.00     0.00      12.700s

  """

pub fn with_tool(scene: fn()) {
  scenarios.run(main, autostart: false, files: [("lazy.mesh", lazy_middle)], scene)
}

pub fn expect_report(arguments: Str, input: Str, stdout: Str) {
  with_tool(() => {
    expect run_command(arguments, input: input) == CommandResult { stdout }
  })
}

fn expect_mistake(input: Str, message: Str) {
  stderr = "meshes: {message}\n"
  with_tool(() => {
    expect run_command("", input: input) == CommandResult { exit_code: 1, stderr }
  })
}

// Input and options

test "reports coverage and dismissals, from a file or standard input" with scenarios {
  with_tool(() => {
    expect run_command("lazy.mesh") == CommandResult { stdout: lazy_middle_report }
    expect run_command("", input: lazy_middle) == CommandResult { stdout: lazy_middle_report }
  })
}

test "an empty script has an empty report" with scenarios {
  stdout = """
    0 nodes, 0 messages, 60s

    Coverage: none

    Coverage of honest receivers, by time of publishing: none

    Dismissals: none

    """
  with_tool(() => {
    expect run_command("", input: "") == CommandResult { stdout }
  })
}

test "the seed decides the run" with scenarios {
  input = "nodes n1..n9\ntopic t all\nlink all all 1ms..90ms pick 2\nat 2s publish all t\nrun 3s"
  with_tool(() => {
    expect run_command("--seed 1", input: input) == run_command("", input: input)
    expect run_command("--seed 2", input: input) != run_command("", input: input)
  })
}

test "the whole of the seed reaches the network" (seed: Int) with scenarios {
  input = "nodes n1..n9\ntopic t all\nlink all all 1ms..90ms pick 2\nat 2s publish all t\nrun 3s"
  plan = script.parse(input)
  stdout = report.write(plan, network.run(plan, seed, _ => {}), true)
  with_tool(() => {
    expect run_command("--invitations --seed={seed}", input: input) == CommandResult { stdout }
  })
}

test "shows invitations, and what a node remembers across a reconnection" with scenarios {
  input = """
    nodes ann,bob,cat
    topic news all
    link bob ann 20ms
    link ann cat 20ms
    set heartbeat 900ms
    set wait 2s
    at 1s faulty bob
    at 1s publish bob,cat news
    at 2s disconnect bob
    at 2.5s show ann
    at 3s reconnect bob
    at 3s show ann
    run 4s
    """
  ending = """
    Invitations and refusals
      time  node  decision  neighbor  topic  grounds
    0.000s  ann   invited   cat       news   score 0.00
    0.000s  ann   invited   bob       news   score 0.00
    3.900s  bob   invited   ann       news   score 0.80
    3.920s  ann   refused   bob       news   negative score

    Neighbors of ann at 2.5s
    neighbor   score  credit  missed  invalid  firsts  link    meshes
    bob       -19.00    0.00    0.00   -19.00       0  down    out of news until 3.800s
    cat         0.95    0.95    0.00     0.00       1  dialed  in news

    Neighbors of ann at 3s
    neighbor   score  credit  missed  invalid  firsts  link      meshes
    bob       -18.05    0.00    0.00   -18.05       0  accepted  out of news until 3.800s
    cat         0.90    0.90    0.00     0.00       1  dialed    in news

    """
  with_tool(() => {
    stdout = run_command("--invitations", input: input).stdout
    expect stdout.last_bytes(ending.size) == ending
    expect not run_command("", input: input).stdout.contains("Invitations")
  })
}

// Failures

test "each kind of failure has its message and exit code" with scenarios {
  with_tool(() => {
    expect run_command("", input: "nodes a\nat 1s lazy b")
      == CommandResult { exit_code: 1, stderr: "meshes: line 2: there's no node named b\n" }
    expect run_command("x")
      == CommandResult { exit_code: 2, stderr: "meshes: \"x\": no such file or folder\n" }
    expect run_command("--seed many").exit_code == 2
  })
}

test "a reader that goes away ends the tool with 141" with scenarios {
  with_tool(() => {
    process = start_command("lazy.mesh")
    process.close_output()
    expect process.wait_for_exit(1m) == 141
  })
}

test "a cut that names an unknown node is a mistake" with scenarios {
  input = "nodes ann,bob\nlink ann bob 20ms\nat 1s cut ann bob,zed\n"
  expect_mistake(input, "line 3: there's no node named zed")
}

test "mesh sizes that are out of order are a mistake on the last line that sets one"
    with scenarios {
  input = "nodes ann,bob\nset mesh-size 8\nset mesh-max 7\nrun 3s\n"
  expect_mistake(input, "line 3: mesh-own can't be above mesh-size, nor mesh-size above mesh-max")
}

test "a script with a mistake gets its error, and no warning" with scenarios {
  input = "nodes a,b\nlink a b 1ms\nlink a b 2ms\nat 2m lazy a"
  expect_mistake(input, "line 4: this is after the run ends, at 60s")
}
