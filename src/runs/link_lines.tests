// Tests which `link` line wins and which gets a warning, through the whole command.
import server/scenarios { CommandResult, run_command }
import ../main { expect_report, with_tool }

type Group = Int where 0 <= it <= 5
type Pick = Int where 0 <= it <= 2
type LinkLines = List<(Group, Group, Pick?)> where it.size <= 8

fn no_link_warning(line: Int) -> Text {
  "meshes: line {line}: this makes no link (two nodes keep the first link that they're given)\n"
}

// Counts the ends of links that the report shows.
fn link_ends(report: Str) -> Int {
  report.lines().count(row => row.contains(" dialed ") or row.contains(" accepted "))
}

test "a special link that comes after the general ones gets a warning" with scenarios {
  input = """
    nodes a,b,c
    topic t b,c
    link all all 20ms
    link b c 200ms
    at 2s publish b t
    run 3s
    """
  stdout = """
    3 nodes, 1 message, 3s

    Coverage
    topic  receivers  delivered  coverage  median  slowest
    t      honest           1/1    100.0%  0.020s   0.020s

    Coverage of honest receivers, by time of publishing
    from  coverage
      2s    100.0%  ########################################

    Dismissals: none

    """
  with_tool(() => {
    expect run_command("", input: input) == CommandResult { stdout, stderr: no_link_warning(4) }
  })
}

test "a special link that comes before the general ones is kept" with scenarios {
  input = """
    nodes a,b,c
    topic t b,c
    link b c 200ms
    link all all 20ms
    at 2s publish b t
    run 3s
    """
  stdout = """
    3 nodes, 1 message, 3s

    Coverage
    topic  receivers  delivered  coverage  median  slowest
    t      honest           1/1    100.0%  0.200s   0.200s

    Coverage of honest receivers, by time of publishing
    from  coverage
      2s    100.0%  ########################################

    Dismissals: none

    """
  expect_report("", input, stdout)
}

test "a link that's given again from its other end gets a warning" with scenarios {
  input = """
    nodes a,b
    topic t all
    link a b 20ms
    link b a 20ms
    at 2s publish b t
    at 3s show all
    run 3s
    """
  stdout = """
    2 nodes, 1 message, 3s

    Coverage
    topic  receivers  delivered  coverage  median  slowest
    t      honest           1/1    100.0%  0.020s   0.020s

    Coverage of honest receivers, by time of publishing
    from  coverage
      2s    100.0%  ########################################

    Dismissals: none

    Neighbors of a at 3s
    neighbor  score  credit  missed  invalid  firsts  link    meshes
    b          1.00    1.00    0.00     0.00       1  dialed  in t

    Neighbors of b at 3s
    neighbor  score  credit  missed  invalid  firsts  link      meshes
    a          0.00    0.00    0.00     0.00       0  accepted  in t

    """
  with_tool(() => {
    expect run_command("", input: input) == CommandResult { stdout, stderr: no_link_warning(4) }
  })
}

// The script grows by a line at a time. That leaves the earlier lines' links as they were.
test "a link line gets a warning just when the network has no more links for it" (
  link_lines: LinkLines,
  seed: u8,
) with scenarios {
  groups = ["a", "b", "a,b", "c,d", "b,c,d", "all"]
  with_tool(() => {
    var input = "nodes a,b,c,d\nat 0s show all\nrun 1ms\n", stderr = "", ends = 0
    for (from, to, pick) in link_lines {
      picking = pick.map(count => "pick {count}") else ""
      input += "# a comment\nlink {groups[from]} {groups[to]} 1ms..9ms {picking}\n"
      outcome = run_command("--seed {seed}", input: input)
      if link_ends(outcome.stdout) == ends { stderr += no_link_warning(input.lines().size) }
      ends = link_ends(outcome.stdout)
      expect outcome.exit_code == 0 and outcome.stderr == stderr
    }
  })
}
