// meshes [SCRIPT]
//
// Plays a script on a simulated network, and prints the report.
import cli
import io
import system
import ./network
import ./report
import ./script

// Simulates topic meshes with reputations, and reports delivery coverage and every dismissal.
data Options {
  script: cli.File?,  // what to simulate (default: standard input)
  seed: Int = 1,      // decides the random links, latencies, ties and lapses
  invitations: Bool,  // list every invitation and refusal too
}

Options is cli.Cli { script as "SCRIPT" }

fn read_script(file: cli.File?) -> Text {
  // A byte that isn't UTF-8 is harmless in a comment, and is reported with its line elsewhere.
  io.reader_or_stdin(file?.path()).read_all().utf8_lossy()
}

fn complain(exit_code: u8, message: Str) -> u8 {
  io.report(exit_code, "meshes: {system.unquoted_line(message)}")
}

fn warn_of_idle_link(line: Int) {
  io.print_error(
    "meshes: line {line}: this makes no link (two nodes keep the first link that they're given)"
  )
}

fn main() -> u8 {
  options = cli.read<Options>("meshes") catch e { return cli.report(e) }
  text = read_script(options.script) catch e { return complain(2, "{e}") }
  plan = script.parse(text) catch e { return complain(1, "line {e.line}: {e.message}") }
  history = network.run(plan, options.seed, warn_of_idle_link)
  output = report.write(plan, history, options.invitations)
  io.with_stdout(add => add(output)) catch e { return complain(3, "the output is incomplete: {e}") }

  0
}
