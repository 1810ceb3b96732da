// urgency SCRIPT
//
// Plays a script on simulated processes that lend each other their priority, and prints a report.
import cli
import io
import system
import ./chart
import ./due
import ./gaps { Evidence }
import ./parser
import ./report
import ./script { Script }
import ./seeds { SeedRange }
import ./simulation { Outcome }

// Plays a script of requests, tab switches and crashes, and explains each process's priority.
data Options {
  script: cli.FileOrDash,  // the script, or - for standard input
  seed: Int?,              // choose delays and losses by this seed, in place of the script's
  messages: Bool,          // also list every message, and what became of it
  gaps: Bool,              // in place of the timelines, say where a priority was too low or high
  seeds: SeedRange?,       // play each of these seeds, and only sum up how the runs differ
}
  where seeds is none or (seed is none and not gaps and not messages),
    "--seeds can't be used with --seed, --gaps or --messages"

Options is cli.Cli { script as "SCRIPT", seeds as "--seeds A..B" }

fn play(script: Script, lists_gaps: Bool, lists_messages: Bool) -> Text {
  outcome = simulation.run(script, keeps_log: lists_gaps or lists_messages)
  var sections = if lists_gaps {
    gap_sections(script, outcome)
  } else {
    boost_sections(script, outcome)
  }

  if lists_messages { sections.push(report.messages(script, outcome)) }
  sections.push(report.totals(script, outcome))
  sections.join("\n")
}

fn boost_sections(script: Script, outcome: Outcome) -> List<Text> {
  var sections: List<Text> = [
    chart.draw(script, outcome.timelines),
    report.timelines(script, outcome),
  ]
  if not outcome.late_grants.is_empty() { sections.push(report.late_grants(script, outcome)) }
  sections
}

fn gap_sections(script: Script, outcome: Outcome) -> List<Text> {
  dues = due.histories(script)
  lines = report.gap_lines(script, Evidence.new(script, outcome, dues))
  totals = report.gap_totals(script, outcome, dues)
  if lines.is_empty() { [totals] } else { [lines, totals] }
}

fn main() -> u8 {
  options = cli.read<Options>("urgency") catch e { return cli.report(e) }
  bytes = io.reader_or_stdin(options.script.path()).read_all() catch e {
    return io.report(2, "urgency: {e}")
  }

  text = bytes.utf8() else return io.report(1, "urgency: the script isn't UTF-8")
  var script = parser.parse(text.trim_prefix("\u{feff}")) catch e {
    return io.report(1, "urgency: line {e.line}: {system.unquoted_line(e.message)}")
  }

  if options.seed is some(seed) { script.seed = seed }
  output = if options.seeds is some(range) {
    report.survey(script, seeds.survey(script, range))
  } else {
    play(script, lists_gaps: options.gaps, lists_messages: options.messages)
  }

  io.with_stdout(add => add(output)) catch e {
    return io.report(3, "urgency: the output is incomplete: {e}")
  }

  0
}
