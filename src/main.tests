// Runs the real main on a simulated machine. The tests here are of how it reads a script and
// reports a mistake. Those in cases/ are of what it prints, by subject.
import server/scenarios { CommandResult, run_command }
import ./generators
import ./script { Timing }

const chain: [u8] = embed "../examples/chain.txt"
const late: [u8] = embed "../examples/late.txt"

// Runs the command on a machine of its own, which has two of the examples and a file that isn't
// text.
pub fn result_of(arguments: Str, input: Str = "") -> CommandResult {
  var outcome = CommandResult {}
  scenarios.run(main, autostart: false, files: [], () => {
    scenarios.write_file("chain.txt", chain)
    scenarios.write_file("late.txt", late)
    scenarios.write_file("binary", [u8(255)])
    outcome = run_command(arguments, input: input)
  })

  outcome
}

// What the command prints. It has to succeed, with nothing on standard error.
pub fn output_of(arguments: Str, input: Str = "") -> Text {
  outcome = result_of(arguments, input)
  expect outcome.exit_code == 0 and outcome.stderr == ""
  outcome.stdout
}

test "a lone CR ends a line, and so a comment" with scenarios {
  input = "# a tab waits on net\rtab news hidden 1 visible 9\r"
    + "process net priority 3  # the network service\rat 0 switch news\r"
    + "at 10 request page news -> net\rat 50 reply page\rat 100 end\r"
  expected = """
    net 10..15 ran 3 due 9 (page delayed): news -[page]-> net

    news: low 0 ms, high 0 ms
    net: low 5 ms, high 0 ms

    Seed 1: 2 messages sent, 0 lost. 0 loans expired on the way.

    """
  expect output_of("- --gaps", input) == expected
}

test "a mistake in the script exits with 1, and a file that can't be read with 2" with scenarios {
  expect result_of("-", "\nat 5 crash gpu")
    == CommandResult { exit_code: 1, stderr: "urgency: line 2: there's no process gpu\n" }
  expect result_of("binary")
    == CommandResult { exit_code: 1, stderr: "urgency: the script isn't UTF-8\n" }
  expect result_of("x")
    == CommandResult { exit_code: 2, stderr: "urgency: \"x\": no such file or folder\n" }
}

test "a mistake's line number counts each kind of line end once" with scenarios {
  input = "# mixed line ends\rprocess net priority 3\r\n\rprocess disk priority 1\nat 0 crsh net\r"
  refusal = result_of("-", input)
  expect refusal.exit_code == 1 and refusal.stdout == ""
  expect refusal.stderr.starts_with("urgency: line 5: ")
}

test "a mistake in a process's timings is reported with its line" with scenarios {
  halved = "process net priority 3\ntab news hidden 1 visible 9 lease 120\n"
  zero = """
    tab news hidden 1 visible 9 lease 1 renew 1000000000000000
    process net priority 3 lease 0 renew 25
    """
  expect result_of("-", halved) == CommandResult {
    exit_code: 1,
    stderr: "urgency: line 2: expected lease MS renew MS, but found 'lease 120'\n",
  }

  expect result_of("-", zero) == CommandResult {
    exit_code: 1,
    stderr: "urgency: line 2: expected milliseconds from 1 to 10^15, but found '0'\n",
  }
}

test "rule 9: the same timings on every process give the same report as on the lease line" (
  seed: Int,
) {
  plain = generators.stormy_script(seed)
  var declared = copy plain
  for edit member in declared.members { member.timing = plain.timing }
  for unused in [1, 5000] {
    declared.timing = Timing { lease: unused, renewal: unused }
    for lists_gaps in [false, true] {
      expect play(declared, lists_gaps, true) == play(plain, lists_gaps, true)
    }
  }
}

test "a restarted process can't cancel a request from before its crash" with scenarios {
  input = """
    process ui priority 9
    process net priority 1
    at 0 request page ui -> net
    at 10 crash ui
    at 20 restart ui
    at 30 cancel page
    """
  expect result_of("-", input) == CommandResult {
    exit_code: 1,
    stderr: "urgency: line 6: nobody is waiting for page any more\n",
  }
}
