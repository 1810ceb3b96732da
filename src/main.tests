// These tests run the real main on a simulated machine.
import server/scenarios { CommandResult, run_command }

const late: [u8] = embed "../examples/late.txt"

fn with_tool(scene: fn()) { scenarios.run(main, autostart: false, files: [], scene) }

test "explains a boost, its withdrawal and the late renewal" with scenarios {
  expected = """
    Priorities from 0 to 600 ms (the highest in each 10 ms, × if down)

      news  ███████████████▁▁▁▁▁▁▁▁▁▁▁▁▁▁▁▁▁▁▁▁▁▁▁▁▁▁▁▁▁▁▁▁▁▁▁▁▁▁▁▁▁▁▁▁▁
      mail  ▁▁▁▁▁▁▁▁▁▁▁▁▁▁▁█████████████████████████████████████████████
      net   ████████████████▄▄▄▄▄▄▄▄▄▄▄▄▄▄▄▄▄▄▄▄▄▄▄▄▄▄▄▄▄▄▄▄▄▄▄▄▄▄▄▄▄▄▄▄

    Timelines (ms, priority, reason)

    news
        0..150  9  its own
      150..600  1  its own

    mail
        0..150  1  its own
      150..600  9  its own

    net
          0..5  3  its own
        5..155  9  lent by news, as the visible tab
                     path: news -[page]-> net
                     end:  withdrawn, as news lowered its priority at 150
      155..600  3  its own

    Late loans that were refused

      350  net refused priority 9, issued at 100
             path: news -[page]-> net
             why:  withdrawn, as news lowered its priority at 150

    Seed 1: 7 messages sent, 0 lost. 0 loans expired on the way.

    """
  with_tool(() => {
    scenarios.write_file("late.txt", late)
    expect run_command("late.txt") == CommandResult { stdout: expected }
  })
}

test "explains every other way for a boost to end" with scenarios {
  input = """
    process a priority 5
    process b priority 7
    process c priority 1
    process d priority 0
    at 0 request ac a -> c
    at 0 request cd c -> d
    at 20 request bc b -> c
    at 40 reply bc
    at 150 crash a
    at 600 request bd b -> d
    at 650 crash d
    at 660 restart d
    at 900 end
    """
  expected = """
    d
          0..5  0  its own
         5..10  1  lent by c
                     path: c -[cd]-> d
                     end:  still valid, but no longer needed
        10..30  5  lent by a
                     path: a -[ac]-> c -[cd]-> d
                     end:  still valid, but no longer needed
        30..45  7  lent by b
                     path: b -[bc]-> c -[cd]-> d
                     end:  withdrawn, as request bc ended at 40
       45..500  5  lent by a
                     path: a -[ac]-> c -[cd]-> d
                     end:  expired, as no renewal came after the one issued at 100
      500..605  1  lent by c
                     path: c -[cd]-> d
                     end:  still valid, but no longer needed
      605..650  7  lent by b
                     path: b -[bd]-> d
                     end:  lost in the crash
      650..660  -  down
      660..705  0  its own
      705..900  7  lent by b
                     path: b -[bd]-> d
                     end:  still held, last issued at 800
    """
  with_tool(() => {
    expect run_command("-", input: input).stdout.contains(expected)
  })
}

test "a loan that's renewed and outranked just as it would expire isn't called expired"
    with scenarios {
  input = """
    process a priority 5
    process b priority 7
    process c priority 1
    at 0 request ac a -> c
    at 50 link a -> c delay 300
    at 395 request bc b -> c
    at 450 end
    """
  expected = """
        5..400  5  lent by a
                     path: a -[ac]-> c
                     end:  still valid, but no longer needed
      400..450  7  lent by b
    """
  with_tool(() => {
    expect run_command("-", input: input).stdout.contains(expected)
  })
}

test "explains a loan that's refused after a restart, and counts one that came too late"
    with scenarios {
  input = """
    network delay 50
    process a priority 5
    process b priority 1
    at 0 request r a -> b
    at 10 crash b
    at 20 restart b
    at 60 link a -> b delay 400
    at 501 end
    """
  expected = """
    Late loans that were refused

      50  b refused priority 5, issued at 0
            path: a -[r]-> b
            why:  issued before the process restarted

    Seed 1: 6 messages sent, 0 lost. 1 loan expired on the way.

    """
  with_tool(() => {
    expect run_command("-", input: input).stdout.ends_with(expected)
  })
}

test "--messages lists what was sent" with scenarios {
  input = """
    process a priority 5
    process b priority 1
    at 0 request r a -> b
    at 50 link a -> b loss 100%
    at 60 cancel r
    """
  expected = """
    Messages

       0  a to b, arrives at 5
            lend 5, issued at 0: a -[r]-> b
      60  a to b, lost
            withdraw: request r ended at 60

    Seed 1: 2 messages sent, 1 lost. 0 loans expired on the way.

    """
  with_tool(() => {
    expect run_command("--messages -", input: input).stdout.ends_with(expected)
  })
}

test "--seed takes the place of the script's" with scenarios {
  cast = "network delay 1..99\nprocess a priority 5\nprocess b priority 1\nat 0 request r a -> b"
  with_tool(() => {
    chosen = run_command("--seed 7 -", input: "seed 3\n{cast}")
    expect chosen == run_command("-", input: "seed 7\n{cast}")
    expect chosen != run_command("-", input: "seed 3\n{cast}")
  })
}

test "a mistake in the script exits with 1, and a file that can't be read with 2" with scenarios {
  with_tool(() => {
    expect run_command("-", input: "\nat 5 crash gpu")
      == CommandResult { exit_code: 1, stderr: "urgency: line 2: there's no process gpu\n" }
    scenarios.write_file("binary", [u8(255)])
    expect run_command("binary")
      == CommandResult { exit_code: 1, stderr: "urgency: the script isn't UTF-8\n" }
    expect run_command("x")
      == CommandResult { exit_code: 2, stderr: "urgency: \"x\": no such file or folder\n" }
  })
}
