// These tests run the real main on a simulated machine.
import server/scenarios { CommandResult, run_command }

const chain: [u8] = embed "../examples/chain.txt"
const late: [u8] = embed "../examples/late.txt"

fn with_tool(scene: fn()) { scenarios.run(main, autostart: false, files: [], scene) }

test "explains a boost, its withdrawal and the late renewal" with scenarios {
  expected = """
    Priorities from 0 to 600 ms (the highest in each 10 ms, × if down)

      news  ███████████████▁▁▁▁▁▁▁▁▁▁▁▁▁▁▁▁▁▁▁▁▁▁▁▁▁▁▁▁▁▁▁▁▁▁▁▁▁▁▁▁▁▁▁▁▁
      mail  ▁▁▁▁▁▁▁▁▁▁▁▁▁▁▁█████████████████████████████████████████████
      net   ████████████████▄▄▄▄▄▄▄▄▄▄▄▄▄▄▄▄▄▄▄▄▄▄▄▄▄▄▄▄▄▄▄▄▄▄▄▄▄▄▄▄▄▄▄▄

    Timelines (ms, priority, reason)

    news
        0..150  9  its own
      150..600  1  its own

    mail
        0..150  1  its own
      150..600  9  its own

    net
          0..5  3  its own
        5..155  9  lent by news, as the visible tab
                     path: news -[page]-> net
                     end:  withdrawn, as news lowered its priority at 150
      155..600  3  its own

    Late loans that were refused

      350  net refused priority 9, issued at 100
             path: news -[page]-> net
             why:  withdrawn, as news lowered its priority at 150

    Seed 1: 7 messages sent, 0 lost. 0 loans expired on the way.

    """
  with_tool(() => {
    scenarios.write_file("late.txt", late)
    expect run_command("late.txt") == CommandResult { stdout: expected }
  })
}

test "explains every other way for a boost to end" with scenarios {
  input = """
    process a priority 5
    process b priority 7
    process c priority 1
    process d priority 0
    at 0 request ac a -> c
    at 0 request cd c -> d
    at 20 request bc b -> c
    at 40 reply bc
    at 150 crash a
    at 600 request bd b -> d
    at 650 crash d
    at 660 restart d
    at 900 end
    """
  expected = """
    d
          0..5  0  its own
         5..10  1  lent by c
                     path: c -[cd]-> d
                     end:  still valid, but no longer needed
        10..30  5  lent by a
                     path: a -[ac]-> c -[cd]-> d
                     end:  still valid, but no longer needed
        30..45  7  lent by b
                     path: b -[bc]-> c -[cd]-> d
                     end:  withdrawn, as request bc ended at 40
       45..500  5  lent by a
                     path: a -[ac]-> c -[cd]-> d
                     end:  expired, as no renewal came after the one issued at 100
      500..605  1  lent by c
                     path: c -[cd]-> d
                     end:  still valid, but no longer needed
      605..650  7  lent by b
                     path: b -[bd]-> d
                     end:  lost in the crash
      650..660  -  down
      660..705  0  its own
      705..900  7  lent by b
                     path: b -[bd]-> d
                     end:  still held, last issued at 800
    """
  with_tool(() => {
    expect run_command("-", input: input).stdout.contains(expected)
  })
}

test "a loan that's renewed and outranked just as it would expire isn't called expired"
    with scenarios {
  input = """
    process a priority 5
    process b priority 7
    process c priority 1
    at 0 request ac a -> c
    at 50 link a -> c delay 300
    at 395 request bc b -> c
    at 450 end
    """
  expected = """
        5..400  5  lent by a
                     path: a -[ac]-> c
                     end:  still valid, but no longer needed
      400..450  7  lent by b
    """
  with_tool(() => {
    expect run_command("-", input: input).stdout.contains(expected)
  })
}

test "explains a loan that's refused after a restart, and counts one that came too late"
    with scenarios {
  input = """
    network delay 50
    process a priority 5
    process b priority 1
    at 0 request r a -> b
    at 10 crash b
    at 20 restart b
    at 60 link a -> b delay 400
    at 501 end
    """
  expected = """
    Late loans that were refused

      50  b refused priority 5, issued at 0
            path: a -[r]-> b
            why:  issued before the process restarted

    Seed 1: 6 messages sent, 0 lost. 1 loan expired on the way.

    """
  with_tool(() => {
    expect run_command("-", input: input).stdout.ends_with(expected)
  })
}

test "--messages lists what was sent" with scenarios {
  input = """
    process a priority 5
    process b priority 1
    at 0 request r a -> b
    at 50 link a -> b loss 100%
    at 60 cancel r
    """
  expected = """
    Messages

       0  a to b, arrives at 5
            lend 5, issued at 0: a -[r]-> b
      60  a to b, lost
            withdraw: request r ended at 60

    Seed 1: 2 messages sent, 1 lost. 0 loans expired on the way.

    """
  with_tool(() => {
    expect run_command("--messages -", input: input).stdout.ends_with(expected)
  })
}

test "--seed takes the place of the script's" with scenarios {
  cast = "network delay 1..99\nprocess a priority 5\nprocess b priority 1\nat 0 request r a -> b"
  with_tool(() => {
    chosen = run_command("--seed 7 -", input: "seed 3\n{cast}")
    expect chosen == run_command("-", input: "seed 7\n{cast}")
    expect chosen != run_command("-", input: "seed 3\n{cast}")
  })
}

test "a mistake in the script exits with 1, and a file that can't be read with 2" with scenarios {
  with_tool(() => {
    expect run_command("-", input: "\nat 5 crash gpu")
      == CommandResult { exit_code: 1, stderr: "urgency: line 2: there's no process gpu\n" }
    scenarios.write_file("binary", [u8(255)])
    expect run_command("binary")
      == CommandResult { exit_code: 1, stderr: "urgency: the script isn't UTF-8\n" }
    expect run_command("x")
      == CommandResult { exit_code: 2, stderr: "urgency: \"x\": no such file or folder\n" }
  })
}

test "--seeds sums up a run for each seed, in place of the script's" with scenarios {
  input = """
    network delay 5..20 loss 10%
    seed 99
    tab news hidden 1 visible 9
    tab mail hidden 1 visible 9
    process net priority 3
    process disk priority 2
    at 0 switch news
    at 100 request page news -> net
    at 150 request cache net -> disk
    at 600 switch mail
    at 800 reply cache
    at 850 reply page
    at 1000 end
    """
  expected = """
    news low: median 0, p95 0, worst 0 (seed 1)
    news high: median 0, p95 0, worst 0 (seed 1)
    mail low: median 0, p95 0, worst 0 (seed 1)
    mail high: median 0, p95 0, worst 0 (seed 1)
    net low: median 14, p95 119, worst 206 (seed 40)
    net high: median 12, p95 20, worst 119 (seed 23)
    disk low: median 16, p95 170, worst 273 (seed 38)
    disk high: median 28, p95 200, worst 200 (seed 3)
    messages sent: median 22, p95 22, worst 22 (seed 1)

    """
  with_tool(() => {
    expect run_command("- --seeds 1..40", input: input) == CommandResult { stdout: expected }
  })
}

test "--seeds takes any seed from 0, and prints no commas" with scenarios {
  input = "lease 9 renew 1\nprocess a priority 5\nprocess b priority 1\nnetwork loss 100%\n"
    + "at 0 request r a -> b\nat 1200 end"
  seed = each(0, Int.max_value())
  expected = """
    a low: median 0, p95 0, worst 0 (seed {seed})
    a high: median 0, p95 0, worst 0 (seed {seed})
    b low: median 1200, p95 1200, worst 1200 (seed {seed})
    b high: median 0, p95 0, worst 0 (seed {seed})
    messages sent: median 1200, p95 1200, worst 1200 (seed {seed})

    """
  with_tool(() => {
    expect run_command("- --seeds {seed}..{seed}", input: input)
      == CommandResult { stdout: expected }
  })
}

test "--seeds refuses a bad range, and the options that are about one run" with scenarios {
  rest = each(
    "5",
    "1..",
    "..5",
    "a..b",
    "1...5",
    "1..2..3",
    "-1..5",
    "+1..5",
    "1.0..2",
    "5..4",
    "0..100000",
    "0..9223372036854775807",
    "9223372036854775807..9223372036854775808",
    "1..5 --seed 3",
    "1..5 --messages",
  )
  with_tool(() => {
    scenarios.write_file("chain.txt", chain)
    refusal = run_command("chain.txt --seeds {rest}")
    expect refusal.exit_code == 2 and refusal.stdout == "" and refusal.stderr.contains("--seeds")
  })
}
