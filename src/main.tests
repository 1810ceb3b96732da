// These tests run the real main on a simulated machine.
import server/scenarios { CommandResult, run_command }
import ./generators
import ./script { Timing }

const chain: [u8] = embed "../examples/chain.txt"
const late: [u8] = embed "../examples/late.txt"

// Runs the command on a machine of its own, which has two of the examples and a file that isn't
// text.
pub fn result_of(arguments: Str, input: Str = "") -> CommandResult {
  var outcome = CommandResult {}
  scenarios.run(main, autostart: false, files: [], () => {
    scenarios.write_file("chain.txt", chain)
    scenarios.write_file("late.txt", late)
    scenarios.write_file("binary", [u8(255)])
    outcome = run_command(arguments, input: input)
  })

  outcome
}

// What the command prints. It has to succeed, with nothing on standard error.
pub fn output_of(arguments: Str, input: Str = "") -> Text {
  outcome = result_of(arguments, input)
  expect outcome.exit_code == 0 and outcome.stderr == ""
  outcome.stdout
}

test "explains a boost, its withdrawal and the late renewal" with scenarios {
  expected = """
    Priorities from 0 to 600 ms (the highest in each 10 ms, × if down)

      news  ███████████████▁▁▁▁▁▁▁▁▁▁▁▁▁▁▁▁▁▁▁▁▁▁▁▁▁▁▁▁▁▁▁▁▁▁▁▁▁▁▁▁▁▁▁▁▁
      mail  ▁▁▁▁▁▁▁▁▁▁▁▁▁▁▁█████████████████████████████████████████████
      net   ████████████████▄▄▄▄▄▄▄▄▄▄▄▄▄▄▄▄▄▄▄▄▄▄▄▄▄▄▄▄▄▄▄▄▄▄▄▄▄▄▄▄▄▄▄▄

    Timelines (ms, priority, reason)

    news
        0..150  9  its own
      150..600  1  its own

    mail
        0..150  1  its own
      150..600  9  its own

    net
          0..5  3  its own
        5..155  9  lent by news, as the visible tab
                     path: news -[page]-> net
                     end:  withdrawn, as news lowered its priority at 150
      155..600  3  its own

    Late loans that were refused

      350  net refused priority 9, issued at 100
             path: news -[page]-> net
             why:  withdrawn, as news lowered its priority at 150

    Seed 1: 7 messages sent, 0 lost. 0 loans expired on the way.

    """
  expect output_of("late.txt") == expected
}

test "explains every other way for a boost to end" with scenarios {
  input = """
    process a priority 5
    process b priority 7
    process c priority 1
    process d priority 0
    at 0 request ac a -> c
    at 0 request cd c -> d
    at 20 request bc b -> c
    at 40 reply bc
    at 150 crash a
    at 600 request bd b -> d
    at 650 crash d
    at 660 restart d
    at 900 end
    """
  expected = """
    d
          0..5  0  its own
         5..10  1  lent by c
                     path: c -[cd]-> d
                     end:  still valid, but no longer needed
        10..30  5  lent by a
                     path: a -[ac]-> c -[cd]-> d
                     end:  still valid, but no longer needed
        30..45  7  lent by b
                     path: b -[bc]-> c -[cd]-> d
                     end:  withdrawn, as request bc ended at 40
       45..500  5  lent by a
                     path: a -[ac]-> c -[cd]-> d
                     end:  expired, as no renewal came after the one issued at 100
      500..605  1  lent by c
                     path: c -[cd]-> d
                     end:  still valid, but no longer needed
      605..650  7  lent by b
                     path: b -[bd]-> d
                     end:  lost in the crash
      650..660  -  down
      660..705  0  its own
      705..900  7  lent by b
                     path: b -[bd]-> d
                     end:  still held, last issued at 800
    """
  expect output_of("-", input).contains(expected)
}

test "a loan that's renewed and outranked just as it would expire isn't called expired"
    with scenarios {
  input = """
    process a priority 5
    process b priority 7
    process c priority 1
    at 0 request ac a -> c
    at 50 link a -> c delay 300
    at 395 request bc b -> c
    at 450 end
    """
  expected = """
        5..400  5  lent by a
                     path: a -[ac]-> c
                     end:  still valid, but no longer needed
      400..450  7  lent by b
    """
  expect output_of("-", input).contains(expected)
}

test "explains a loan that's refused after a restart, and counts one that came too late"
    with scenarios {
  input = """
    network delay 50
    process a priority 5
    process b priority 1
    at 0 request r a -> b
    at 10 crash b
    at 20 restart b
    at 60 link a -> b delay 400
    at 501 end
    """
  expected = """
    Late loans that were refused

      50  b refused priority 5, issued at 0
            path: a -[r]-> b
            why:  issued before the process restarted

    Seed 1: 6 messages sent, 0 lost. 1 loan expired on the way.

    """
  expect output_of("-", input).ends_with(expected)
}

test "--messages lists what was sent" with scenarios {
  input = """
    process a priority 5
    process b priority 1
    at 0 request r a -> b
    at 50 link a -> b loss 100%
    at 60 cancel r
    """
  expected = """
    Messages

       0  a to b, arrives at 5
            lend 5, issued at 0: a -[r]-> b
      60  a to b, lost
            withdraw: request r ended at 60

    Seed 1: 2 messages sent, 1 lost. 0 loans expired on the way.

    """
  expect output_of("--messages -", input).ends_with(expected)
}

test "--seed takes the place of the script's" with scenarios {
  cast = "network delay 1..99\nprocess a priority 5\nprocess b priority 1\nat 0 request r a -> b"
  chosen = result_of("--seed 7 -", "seed 3\n{cast}")
  expect chosen == result_of("-", "seed 7\n{cast}")
  expect chosen != result_of("-", "seed 3\n{cast}")
}

test "a mistake in the script exits with 1, and a file that can't be read with 2" with scenarios {
  expect result_of("-", "\nat 5 crash gpu")
    == CommandResult { exit_code: 1, stderr: "urgency: line 2: there's no process gpu\n" }
  expect result_of("binary")
    == CommandResult { exit_code: 1, stderr: "urgency: the script isn't UTF-8\n" }
  expect result_of("x")
    == CommandResult { exit_code: 2, stderr: "urgency: \"x\": no such file or folder\n" }
}

test "--seeds sums up a run for each seed, in place of the script's" with scenarios {
  input = """
    network delay 5..20 loss 10%
    seed 99
    tab news hidden 1 visible 9
    tab mail hidden 1 visible 9
    process net priority 3
    process disk priority 2
    at 0 switch news
    at 100 request page news -> net
    at 150 request cache net -> disk
    at 600 switch mail
    at 800 reply cache
    at 850 reply page
    at 1000 end
    """
  expected = """
    news low: median 0, p95 0, worst 0 (seed 1)
    news high: median 0, p95 0, worst 0 (seed 1)
    mail low: median 0, p95 0, worst 0 (seed 1)
    mail high: median 0, p95 0, worst 0 (seed 1)
    net low: median 14, p95 119, worst 206 (seed 40)
    net high: median 12, p95 20, worst 119 (seed 23)
    disk low: median 16, p95 170, worst 273 (seed 38)
    disk high: median 28, p95 200, worst 200 (seed 3)
    messages sent: median 22, p95 22, worst 22 (seed 1)

    """
  expect output_of("- --seeds 1..40", input) == expected
}

test "--seeds takes any seed from 0, and prints no commas" with scenarios {
  input = "lease 9 renew 1\nprocess a priority 5\nprocess b priority 1\nnetwork loss 100%\n"
    + "at 0 request r a -> b\nat 1200 end"
  seed = each(0, Int.max_value())
  expected = """
    a low: median 0, p95 0, worst 0 (seed {seed})
    a high: median 0, p95 0, worst 0 (seed {seed})
    b low: median 1200, p95 1200, worst 1200 (seed {seed})
    b high: median 0, p95 0, worst 0 (seed {seed})
    messages sent: median 1200, p95 1200, worst 1200 (seed {seed})

    """
  expect output_of("- --seeds {seed}..{seed}", input) == expected
}

test "--seeds refuses a bad range, and the options that are about one run" with scenarios {
  rest = each(
    "5",
    "1..",
    "..5",
    "a..b",
    "1...5",
    "1..2..3",
    "-1..5",
    "+1..5",
    "1.0..2",
    "5..4",
    "0..100000",
    "0..9223372036854775807",
    "9223372036854775807..9223372036854775808",
    "1..5 --seed 3",
    "1..5 --gaps",
    "1..5 --messages",
  )
  refusal = result_of("chain.txt --seeds {rest}")
  expect refusal.exit_code == 2 and refusal.stdout == "" and refusal.stderr.contains("--seeds")
}

test "--gaps lists where a priority came late or stayed on, and the totals" with scenarios {
  expected = """
    net 100..105 ran 3 due 9 (page delayed): news -[page]-> net
    net 600..605 ran 9 due 3 (news lowered): news -[page]-> net
    disk 150..155 ran 2 due 9 (cache delayed): news -[page]-> net -[cache]-> disk
    disk 600..610 ran 9 due 3 (news lowered): news -[page]-> net -[cache]-> disk

    news: low 0 ms, high 0 ms
    mail: low 0 ms, high 0 ms
    net: low 5 ms, high 5 ms
    disk: low 5 ms, high 10 ms

    Seed 1: 22 messages sent, 0 lost. 0 loans expired on the way.

    """
  expect output_of("chain.txt --gaps") == expected
}

test "--gaps names a loan that's lost, delayed or forgotten" with scenarios {
  input = """
    lease 150 renew 100
    tab news hidden 1 visible 9
    process net priority 3
    at 0 switch news
    at 0 request page news -> net
    at 50 link news -> net loss 100%
    at 250 link news -> net
    at 330 crash net
    at 360 restart net
    at 450 link news -> net delay 70
    at 501 link news -> net delay 160
    at 690 end
    """
  expected = """
    net 0..5 ran 3 due 9 (page delayed): news -[page]-> net
    net 150..300 ran 3 due 9 (page lost): news -[page]-> net
    net 300..305 ran 3 due 9 (page delayed): news -[page]-> net
    net 360..400 ran 3 due 9 (page forgotten): news -[page]-> net
    net 400..405 ran 3 due 9 (page delayed): news -[page]-> net
    net 550..570 ran 3 due 9 (page delayed): news -[page]-> net
    net 650..690 ran 3 due 9 (page delayed): news -[page]-> net

    news: low 0 ms, high 0 ms
    net: low 265 ms, high 0 ms

    Seed 1: 7 messages sent, 2 lost. 0 loans expired on the way.

    """
  expect output_of("- --gaps", input) == expected
}

test "--gaps names what first ended the first request that's over" with scenarios {
  input = """
    tab game hidden 1 visible 9
    process gpu priority 1
    process fonts priority 1
    process disk priority 1
    at 0 switch game
    at 0 request frame game -> gpu
    at 0 request glyphs gpu -> fonts
    at 0 request file fonts -> disk
    at 20 link gpu -> fonts loss 100%
    at 50 reply glyphs
    at 60 request again gpu -> disk
    at 110 link game -> gpu loss 100%
    at 120 cancel frame
    at 130 crash game
    at 200 crash gpu
    at 600 end
    """
  expected = """
    gpu 0..5 ran 1 due 9 (frame delayed): game -[frame]-> gpu
    gpu 120..200 ran 9 due 1 (frame cancelled): game -[frame]-> gpu
    fonts 0..5 ran 1 due 9 (frame delayed): game -[frame]-> gpu -[glyphs]-> fonts
    fonts 5..10 ran 1 due 9 (glyphs delayed): game -[frame]-> gpu -[glyphs]-> fonts
    disk 0..5 ran 1 due 9 (frame delayed): game -[frame]-> gpu -[glyphs]-> fonts -[file]-> disk
    disk 5..10 ran 1 due 9 (glyphs delayed): game -[frame]-> gpu -[glyphs]-> fonts -[file]-> disk
    disk 10..15 ran 1 due 9 (file delayed): game -[frame]-> gpu -[glyphs]-> fonts -[file]-> disk
    disk 50..55 ran 9 due 1 (glyphs replied): game -[frame]-> gpu -[glyphs]-> fonts -[file]-> disk
    disk 60..65 ran 1 due 9 (again delayed): game -[frame]-> gpu -[again]-> disk
    disk 120..500 ran 9 due 1 (frame cancelled): game -[frame]-> gpu -[again]-> disk

    game: low 0 ms, high 0 ms
    gpu: low 5 ms, high 80 ms
    fonts: low 10 ms, high 0 ms
    disk: low 20 ms, high 385 ms

    Seed 1: 17 messages sent, 2 lost. 0 loans expired on the way.

    """
  expect output_of("- --gaps", input) == expected
}

test "--gaps names a loan that's unsent or withdrawn, in a circle of waiters" with scenarios {
  input = """
    lease 60 renew 50
    tab news hidden 1 visible 9
    tab mail hidden 1 visible 9
    process net priority 1
    process disk priority 1
    at 0 switch news
    at 0 request page news -> net
    at 0 request back net -> news
    at 0 request cache net -> disk
    at 0 request direct news -> disk
    at 15 link news -> net delay 30
    at 15 link mail -> net delay 20
    at 20 switch mail
    at 20 request inbox mail -> net
    at 50 link mail -> net
    at 100 end
    """
  expected = """
    news 20..40 ran 1 due 9 (back unsent): mail -[inbox]-> net -[back]-> news
    news 40..45 ran 1 due 9 (back delayed): mail -[inbox]-> net -[back]-> news
    net 0..5 ran 1 due 9 (page delayed): news -[page]-> net
    disk 0..5 ran 1 due 9 (direct delayed): news -[direct]-> disk
    disk 25..40 ran 1 due 9 (cache withdrawn): mail -[inbox]-> net -[cache]-> disk
    disk 40..45 ran 1 due 9 (cache delayed): mail -[inbox]-> net -[cache]-> disk

    news: low 25 ms, high 0 ms
    mail: low 0 ms, high 0 ms
    net: low 5 ms, high 0 ms
    disk: low 25 ms, high 0 ms

    Seed 1: 19 messages sent, 0 lost. 0 loans expired on the way.

    """
  expect output_of("- --gaps", input) == expected
}

test "--gaps breaks ties by the script's order, and takes no time over long spans" with scenarios {
  input = """
    lease 80000000000000 renew 100000000000000
    network delay 5000000000000
    process disk priority 0
    process b priority 0
    process a priority 0
    process ui priority 7
    at 0 request ad a -> disk
    at 0 request ub ui -> b
    at 0 request ua ui -> a
    at 0 request bd b -> disk
    at 90000000000000 request zd ui -> disk
    at 150000000000000 crash ui
    at 200000000000000 end
    """
  expected = """
    disk 0..5000000000000 ran 0 due 7 (ub delayed): ui -[ub]-> b -[bd]-> disk
    disk 5000000000000..10000000000000 ran 0 due 7 (bd delayed): ui -[ub]-> b -[bd]-> disk
    disk 80000000000000..90000000000000 ran 0 due 7 (ub expired): ui -[ub]-> b -[bd]-> disk
    disk 90000000000000..95000000000000 ran 0 due 7 (zd delayed): ui -[zd]-> disk
    disk 150000000000000..170000000000000 ran 7 due 0 (ui crashed): ui -[zd]-> disk
    disk 170000000000000..180000000000000 ran 7 due 0 (ui crashed): ui -[ub]-> b -[bd]-> disk
    b 0..5000000000000 ran 0 due 7 (ub delayed): ui -[ub]-> b
    b 80000000000000..100000000000000 ran 0 due 7 (ub expired): ui -[ub]-> b
    b 100000000000000..105000000000000 ran 0 due 7 (ub delayed): ui -[ub]-> b
    b 150000000000000..180000000000000 ran 7 due 0 (ui crashed): ui -[ub]-> b
    a 0..5000000000000 ran 0 due 7 (ua delayed): ui -[ua]-> a
    a 80000000000000..100000000000000 ran 0 due 7 (ua expired): ui -[ua]-> a
    a 100000000000000..105000000000000 ran 0 due 7 (ua delayed): ui -[ua]-> a
    a 150000000000000..180000000000000 ran 7 due 0 (ui crashed): ui -[ua]-> a

    disk: low 25000000000000 ms, high 30000000000000 ms
    b: low 30000000000000 ms, high 30000000000000 ms
    a: low 30000000000000 ms, high 30000000000000 ms
    ui: low 0 ms, high 0 ms

    Seed 1: 13 messages sent, 0 lost. 0 loans expired on the way.

    """
  expect output_of("- --gaps", input) == expected
}

test "--gaps leaves out an empty section, and goes with --messages and --seed" with scenarios {
  input = """
    process ui priority 2
    process net priority 5
    at 0 request page ui -> net
    at 50 reply page
    at 60 end
    """
  expected = """
    ui: low 0 ms, high 0 ms
    net: low 0 ms, high 0 ms

    Messages

       0  ui to net, arrives at 5
            lend 2, issued at 0: ui -[page]-> net
      50  ui to net, arrives at 55
            withdraw: request page ended at 50

    Seed 4: 2 messages sent, 0 lost. 0 loans expired on the way.

    """
  expect output_of("- --gaps --messages --seed 4", input) == expected
}

test "a tab renews at its own period, and its loan lasts for its own lease" with scenarios {
  input = """
    tab news hidden 1 visible 9 lease 120 renew 50
    process net priority 3
    at 0 switch news
    at 0 request page news -> net
    at 130 crash news
    """
  expected = """
    Priorities from 0 to 930 ms (the highest in each 16 ms, × if down)

      news  █████████××××××××××××××××××××××××××××××××××××××××××××××××××
      net   ██████████████▁▁▁▁▁▁▁▁▁▁▁▁▁▁▁▁▁▁▁▁▁▁▁▁▁▁▁▁▁▁▁▁▁▁▁▁▁▁▁▁▁▁▁▁▁

    Timelines (ms, priority, reason)

    news
        0..130  9  its own
      130..930  -  down

    net
          0..5  3  its own
        5..220  9  lent by news, as the visible tab
                     path: news -[page]-> net
                     end:  expired, as no renewal came after the one issued at 100
      220..930  3  its own

    Messages

        0  news to net, arrives at 5
             lend 9, issued at 0: news -[page]-> net
       50  news to net, arrives at 55
             lend 9, issued at 50: news -[page]-> net
      100  news to net, arrives at 105
             lend 9, issued at 100: news -[page]-> net

    Seed 1: 3 messages sent, 0 lost. 0 loans expired on the way.

    """
  expect output_of("- --messages", input) == expected
}

test "a short lease stays short when a process with a long one passes it on" with scenarios {
  input = """
    tab news hidden 1 visible 9 lease 120 renew 25
    process net priority 3 lease 2000 renew 500
    process disk priority 2
    at 0 switch news
    at 100 request page news -> net
    at 100 request cache net -> disk
    at 210 crash news
    at 1200 end
    """
  expected = """
    net 100..105 ran 3 due 9 (page delayed): news -[page]-> net
    net 210..320 ran 9 due 3 (news crashed): news -[page]-> net
    disk 100..105 ran 2 due 9 (page delayed): news -[page]-> net -[cache]-> disk
    disk 105..110 ran 3 due 9 (cache delayed): news -[page]-> net -[cache]-> disk
    disk 210..320 ran 9 due 3 (news crashed): news -[page]-> net -[cache]-> disk

    news: low 0 ms, high 0 ms
    net: low 5 ms, high 110 ms
    disk: low 10 ms, high 110 ms

    Seed 1: 13 messages sent, 0 lost. 0 loans expired on the way.

    """
  expect output_of("- --gaps", input) == expected
}

test "a long lease stays long at a process with a short one" with scenarios {
  input = """
    process sync priority 6 lease 1000 renew 300
    process disk priority 2 lease 50 renew 10
    at 0 request save sync -> disk
    at 1 link sync -> disk loss 100%
    at 1100 link sync -> disk
    at 1400 end
    """
  expected = """
    disk 0..5 ran 2 due 6 (save delayed): sync -[save]-> disk
    disk 1000..1200 ran 2 due 6 (save lost): sync -[save]-> disk
    disk 1200..1205 ran 2 due 6 (save delayed): sync -[save]-> disk

    sync: low 0 ms, high 0 ms
    disk: low 210 ms, high 0 ms

    Seed 1: 5 messages sent, 3 lost. 0 loans expired on the way.

    """
  expect output_of("- --gaps", input) == expected
}

test "a loan expires on the way by its origin's lease" with scenarios {
  input = """
    tab news hidden 1 visible 9 lease 60 renew 200
    process sync priority 6
    process disk priority 2 lease 900 renew 100
    at 0 link news -> disk delay 60
    at 0 link sync -> disk delay 60
    at 0 switch news
    at 0 request page news -> disk
    at 0 request save sync -> disk
    at 150 link news -> disk delay 59
    at 350 end
    """
  expected = """
    disk 0..60 ran 2 due 9 (page delayed): news -[page]-> disk
    disk 60..200 ran 6 due 9 (page expired): news -[page]-> disk
    disk 200..259 ran 6 due 9 (page delayed): news -[page]-> disk
    disk 260..350 ran 6 due 9 (page expired): news -[page]-> disk

    news: low 0 ms, high 0 ms
    sync: low 0 ms, high 0 ms
    disk: low 349 ms, high 0 ms

    Seed 1: 6 messages sent, 0 lost. 1 loan expired on the way.

    """
  expect output_of("- --gaps", input) == expected
}

test "--seeds goes by a process's own timings, which outlast a restart" with scenarios {
  input = """
    process sync priority 6 lease 90 renew 30
    process backup priority 5
    process net priority 3
    process disk priority 2
    lease 200 renew 80
    at 0 request up sync -> net
    at 0 request copy backup -> disk
    at 40 crash sync
    at 100 crash backup
    at 200 restart sync
    at 210 request again sync -> net
    at 280 crash sync
    """
  expected = """
    sync low: median 0, p95 0, worst 0 (seed 1)
    sync high: median 0, p95 0, worst 0 (seed 1)
    backup low: median 0, p95 0, worst 0 (seed 1)
    backup high: median 0, p95 0, worst 0 (seed 1)
    net low: median 10, p95 10, worst 10 (seed 1)
    net high: median 160, p95 160, worst 160 (seed 1)
    disk low: median 5, p95 5, worst 5 (seed 1)
    disk high: median 180, p95 180, worst 180 (seed 1)
    messages sent: median 7, p95 7, worst 7 (seed 1)

    """
  expect output_of("- --seeds 1..3", input) == expected
}

test "the run ends by the longest lease that a process goes by" with scenarios {
  input = """
    tab news hidden 1 visible 9 lease 60 renew 50
    process net priority 3 lease 80 renew 20
    at 0 switch news
    at 20 request page news -> net
    """
  expected = """
    Priorities from 0 to 180 ms (the highest in each 3 ms, × if down)

      news  ████████████████████████████████████████████████████████████
      net   ▁▁▁▁▁▁▁▁████████████████████████████████████████████████████

    Timelines (ms, priority, reason)

    news
      0..180  9  its own

    net
        0..25  3  its own
      25..180  9  lent by news, as the visible tab
                    path: news -[page]-> net
                    end:  still held, last issued at 170

    Seed 1: 4 messages sent, 0 lost. 0 loans expired on the way.

    """
  expect output_of("-", input) == expected
}

test "a mistake in a process's timings is reported with its line" with scenarios {
  halved = "process net priority 3\ntab news hidden 1 visible 9 lease 120\n"
  zero = """
    tab news hidden 1 visible 9 lease 1 renew 1000000000000000
    process net priority 3 lease 0 renew 25
    """
  expect result_of("-", halved) == CommandResult {
    exit_code: 1,
    stderr: "urgency: line 2: expected lease MS renew MS, but found 'lease 120'\n",
  }

  expect result_of("-", zero) == CommandResult {
    exit_code: 1,
    stderr: "urgency: line 2: expected milliseconds from 1 to 10^15, but found '0'\n",
  }
}

test "rule 9: the same timings on every process give the same report as on the lease line" (
  seed: Int,
) {
  plain = generators.stormy_script(seed)
  var declared = copy plain
  for edit member in declared.members { member.timing = plain.timing }
  for unused in [1, 5000] {
    declared.timing = Timing { lease: unused, renewal: unused }
    for lists_gaps in [false, true] {
      expect play(declared, lists_gaps, true) == play(plain, lists_gaps, true)
    }
  }
}

test "a lone CR ends a line, and so a comment" with scenarios {
  input = "# a tab waits on net\rtab news hidden 1 visible 9\r"
    + "process net priority 3  # the network service\rat 0 switch news\r"
    + "at 10 request page news -> net\rat 50 reply page\rat 100 end\r"
  expected = """
    net 10..15 ran 3 due 9 (page delayed): news -[page]-> net

    news: low 0 ms, high 0 ms
    net: low 5 ms, high 0 ms

    Seed 1: 2 messages sent, 0 lost. 0 loans expired on the way.

    """
  expect output_of("- --gaps", input) == expected
}

test "a mistake's line number counts each kind of line end once" with scenarios {
  input = "# mixed line ends\rprocess net priority 3\r\n\rprocess disk priority 1\nat 0 crsh net\r"
  refusal = result_of("-", input)
  expect refusal.exit_code == 1 and refusal.stdout == ""
  expect refusal.stderr.starts_with("urgency: line 5: ")
}

test "a loan that arrives as its request is replied to is listed as refused" with scenarios {
  input = """
    process ui priority 9
    process net priority 1
    at 0 request page ui -> net
    at 5 reply page
    at 20 end
    """
  expected = """
    Priorities from 0 to 20 ms (the highest in each 1 ms, × if down)

      ui   ████████████████████
      net  ▁▁▁▁▁▁▁▁▁▁▁▁▁▁▁▁▁▁▁▁

    Timelines (ms, priority, reason)

    ui
      0..20  9  its own

    net
      0..20  1  its own

    Late loans that were refused

      5  net refused priority 9, issued at 0
           path: ui -[page]-> net
           why:  withdrawn, as request page ended at 5

    Seed 1: 2 messages sent, 0 lost. 0 loans expired on the way.

    """
  expect output_of("-", input) == expected
}

test "so is one that arrives just ahead of its withdrawal" with scenarios {
  input = """
    process ui priority 9
    process net priority 1
    at 0 request page ui -> net
    at 1 link ui -> net delay 4
    at 1 cancel page
    at 20 end
    """
  expected = """
    Priorities from 0 to 20 ms (the highest in each 1 ms, × if down)

      ui   ████████████████████
      net  ▁▁▁▁▁▁▁▁▁▁▁▁▁▁▁▁▁▁▁▁

    Timelines (ms, priority, reason)

    ui
      0..20  9  its own

    net
      0..20  1  its own

    Late loans that were refused

      5  net refused priority 9, issued at 0
           path: ui -[page]-> net
           why:  withdrawn, as request page ended at 1

    Seed 1: 2 messages sent, 0 lost. 0 loans expired on the way.

    """
  expect output_of("-", input) == expected
}

test "a late renewal doesn't revive what a tab lent before its restart" with scenarios {
  input = """
    tab news hidden 3 visible 9
    tab mail hidden 1 visible 9
    process net priority 1
    at 0 switch news
    at 0 request page news -> net
    at 100 link news -> net delay 350
    at 101 link news -> net
    at 110 crash news
    at 120 switch mail
    at 130 restart news
    at 140 request again news -> net
    at 600 end
    """
  expected = """
    Priorities from 0 to 600 ms (the highest in each 10 ms, × if down)

      news  ███████████××▄▄▄▄▄▄▄▄▄▄▄▄▄▄▄▄▄▄▄▄▄▄▄▄▄▄▄▄▄▄▄▄▄▄▄▄▄▄▄▄▄▄▄▄▄▄▄
      mail  ▁▁▁▁▁▁▁▁▁▁▁▁████████████████████████████████████████████████
      net   ███████████████▄▄▄▄▄▄▄▄▄▄▄▄▄▄▄▄▄▄▄▄▄▄▄▄▄▄▄▄▄▄▄▄▄▄▄▄▄▄▄▄▄▄▄▄▄

    Timelines (ms, priority, reason)

    news
        0..110  9  its own
      110..130  -  down
      130..600  3  its own

    mail
        0..120  1  its own
      120..600  9  its own

    net
          0..5  1  its own
        5..145  9  lent by news, as the visible tab
                     path: news -[page]-> net
                     end:  withdrawn, as news restarted at 130
      145..600  3  lent by news
                     path: news -[again]-> net
                     end:  still held, last issued at 540

    Late loans that were refused

      450  net refused priority 9, issued at 100
             path: news -[page]-> net
             why:  withdrawn, as news restarted at 130

    Messages

        0  news to net, arrives at 5
             lend 9, issued at 0: news -[page]-> net
      100  news to net, arrives at 450
             lend 9, issued at 100: news -[page]-> net
      140  news to net, arrives at 145
             withdraw: news restarted at 130
             lend 3, issued at 140: news -[again]-> net
      240  news to net, arrives at 245
             withdraw: news restarted at 130
             lend 3, issued at 240: news -[again]-> net
      340  news to net, arrives at 345
             withdraw: news restarted at 130
             lend 3, issued at 340: news -[again]-> net
      440  news to net, arrives at 445
             withdraw: news restarted at 130
             lend 3, issued at 440: news -[again]-> net
      540  news to net, arrives at 545
             lend 3, issued at 540: news -[again]-> net

    Seed 1: 7 messages sent, 0 lost. 0 loans expired on the way.

    """
  expect output_of("- --messages", input) == expected
}

test "a restart withdraws a loan that came by another path, and sends nothing by itself"
    with scenarios {
  input = """
    process ui priority 7
    process net priority 1
    process gpu priority 1
    process disk priority 1
    at 0 request page ui -> net
    at 0 request cache net -> disk
    at 0 request tile gpu -> disk
    at 30 crash ui
    at 40 restart ui
    at 40 request frame ui -> gpu
    at 70 reply frame
    at 100 end
    """
  expected = """
    net 0..5 ran 1 due 7 (page delayed): ui -[page]-> net
    net 30..100 ran 7 due 1 (ui crashed): ui -[page]-> net
    gpu 40..45 ran 1 due 7 (frame delayed): ui -[frame]-> gpu
    disk 0..5 ran 1 due 7 (page delayed): ui -[page]-> net -[cache]-> disk
    disk 5..10 ran 1 due 7 (cache delayed): ui -[page]-> net -[cache]-> disk
    disk 30..40 ran 7 due 1 (ui crashed): ui -[page]-> net -[cache]-> disk
    disk 70..75 ran 7 due 1 (frame replied): ui -[frame]-> gpu -[tile]-> disk

    ui: low 0 ms, high 0 ms
    net: low 5 ms, high 70 ms
    gpu: low 5 ms, high 0 ms
    disk: low 10 ms, high 15 ms

    Seed 1: 8 messages sent, 0 lost. 0 loans expired on the way.

    """
  expect output_of("- --gaps", input) == expected
}

test "a restart's withdrawal is repeated, and follows the loans that rested on it" with scenarios {
  input = """
    tab news hidden 1 visible 9 lease 200 renew 30
    tab mail hidden 1 visible 9
    process net priority 3 lease 2000 renew 500
    process disk priority 2
    at 0 switch news
    at 0 request page news -> net
    at 0 request cache net -> disk
    at 20 crash news
    at 30 switch mail
    at 40 restart news
    at 50 link news -> net loss 100%
    at 50 request again news -> net
    at 51 link news -> net
    at 105 end
    """
  expected = """
    net 0..5 ran 3 due 9 (page delayed): news -[page]-> net
    net 20..85 ran 9 due 3 (news crashed): news -[page]-> net
    disk 0..5 ran 2 due 9 (page delayed): news -[page]-> net -[cache]-> disk
    disk 5..10 ran 3 due 9 (cache delayed): news -[page]-> net -[cache]-> disk
    disk 20..90 ran 9 due 3 (news crashed): news -[page]-> net -[cache]-> disk

    news: low 0 ms, high 0 ms
    mail: low 0 ms, high 0 ms
    net: low 5 ms, high 65 ms
    disk: low 10 ms, high 70 ms

    Messages

       0  news to net, arrives at 5
            lend 9, issued at 0: news -[page]-> net
       0  net to disk, arrives at 5
            lend 3, issued at 0: net -[cache]-> disk
       5  net to disk, arrives at 10
            lend 9, issued at 0: news -[page]-> net -[cache]-> disk
      50  news to net, lost
            withdraw: news restarted at 40
            lend 1, issued at 50: news -[again]-> net
      80  news to net, arrives at 85
            withdraw: news restarted at 40
            lend 1, issued at 80: news -[again]-> net
      85  net to disk, arrives at 90
            withdraw: news restarted at 40

    Seed 1: 6 messages sent, 1 lost. 0 loans expired on the way.

    """
  expect output_of("- --gaps --messages", input) == expected
}
