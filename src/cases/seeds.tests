// What --seed and --seeds do.
import server/scenarios
import /src/main { output_of, result_of }

test "--seed takes the place of the script's" with scenarios {
  cast = "network delay 1..99\nprocess a priority 5\nprocess b priority 1\nat 0 request r a -> b"
  chosen = result_of("--seed 7 -", "seed 3\n{cast}")
  expect chosen == result_of("-", "seed 7\n{cast}")
  expect chosen != result_of("-", "seed 3\n{cast}")
}

test "--seeds sums up a run for each seed, in place of the script's" with scenarios {
  input = """
    network delay 5..20 loss 10%
    seed 99
    tab news hidden 1 visible 9
    tab mail hidden 1 visible 9
    process net priority 3
    process disk priority 2
    at 0 switch news
    at 100 request page news -> net
    at 150 request cache net -> disk
    at 600 switch mail
    at 800 reply cache
    at 850 reply page
    at 1000 end
    """
  expected = """
    news low: median 0, p95 0, worst 0 (seed 1)
    news high: median 0, p95 0, worst 0 (seed 1)
    mail low: median 0, p95 0, worst 0 (seed 1)
    mail high: median 0, p95 0, worst 0 (seed 1)
    net low: median 14, p95 119, worst 206 (seed 40)
    net high: median 12, p95 20, worst 119 (seed 23)
    disk low: median 16, p95 170, worst 273 (seed 38)
    disk high: median 28, p95 200, worst 200 (seed 3)
    messages sent: median 22, p95 22, worst 22 (seed 1)

    """
  expect output_of("- --seeds 1..40", input) == expected
}

test "--seeds goes by a process's own timings, which outlast a restart" with scenarios {
  input = """
    process sync priority 6 lease 90 renew 30
    process backup priority 5
    process net priority 3
    process disk priority 2
    lease 200 renew 80
    at 0 request up sync -> net
    at 0 request copy backup -> disk
    at 40 crash sync
    at 100 crash backup
    at 200 restart sync
    at 210 request again sync -> net
    at 280 crash sync
    """
  expected = """
    sync low: median 0, p95 0, worst 0 (seed 1)
    sync high: median 0, p95 0, worst 0 (seed 1)
    backup low: median 0, p95 0, worst 0 (seed 1)
    backup high: median 0, p95 0, worst 0 (seed 1)
    net low: median 10, p95 10, worst 10 (seed 1)
    net high: median 160, p95 160, worst 160 (seed 1)
    disk low: median 5, p95 5, worst 5 (seed 1)
    disk high: median 180, p95 180, worst 180 (seed 1)
    messages sent: median 7, p95 7, worst 7 (seed 1)

    """
  expect output_of("- --seeds 1..3", input) == expected
}

test "--seeds takes any seed from 0, and prints no commas" with scenarios {
  input = "lease 9 renew 1\nprocess a priority 5\nprocess b priority 1\nnetwork loss 100%\n"
    + "at 0 request r a -> b\nat 1200 end"
  seed = each(0, Int.max_value())
  expected = """
    a low: median 0, p95 0, worst 0 (seed {seed})
    a high: median 0, p95 0, worst 0 (seed {seed})
    b low: median 1200, p95 1200, worst 1200 (seed {seed})
    b high: median 0, p95 0, worst 0 (seed {seed})
    messages sent: median 1200, p95 1200, worst 1200 (seed {seed})

    """
  expect output_of("- --seeds {seed}..{seed}", input) == expected
}

test "--seeds refuses a bad range, and the options that are about one run" with scenarios {
  rest = each(
    "5",
    "1..",
    "..5",
    "a..b",
    "1...5",
    "1..2..3",
    "-1..5",
    "+1..5",
    "1.0..2",
    "5..4",
    "0..100000",
    "0..9223372036854775807",
    "9223372036854775807..9223372036854775808",
    "1..5 --seed 3",
    "1..5 --gaps",
    "1..5 --messages",
  )
  refusal = result_of("chain.txt --seeds {rest}")
  expect refusal.exit_code == 2 and refusal.stdout == "" and refusal.stderr.contains("--seeds")
}
