// What the command says of each boost, and of each loan that was refused.
import server/scenarios
import /src/main { output_of }

test "explains a boost, its withdrawal and the late renewal" with scenarios {
  expected = """
    Priorities from 0 to 600 ms (the highest in each 10 ms, × if down)

      news  ███████████████▁▁▁▁▁▁▁▁▁▁▁▁▁▁▁▁▁▁▁▁▁▁▁▁▁▁▁▁▁▁▁▁▁▁▁▁▁▁▁▁▁▁▁▁▁
      mail  ▁▁▁▁▁▁▁▁▁▁▁▁▁▁▁█████████████████████████████████████████████
      net   ████████████████▄▄▄▄▄▄▄▄▄▄▄▄▄▄▄▄▄▄▄▄▄▄▄▄▄▄▄▄▄▄▄▄▄▄▄▄▄▄▄▄▄▄▄▄

    Timelines (ms, priority, reason)

    news
        0..150  9  its own
      150..600  1  its own

    mail
        0..150  1  its own
      150..600  9  its own

    net
          0..5  3  its own
        5..155  9  lent by news, as the visible tab
                     path: news -[page]-> net
                     end:  withdrawn, as news lowered its priority at 150
      155..600  3  its own

    Late loans that were refused

      350  net refused priority 9, issued at 100
             path: news -[page]-> net
             why:  withdrawn, as news lowered its priority at 150

    Seed 1: 7 messages sent, 0 lost. 0 loans expired on the way.

    """
  expect output_of("late.txt") == expected
}

test "explains every other way for a boost to end" with scenarios {
  input = """
    process a priority 5
    process b priority 7
    process c priority 1
    process d priority 0
    at 0 request ac a -> c
    at 0 request cd c -> d
    at 20 request bc b -> c
    at 40 reply bc
    at 150 crash a
    at 600 request bd b -> d
    at 650 crash d
    at 660 restart d
    at 900 end
    """
  expected = """
    d
          0..5  0  its own
         5..10  1  lent by c
                     path: c -[cd]-> d
                     end:  still valid, but no longer needed
        10..30  5  lent by a
                     path: a -[ac]-> c -[cd]-> d
                     end:  still valid, but no longer needed
        30..45  7  lent by b
                     path: b -[bc]-> c -[cd]-> d
                     end:  withdrawn, as request bc ended at 40
       45..500  5  lent by a
                     path: a -[ac]-> c -[cd]-> d
                     end:  expired, as no renewal came after the one issued at 100
      500..605  1  lent by c
                     path: c -[cd]-> d
                     end:  still valid, but no longer needed
      605..650  7  lent by b
                     path: b -[bd]-> d
                     end:  lost in the crash
      650..660  -  down
      660..705  0  its own
      705..900  7  lent by b
                     path: b -[bd]-> d
                     end:  still held, last issued at 800
    """
  expect output_of("-", input).contains(expected)
}

test "a loan that's renewed and outranked just as it would expire isn't called expired"
    with scenarios {
  input = """
    process a priority 5
    process b priority 7
    process c priority 1
    at 0 request ac a -> c
    at 50 link a -> c delay 300
    at 395 request bc b -> c
    at 450 end
    """
  expected = """
        5..400  5  lent by a
                     path: a -[ac]-> c
                     end:  still valid, but no longer needed
      400..450  7  lent by b
    """
  expect output_of("-", input).contains(expected)
}

test "explains a loan that's refused after a restart, and counts one that came too late"
    with scenarios {
  input = """
    network delay 50
    process a priority 5
    process b priority 1
    at 0 request r a -> b
    at 10 crash b
    at 20 restart b
    at 60 link a -> b delay 400
    at 501 end
    """
  expected = """
    Late loans that were refused

      50  b refused priority 5, issued at 0
            path: a -[r]-> b
            why:  issued before the process restarted

    Seed 1: 6 messages sent, 0 lost. 1 loan expired on the way.

    """
  expect output_of("-", input).ends_with(expected)
}

test "a loan that arrives as its request is replied to is listed as refused" with scenarios {
  input = """
    process ui priority 9
    process net priority 1
    at 0 request page ui -> net
    at 5 reply page
    at 20 end
    """
  expected = """
    Priorities from 0 to 20 ms (the highest in each 1 ms, × if down)

      ui   ████████████████████
      net  ▁▁▁▁▁▁▁▁▁▁▁▁▁▁▁▁▁▁▁▁

    Timelines (ms, priority, reason)

    ui
      0..20  9  its own

    net
      0..20  1  its own

    Late loans that were refused

      5  net refused priority 9, issued at 0
           path: ui -[page]-> net
           why:  withdrawn, as request page ended at 5

    Seed 1: 2 messages sent, 0 lost. 0 loans expired on the way.

    """
  expect output_of("-", input) == expected
}

test "so is one that arrives just ahead of its withdrawal" with scenarios {
  input = """
    process ui priority 9
    process net priority 1
    at 0 request page ui -> net
    at 1 link ui -> net delay 4
    at 1 cancel page
    at 20 end
    """
  expected = """
    Priorities from 0 to 20 ms (the highest in each 1 ms, × if down)

      ui   ████████████████████
      net  ▁▁▁▁▁▁▁▁▁▁▁▁▁▁▁▁▁▁▁▁

    Timelines (ms, priority, reason)

    ui
      0..20  9  its own

    net
      0..20  1  its own

    Late loans that were refused

      5  net refused priority 9, issued at 0
           path: ui -[page]-> net
           why:  withdrawn, as request page ended at 1

    Seed 1: 2 messages sent, 0 lost. 0 loans expired on the way.

    """
  expect output_of("-", input) == expected
}

test "a request outlasts its receiver's crash, and its end is dated by what that process knew"
    with scenarios {
  input = """
    process ui priority 9
    process net priority 1
    at 0 crash net
    at 10 request page ui -> net
    at 15 restart net
    at 150 link ui -> net loss 100%
    at 150 cancel page
    at 200 reply page
    at 240 end
    """
  expected = """
    Priorities from 0 to 240 ms (the highest in each 4 ms, × if down)

      ui   ████████████████████████████████████████████████████████████
      net  ×××▁▁▁▁▁▁▁▁▁▁▁▁▁▁▁▁▁▁▁▁▁▁▁▁▁██████████████████████▁▁▁▁▁▁▁▁▁▁

    Timelines (ms, priority, reason)

    ui
      0..240  9  its own

    net
         0..15  -  down
       15..115  1  its own
      115..200  9  lent by ui
                     path: ui -[page]-> net
                     end:  withdrawn, as request page ended at 200
      200..240  1  its own

    Seed 1: 3 messages sent, 1 lost. 0 loans expired on the way.

    """
  expect output_of("-", input) == expected
}
