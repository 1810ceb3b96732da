// Processes that have a lease and a renewal period of their own.
import server/scenarios
import /src/main { output_of }

test "a tab renews at its own period, and its loan lasts for its own lease" with scenarios {
  input = """
    tab news hidden 1 visible 9 lease 120 renew 50
    process net priority 3
    at 0 switch news
    at 0 request page news -> net
    at 130 crash news
    """
  expected = """
    Priorities from 0 to 930 ms (the highest in each 16 ms, × if down)

      news  █████████××××××××××××××××××××××××××××××××××××××××××××××××××
      net   ██████████████▁▁▁▁▁▁▁▁▁▁▁▁▁▁▁▁▁▁▁▁▁▁▁▁▁▁▁▁▁▁▁▁▁▁▁▁▁▁▁▁▁▁▁▁▁

    Timelines (ms, priority, reason)

    news
        0..130  9  its own
      130..930  -  down

    net
          0..5  3  its own
        5..220  9  lent by news, as the visible tab
                     path: news -[page]-> net
                     end:  expired, as no renewal came after the one issued at 100
      220..930  3  its own

    Messages

        0  news to net, arrives at 5
             lend 9, issued at 0: news -[page]-> net
       50  news to net, arrives at 55
             lend 9, issued at 50: news -[page]-> net
      100  news to net, arrives at 105
             lend 9, issued at 100: news -[page]-> net

    Seed 1: 3 messages sent, 0 lost. 0 loans expired on the way.

    """
  expect output_of("- --messages", input) == expected
}

test "a short lease stays short when a process with a long one passes it on" with scenarios {
  input = """
    tab news hidden 1 visible 9 lease 120 renew 25
    process net priority 3 lease 2000 renew 500
    process disk priority 2
    at 0 switch news
    at 100 request page news -> net
    at 100 request cache net -> disk
    at 210 crash news
    at 1200 end
    """
  expected = """
    net 100..105 ran 3 due 9 (page delayed): news -[page]-> net
    net 210..320 ran 9 due 3 (news crashed): news -[page]-> net
    disk 100..105 ran 2 due 9 (page delayed): news -[page]-> net -[cache]-> disk
    disk 105..110 ran 3 due 9 (cache delayed): news -[page]-> net -[cache]-> disk
    disk 210..320 ran 9 due 3 (news crashed): news -[page]-> net -[cache]-> disk

    news: low 0 ms, high 0 ms
    net: low 5 ms, high 110 ms
    disk: low 10 ms, high 110 ms

    Seed 1: 13 messages sent, 0 lost. 0 loans expired on the way.

    """
  expect output_of("- --gaps", input) == expected
}

test "a long lease stays long at a process with a short one" with scenarios {
  input = """
    process sync priority 6 lease 1000 renew 300
    process disk priority 2 lease 50 renew 10
    at 0 request save sync -> disk
    at 1 link sync -> disk loss 100%
    at 1100 link sync -> disk
    at 1400 end
    """
  expected = """
    disk 0..5 ran 2 due 6 (save delayed): sync -[save]-> disk
    disk 1000..1200 ran 2 due 6 (save lost): sync -[save]-> disk
    disk 1200..1205 ran 2 due 6 (save delayed): sync -[save]-> disk

    sync: low 0 ms, high 0 ms
    disk: low 210 ms, high 0 ms

    Seed 1: 5 messages sent, 3 lost. 0 loans expired on the way.

    """
  expect output_of("- --gaps", input) == expected
}

test "a loan expires on the way by its origin's lease" with scenarios {
  input = """
    tab news hidden 1 visible 9 lease 60 renew 200
    process sync priority 6
    process disk priority 2 lease 900 renew 100
    at 0 link news -> disk delay 60
    at 0 link sync -> disk delay 60
    at 0 switch news
    at 0 request page news -> disk
    at 0 request save sync -> disk
    at 150 link news -> disk delay 59
    at 350 end
    """
  expected = """
    disk 0..60 ran 2 due 9 (page delayed): news -[page]-> disk
    disk 60..200 ran 6 due 9 (page expired): news -[page]-> disk
    disk 200..259 ran 6 due 9 (page delayed): news -[page]-> disk
    disk 260..350 ran 6 due 9 (page expired): news -[page]-> disk

    news: low 0 ms, high 0 ms
    sync: low 0 ms, high 0 ms
    disk: low 349 ms, high 0 ms

    Seed 1: 6 messages sent, 0 lost. 1 loan expired on the way.

    """
  expect output_of("- --gaps", input) == expected
}

test "the run ends by the longest lease that a process goes by" with scenarios {
  input = """
    tab news hidden 1 visible 9 lease 60 renew 50
    process net priority 3 lease 80 renew 20
    at 0 switch news
    at 20 request page news -> net
    """
  expected = """
    Priorities from 0 to 180 ms (the highest in each 3 ms, × if down)

      news  ████████████████████████████████████████████████████████████
      net   ▁▁▁▁▁▁▁▁████████████████████████████████████████████████████

    Timelines (ms, priority, reason)

    news
      0..180  9  its own

    net
        0..25  3  its own
      25..180  9  lent by news, as the visible tab
                    path: news -[page]-> net
                    end:  still held, last issued at 170

    Seed 1: 4 messages sent, 0 lost. 0 loans expired on the way.

    """
  expect output_of("-", input) == expected
}
