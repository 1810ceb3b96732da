// What the processes send, and in what order.
import server/scenarios
import /src/main { output_of }

test "--messages lists what was sent" with scenarios {
  input = """
    process a priority 5
    process b priority 1
    at 0 request r a -> b
    at 50 link a -> b loss 100%
    at 60 cancel r
    """
  expected = """
    Messages

       0  a to b, arrives at 5
            lend 5, issued at 0: a -[r]-> b
      60  a to b, lost
            withdraw: request r ended at 60

    Seed 1: 2 messages sent, 1 lost. 0 loans expired on the way.

    """
  expect output_of("--messages -", input).ends_with(expected)
}

test "a loan that was too low to pass on goes when its holder is hidden" with scenarios {
  input = """
    process sync priority 5 lease 2000 renew 500
    tab news hidden 1 visible 9
    tab mail hidden 1 visible 9
    process disk priority 2
    at 0 switch news
    at 0 request save sync -> news
    at 0 request file news -> disk
    at 50 switch mail
    at 60 end
    """
  expected = """
    Priorities from 0 to 60 ms (the highest in each 1 ms, × if down)

      sync  ▅▅▅▅▅▅▅▅▅▅▅▅▅▅▅▅▅▅▅▅▅▅▅▅▅▅▅▅▅▅▅▅▅▅▅▅▅▅▅▅▅▅▅▅▅▅▅▅▅▅▅▅▅▅▅▅▅▅▅▅
      news  ██████████████████████████████████████████████████▅▅▅▅▅▅▅▅▅▅
      mail  ▁▁▁▁▁▁▁▁▁▁▁▁▁▁▁▁▁▁▁▁▁▁▁▁▁▁▁▁▁▁▁▁▁▁▁▁▁▁▁▁▁▁▁▁▁▁▁▁▁▁██████████
      disk  ▃▃▃▃▃██████████████████████████████████████████████████▅▅▅▅▅

    Timelines (ms, priority, reason)

    sync
      0..60  5  its own

    news
       0..50  9  its own
      50..60  5  lent by sync
                   path: sync -[save]-> news
                   end:  still held, last issued at 0

    mail
       0..50  1  its own
      50..60  9  its own

    disk
        0..5  2  its own
       5..55  9  lent by news, as the visible tab
                   path: news -[file]-> disk
                   end:  withdrawn, as news lowered its priority at 50
      55..60  5  lent by sync
                   path: sync -[save]-> news -[file]-> disk
                   end:  still held, last issued at 0

    Messages

       0  sync to news, arrives at 5
            lend 5, issued at 0: sync -[save]-> news
       0  news to disk, arrives at 5
            lend 9, issued at 0: news -[file]-> disk
      50  news to disk, arrives at 55
            withdraw: news lowered its priority at 50
            lend 1, issued at 50: news -[file]-> disk
            lend 5, issued at 0: sync -[save]-> news -[file]-> disk

    Seed 1: 3 messages sent, 0 lost. 0 loans expired on the way.

    """
  expect output_of("- --messages", input) == expected
}

test "withdrawals go in the order that their loans were first lent" with scenarios {
  input = """
    process ui priority 9
    process sync priority 6
    process net priority 3
    process disk priority 1
    at 0 request cache net -> disk
    at 0 request up sync -> net
    at 10 request page ui -> net
    at 10 request spare ui -> net
    at 40 reply page
    at 40 reply up
    at 50 cancel spare
    at 70 end
    """
  expected = """
    net 0..5 ran 3 due 6 (up delayed): sync -[up]-> net
    net 10..15 ran 6 due 9 (page delayed): ui -[page]-> net
    net 50..55 ran 9 due 3 (spare cancelled): ui -[spare]-> net
    disk 0..5 ran 1 due 6 (up delayed): sync -[up]-> net -[cache]-> disk
    disk 5..10 ran 3 due 6 (cache delayed): sync -[up]-> net -[cache]-> disk
    disk 10..15 ran 6 due 9 (page delayed): ui -[page]-> net -[cache]-> disk
    disk 15..20 ran 6 due 9 (cache delayed): ui -[page]-> net -[cache]-> disk
    disk 50..60 ran 9 due 3 (spare cancelled): ui -[spare]-> net -[cache]-> disk

    ui: low 0 ms, high 0 ms
    sync: low 0 ms, high 0 ms
    net: low 10 ms, high 5 ms
    disk: low 20 ms, high 10 ms

    Messages

       0  sync to net, arrives at 5
            lend 6, issued at 0: sync -[up]-> net
       0  net to disk, arrives at 5
            lend 3, issued at 0: net -[cache]-> disk
       5  net to disk, arrives at 10
            lend 6, issued at 0: sync -[up]-> net -[cache]-> disk
      10  ui to net, arrives at 15
            lend 9, issued at 10: ui -[page]-> net
      10  ui to net, arrives at 15
            lend 9, issued at 10: ui -[spare]-> net
      15  net to disk, arrives at 20
            lend 9, issued at 10: ui -[page]-> net -[cache]-> disk
      40  net to disk, arrives at 45
            withdraw: request up ended at 40
            withdraw: request page ended at 40
            lend 9, issued at 10: ui -[spare]-> net -[cache]-> disk
      40  ui to net, arrives at 45
            withdraw: request page ended at 40
      40  sync to net, arrives at 45
            withdraw: request up ended at 40
      50  ui to net, arrives at 55
            withdraw: request spare ended at 50
      55  net to disk, arrives at 60
            withdraw: request spare ended at 50

    Seed 1: 11 messages sent, 0 lost. 0 loans expired on the way.

    """
  expect output_of("- --gaps --messages", input) == expected
}

test "the later of two settings counts, and waiting on oneself lends nothing" with scenarios {
  input = """
    network delay 9 loss 100%
    lease 50 renew 10
    network loss 0%
    lease 60 renew 40
    process ui priority 9
    process net priority 1
    at 0 request loop ui -> ui
    at 0 request page ui -> net
    at 50 crash ui
    """
  expected = """
    net 0..9 ran 1 due 9 (page delayed): ui -[page]-> net
    net 50..100 ran 9 due 1 (ui crashed): ui -[page]-> net

    ui: low 0 ms, high 0 ms
    net: low 9 ms, high 50 ms

    Messages

       0  ui to net, arrives at 9
            lend 9, issued at 0: ui -[page]-> net
      40  ui to net, arrives at 49
            lend 9, issued at 40: ui -[page]-> net

    Seed 1: 2 messages sent, 0 lost. 0 loans expired on the way.

    """
  expect output_of("- --gaps --messages", input) == expected
}
