// What a restart withdraws, and how word of it spreads.
import server/scenarios
import /src/main { output_of }

test "a late renewal doesn't revive what a tab lent before its restart" with scenarios {
  input = """
    tab news hidden 3 visible 9
    tab mail hidden 1 visible 9
    process net priority 1
    at 0 switch news
    at 0 request page news -> net
    at 100 link news -> net delay 350
    at 101 link news -> net
    at 110 crash news
    at 120 switch mail
    at 130 restart news
    at 140 request again news -> net
    at 600 end
    """
  expected = """
    Priorities from 0 to 600 ms (the highest in each 10 ms, × if down)

      news  ███████████××▄▄▄▄▄▄▄▄▄▄▄▄▄▄▄▄▄▄▄▄▄▄▄▄▄▄▄▄▄▄▄▄▄▄▄▄▄▄▄▄▄▄▄▄▄▄▄
      mail  ▁▁▁▁▁▁▁▁▁▁▁▁████████████████████████████████████████████████
      net   ███████████████▄▄▄▄▄▄▄▄▄▄▄▄▄▄▄▄▄▄▄▄▄▄▄▄▄▄▄▄▄▄▄▄▄▄▄▄▄▄▄▄▄▄▄▄▄

    Timelines (ms, priority, reason)

    news
        0..110  9  its own
      110..130  -  down
      130..600  3  its own

    mail
        0..120  1  its own
      120..600  9  its own

    net
          0..5  1  its own
        5..145  9  lent by news, as the visible tab
                     path: news -[page]-> net
                     end:  withdrawn, as news restarted at 130
      145..600  3  lent by news
                     path: news -[again]-> net
                     end:  still held, last issued at 540

    Late loans that were refused

      450  net refused priority 9, issued at 100
             path: news -[page]-> net
             why:  withdrawn, as news restarted at 130

    Messages

        0  news to net, arrives at 5
             lend 9, issued at 0: news -[page]-> net
      100  news to net, arrives at 450
             lend 9, issued at 100: news -[page]-> net
      140  news to net, arrives at 145
             withdraw: news restarted at 130
             lend 3, issued at 140: news -[again]-> net
      240  news to net, arrives at 245
             withdraw: news restarted at 130
             lend 3, issued at 240: news -[again]-> net
      340  news to net, arrives at 345
             withdraw: news restarted at 130
             lend 3, issued at 340: news -[again]-> net
      440  news to net, arrives at 445
             withdraw: news restarted at 130
             lend 3, issued at 440: news -[again]-> net
      540  news to net, arrives at 545
             lend 3, issued at 540: news -[again]-> net

    Seed 1: 7 messages sent, 0 lost. 0 loans expired on the way.

    """
  expect output_of("- --messages", input) == expected
}

test "a restart withdraws a loan that came by another path, and sends nothing by itself"
    with scenarios {
  input = """
    process ui priority 7
    process net priority 1
    process gpu priority 1
    process disk priority 1
    at 0 request page ui -> net
    at 0 request cache net -> disk
    at 0 request tile gpu -> disk
    at 30 crash ui
    at 40 restart ui
    at 40 request frame ui -> gpu
    at 70 reply frame
    at 100 end
    """
  expected = """
    net 0..5 ran 1 due 7 (page delayed): ui -[page]-> net
    net 30..100 ran 7 due 1 (ui crashed): ui -[page]-> net
    gpu 40..45 ran 1 due 7 (frame delayed): ui -[frame]-> gpu
    disk 0..5 ran 1 due 7 (page delayed): ui -[page]-> net -[cache]-> disk
    disk 5..10 ran 1 due 7 (cache delayed): ui -[page]-> net -[cache]-> disk
    disk 30..40 ran 7 due 1 (ui crashed): ui -[page]-> net -[cache]-> disk
    disk 70..75 ran 7 due 1 (frame replied): ui -[frame]-> gpu -[tile]-> disk

    ui: low 0 ms, high 0 ms
    net: low 5 ms, high 70 ms
    gpu: low 5 ms, high 0 ms
    disk: low 10 ms, high 15 ms

    Seed 1: 8 messages sent, 0 lost. 0 loans expired on the way.

    """
  expect output_of("- --gaps", input) == expected
}

test "a restart's withdrawal is repeated, and follows the loans that rested on it" with scenarios {
  input = """
    tab news hidden 1 visible 9 lease 200 renew 30
    tab mail hidden 1 visible 9
    process net priority 3 lease 2000 renew 500
    process disk priority 2
    at 0 switch news
    at 0 request page news -> net
    at 0 request cache net -> disk
    at 20 crash news
    at 30 switch mail
    at 40 restart news
    at 50 link news -> net loss 100%
    at 50 request again news -> net
    at 51 link news -> net
    at 105 end
    """
  expected = """
    net 0..5 ran 3 due 9 (page delayed): news -[page]-> net
    net 20..85 ran 9 due 3 (news crashed): news -[page]-> net
    disk 0..5 ran 2 due 9 (page delayed): news -[page]-> net -[cache]-> disk
    disk 5..10 ran 3 due 9 (cache delayed): news -[page]-> net -[cache]-> disk
    disk 20..90 ran 9 due 3 (news crashed): news -[page]-> net -[cache]-> disk

    news: low 0 ms, high 0 ms
    mail: low 0 ms, high 0 ms
    net: low 5 ms, high 65 ms
    disk: low 10 ms, high 70 ms

    Messages

       0  news to net, arrives at 5
            lend 9, issued at 0: news -[page]-> net
       0  net to disk, arrives at 5
            lend 3, issued at 0: net -[cache]-> disk
       5  net to disk, arrives at 10
            lend 9, issued at 0: news -[page]-> net -[cache]-> disk
      50  news to net, lost
            withdraw: news restarted at 40
            lend 1, issued at 50: news -[again]-> net
      80  news to net, arrives at 85
            withdraw: news restarted at 40
            lend 1, issued at 80: news -[again]-> net
      85  net to disk, arrives at 90
            withdraw: news restarted at 40

    Seed 1: 6 messages sent, 1 lost. 0 loans expired on the way.

    """
  expect output_of("- --gaps --messages", input) == expected
}

test "a fall in priority takes the place of the restart that loans carry" with scenarios {
  input = """
    tab news hidden 2 visible 9 lease 100 renew 40
    tab mail hidden 1 visible 9
    process net priority 1
    at 0 switch news
    at 10 crash news
    at 20 restart news
    at 30 request page news -> net
    at 50 switch mail
    at 180 end
    """
  expected = """
    net 30..35 ran 1 due 9 (page delayed): news -[page]-> net
    net 50..55 ran 9 due 2 (news lowered): news -[page]-> net

    news: low 0 ms, high 0 ms
    mail: low 0 ms, high 0 ms
    net: low 5 ms, high 5 ms

    Messages

       30  news to net, arrives at 35
             withdraw: news restarted at 20
             lend 9, issued at 30: news -[page]-> net
       50  news to net, arrives at 55
             withdraw: news lowered its priority at 50
             lend 2, issued at 50: news -[page]-> net
       90  news to net, arrives at 95
             withdraw: news lowered its priority at 50
             lend 2, issued at 90: news -[page]-> net
      130  news to net, arrives at 135
             withdraw: news lowered its priority at 50
             lend 2, issued at 130: news -[page]-> net
      170  news to net, arrives at 175
             lend 2, issued at 170: news -[page]-> net

    Seed 1: 5 messages sent, 0 lost. 0 loans expired on the way.

    """
  expect output_of("- --gaps --messages", input) == expected
}

// poll makes net take a step in every millisecond, which gets the old loans shelved.
test "a restart withdraws a loan that has long gone unrenewed" with scenarios {
  input = """
    process sync priority 5 lease 1000 renew 900
    process backup priority 5 lease 700 renew 900
    process poll priority 0 lease 10 renew 1
    process net priority 1
    process disk priority 0
    at 0 request tick poll -> net
    at 0 request copy backup -> net
    at 0 request up sync -> net
    at 10 crash sync
    at 10 crash backup
    at 300 request cache net -> disk
    at 400 restart sync
    at 410 request again sync -> net
    at 420 reply again
    at 780 end
    """
  expected = """
    Priorities from 0 to 780 ms (the highest in each 13 ms, × if down)

      sync    █×××××××××××××××××××××××××××××██████████████████████████████
      backup  █×××××××××××××××××××××××××××××××××××××××××××××××××××××××××××
      poll    ▁▁▁▁▁▁▁▁▁▁▁▁▁▁▁▁▁▁▁▁▁▁▁▁▁▁▁▁▁▁▁▁▁▁▁▁▁▁▁▁▁▁▁▁▁▁▁▁▁▁▁▁▁▁▁▁▁▁▁▁
      net     ██████████████████████████████████████████████████████▄▄▄▄▄▄
      disk    ▁▁▁▁▁▁▁▁▁▁▁▁▁▁▁▁▁▁▁▁▁▁▁███████████████████████████████▄▄▄▄▄▄

    Timelines (ms, priority, reason)

    sync
         0..10  5  its own
       10..400  -  down
      400..780  5  its own

    backup
        0..10  5  its own
      10..780  -  down

    poll
      0..780  0  its own

    net
          0..5  1  its own
        5..415  5  lent by sync
                     path: sync -[up]-> net
                     end:  withdrawn, as sync restarted at 400
      415..420  5  lent by sync
                     path: sync -[again]-> net
                     end:  withdrawn, as request again ended at 420
      420..700  5  lent by backup
                     path: backup -[copy]-> net
                     end:  expired, as no renewal came after the one issued at 0
      700..780  1  its own

    disk
        0..305  0  its own
      305..420  5  lent by sync
                     path: sync -[up]-> net -[cache]-> disk
                     end:  withdrawn, as sync restarted at 400
      420..425  5  lent by sync
                     path: sync -[again]-> net -[cache]-> disk
                     end:  withdrawn, as request again ended at 420
      425..700  5  lent by backup
                     path: backup -[copy]-> net -[cache]-> disk
                     end:  expired, as no renewal came after the one issued at 0
      700..780  1  lent by net
                     path: net -[cache]-> disk
                     end:  still held, last issued at 700

    Seed 1: 791 messages sent, 0 lost. 0 loans expired on the way.

    """
  expect output_of("-", input) == expected
}
