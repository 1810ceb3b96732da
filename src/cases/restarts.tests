// What a restart withdraws, and how word of it spreads.
import server/scenarios
import /src/main { output_of }

test "a late renewal doesn't revive what a tab lent before its restart" with scenarios {
  input = """
    tab news hidden 3 visible 9
    tab mail hidden 1 visible 9
    process net priority 1
    at 0 switch news
    at 0 request page news -> net
    at 100 link news -> net delay 350
    at 101 link news -> net
    at 110 crash news
    at 120 switch mail
    at 130 restart news
    at 140 request again news -> net
    at 600 end
    """
  expected = """
    Priorities from 0 to 600 ms (the highest in each 10 ms, × if down)

      news  ███████████××▄▄▄▄▄▄▄▄▄▄▄▄▄▄▄▄▄▄▄▄▄▄▄▄▄▄▄▄▄▄▄▄▄▄▄▄▄▄▄▄▄▄▄▄▄▄▄
      mail  ▁▁▁▁▁▁▁▁▁▁▁▁████████████████████████████████████████████████
      net   ███████████████▄▄▄▄▄▄▄▄▄▄▄▄▄▄▄▄▄▄▄▄▄▄▄▄▄▄▄▄▄▄▄▄▄▄▄▄▄▄▄▄▄▄▄▄▄

    Timelines (ms, priority, reason)

    news
        0..110  9  its own
      110..130  -  down
      130..600  3  its own

    mail
        0..120  1  its own
      120..600  9  its own

    net
          0..5  1  its own
        5..145  9  lent by news, as the visible tab
                     path: news -[page]-> net
                     end:  withdrawn, as news restarted at 130
      145..600  3  lent by news
                     path: news -[again]-> net
                     end:  still held, last issued at 540

    Late loans that were refused

      450  net refused priority 9, issued at 100
             path: news -[page]-> net
             why:  withdrawn, as news restarted at 130

    Messages

        0  news to net, arrives at 5
             lend 9, issued at 0: news -[page]-> net
      100  news to net, arrives at 450
             lend 9, issued at 100: news -[page]-> net
      140  news to net, arrives at 145
             withdraw: news restarted at 130
             lend 3, issued at 140: news -[again]-> net
      240  news to net, arrives at 245
             withdraw: news restarted at 130
             lend 3, issued at 240: news -[again]-> net
      340  news to net, arrives at 345
             withdraw: news restarted at 130
             lend 3, issued at 340: news -[again]-> net
      440  news to net, arrives at 445
             withdraw: news restarted at 130
             lend 3, issued at 440: news -[again]-> net
      540  news to net, arrives at 545
             lend 3, issued at 540: news -[again]-> net

    Seed 1: 7 messages sent, 0 lost. 0 loans expired on the way.

    """
  expect output_of("- --messages", input) == expected
}

test "a restart withdraws a loan that came by another path, and sends nothing by itself"
    with scenarios {
  input = """
    process ui priority 7
    process net priority 1
    process gpu priority 1
    process disk priority 1
    at 0 request page ui -> net
    at 0 request cache net -> disk
    at 0 request tile gpu -> disk
    at 30 crash ui
    at 40 restart ui
    at 40 request frame ui -> gpu
    at 70 reply frame
    at 100 end
    """
  expected = """
    net 0..5 ran 1 due 7 (page delayed): ui -[page]-> net
    net 30..100 ran 7 due 1 (ui crashed): ui -[page]-> net
    gpu 40..45 ran 1 due 7 (frame delayed): ui -[frame]-> gpu
    disk 0..5 ran 1 due 7 (page delayed): ui -[page]-> net -[cache]-> disk
    disk 5..10 ran 1 due 7 (cache delayed): ui -[page]-> net -[cache]-> disk
    disk 30..40 ran 7 due 1 (ui crashed): ui -[page]-> net -[cache]-> disk
    disk 70..75 ran 7 due 1 (frame replied): ui -[frame]-> gpu -[tile]-> disk

    ui: low 0 ms, high 0 ms
    net: low 5 ms, high 70 ms
    gpu: low 5 ms, high 0 ms
    disk: low 10 ms, high 15 ms

    Seed 1: 8 messages sent, 0 lost. 0 loans expired on the way.

    """
  expect output_of("- --gaps", input) == expected
}

test "a restart's withdrawal is repeated, and follows the loans that rested on it" with scenarios {
  input = """
    tab news hidden 1 visible 9 lease 200 renew 30
    tab mail hidden 1 visible 9
    process net priority 3 lease 2000 renew 500
    process disk priority 2
    at 0 switch news
    at 0 request page news -> net
    at 0 request cache net -> disk
    at 20 crash news
    at 30 switch mail
    at 40 restart news
    at 50 link news -> net loss 100%
    at 50 request again news -> net
    at 51 link news -> net
    at 105 end
    """
  expected = """
    net 0..5 ran 3 due 9 (page delayed): news -[page]-> net
    net 20..85 ran 9 due 3 (news crashed): news -[page]-> net
    disk 0..5 ran 2 due 9 (page delayed): news -[page]-> net -[cache]-> disk
    disk 5..10 ran 3 due 9 (cache delayed): news -[page]-> net -[cache]-> disk
    disk 20..90 ran 9 due 3 (news crashed): news -[page]-> net -[cache]-> disk

    news: low 0 ms, high 0 ms
    mail: low 0 ms, high 0 ms
    net: low 5 ms, high 65 ms
    disk: low 10 ms, high 70 ms

    Messages

       0  news to net, arrives at 5
            lend 9, issued at 0: news -[page]-> net
       0  net to disk, arrives at 5
            lend 3, issued at 0: net -[cache]-> disk
       5  net to disk, arrives at 10
            lend 9, issued at 0: news -[page]-> net -[cache]-> disk
      50  news to net, lost
            withdraw: news restarted at 40
            lend 1, issued at 50: news -[again]-> net
      80  news to net, arrives at 85
            withdraw: news restarted at 40
            lend 1, issued at 80: news -[again]-> net
      85  net to disk, arrives at 90
            withdraw: news restarted at 40

    Seed 1: 6 messages sent, 1 lost. 0 loans expired on the way.

    """
  expect output_of("- --gaps --messages", input) == expected
}
