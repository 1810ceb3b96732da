// What --gaps prints.
import server/scenarios
import /src/main { output_of }

test "--gaps lists where a priority came late or stayed on, and the totals" with scenarios {
  expected = """
    net 100..105 ran 3 due 9 (page delayed): news -[page]-> net
    net 600..605 ran 9 due 3 (news lowered): news -[page]-> net
    disk 150..155 ran 2 due 9 (cache delayed): news -[page]-> net -[cache]-> disk
    disk 600..610 ran 9 due 3 (news lowered): news -[page]-> net -[cache]-> disk

    news: low 0 ms, high 0 ms
    mail: low 0 ms, high 0 ms
    net: low 5 ms, high 5 ms
    disk: low 5 ms, high 10 ms

    Seed 1: 22 messages sent, 0 lost. 0 loans expired on the way.

    """
  expect output_of("chain.txt --gaps") == expected
}

test "--gaps names a loan that's lost, delayed or forgotten" with scenarios {
  input = """
    lease 150 renew 100
    tab news hidden 1 visible 9
    process net priority 3
    at 0 switch news
    at 0 request page news -> net
    at 50 link news -> net loss 100%
    at 250 link news -> net
    at 330 crash net
    at 360 restart net
    at 450 link news -> net delay 70
    at 501 link news -> net delay 160
    at 690 end
    """
  expected = """
    net 0..5 ran 3 due 9 (page delayed): news -[page]-> net
    net 150..300 ran 3 due 9 (page lost): news -[page]-> net
    net 300..305 ran 3 due 9 (page delayed): news -[page]-> net
    net 360..400 ran 3 due 9 (page forgotten): news -[page]-> net
    net 400..405 ran 3 due 9 (page delayed): news -[page]-> net
    net 550..570 ran 3 due 9 (page delayed): news -[page]-> net
    net 650..690 ran 3 due 9 (page delayed): news -[page]-> net

    news: low 0 ms, high 0 ms
    net: low 265 ms, high 0 ms

    Seed 1: 7 messages sent, 2 lost. 0 loans expired on the way.

    """
  expect output_of("- --gaps", input) == expected
}

test "--gaps names a loan that's unsent or withdrawn, in a circle of waiters" with scenarios {
  input = """
    lease 60 renew 50
    tab news hidden 1 visible 9
    tab mail hidden 1 visible 9
    process net priority 1
    process disk priority 1
    at 0 switch news
    at 0 request page news -> net
    at 0 request back net -> news
    at 0 request cache net -> disk
    at 0 request direct news -> disk
    at 15 link news -> net delay 30
    at 15 link mail -> net delay 20
    at 20 switch mail
    at 20 request inbox mail -> net
    at 50 link mail -> net
    at 100 end
    """
  expected = """
    news 20..40 ran 1 due 9 (back unsent): mail -[inbox]-> net -[back]-> news
    news 40..45 ran 1 due 9 (back delayed): mail -[inbox]-> net -[back]-> news
    net 0..5 ran 1 due 9 (page delayed): news -[page]-> net
    disk 0..5 ran 1 due 9 (direct delayed): news -[direct]-> disk
    disk 25..40 ran 1 due 9 (cache withdrawn): mail -[inbox]-> net -[cache]-> disk
    disk 40..45 ran 1 due 9 (cache delayed): mail -[inbox]-> net -[cache]-> disk

    news: low 25 ms, high 0 ms
    mail: low 0 ms, high 0 ms
    net: low 5 ms, high 0 ms
    disk: low 25 ms, high 0 ms

    Seed 1: 19 messages sent, 0 lost. 0 loans expired on the way.

    """
  expect output_of("- --gaps", input) == expected
}

test "--gaps names what first ended the first request that's over" with scenarios {
  input = """
    tab game hidden 1 visible 9
    process gpu priority 1
    process fonts priority 1
    process disk priority 1
    at 0 switch game
    at 0 request frame game -> gpu
    at 0 request glyphs gpu -> fonts
    at 0 request file fonts -> disk
    at 20 link gpu -> fonts loss 100%
    at 50 reply glyphs
    at 60 request again gpu -> disk
    at 110 link game -> gpu loss 100%
    at 120 cancel frame
    at 130 crash game
    at 200 crash gpu
    at 600 end
    """
  expected = """
    gpu 0..5 ran 1 due 9 (frame delayed): game -[frame]-> gpu
    gpu 120..200 ran 9 due 1 (frame cancelled): game -[frame]-> gpu
    fonts 0..5 ran 1 due 9 (frame delayed): game -[frame]-> gpu -[glyphs]-> fonts
    fonts 5..10 ran 1 due 9 (glyphs delayed): game -[frame]-> gpu -[glyphs]-> fonts
    disk 0..5 ran 1 due 9 (frame delayed): game -[frame]-> gpu -[glyphs]-> fonts -[file]-> disk
    disk 5..10 ran 1 due 9 (glyphs delayed): game -[frame]-> gpu -[glyphs]-> fonts -[file]-> disk
    disk 10..15 ran 1 due 9 (file delayed): game -[frame]-> gpu -[glyphs]-> fonts -[file]-> disk
    disk 50..55 ran 9 due 1 (glyphs replied): game -[frame]-> gpu -[glyphs]-> fonts -[file]-> disk
    disk 60..65 ran 1 due 9 (again delayed): game -[frame]-> gpu -[again]-> disk
    disk 120..500 ran 9 due 1 (frame cancelled): game -[frame]-> gpu -[again]-> disk

    game: low 0 ms, high 0 ms
    gpu: low 5 ms, high 80 ms
    fonts: low 10 ms, high 0 ms
    disk: low 20 ms, high 385 ms

    Seed 1: 17 messages sent, 2 lost. 0 loans expired on the way.

    """
  expect output_of("- --gaps", input) == expected
}

test "--gaps breaks ties by the script's order, and takes no time over long spans" with scenarios {
  input = """
    lease 80000000000000 renew 100000000000000
    network delay 5000000000000
    process disk priority 0
    process b priority 0
    process a priority 0
    process ui priority 7
    at 0 request ad a -> disk
    at 0 request ub ui -> b
    at 0 request ua ui -> a
    at 0 request bd b -> disk
    at 90000000000000 request zd ui -> disk
    at 150000000000000 crash ui
    at 200000000000000 end
    """
  expected = """
    disk 0..5000000000000 ran 0 due 7 (ub delayed): ui -[ub]-> b -[bd]-> disk
    disk 5000000000000..10000000000000 ran 0 due 7 (bd delayed): ui -[ub]-> b -[bd]-> disk
    disk 80000000000000..90000000000000 ran 0 due 7 (ub expired): ui -[ub]-> b -[bd]-> disk
    disk 90000000000000..95000000000000 ran 0 due 7 (zd delayed): ui -[zd]-> disk
    disk 150000000000000..170000000000000 ran 7 due 0 (ui crashed): ui -[zd]-> disk
    disk 170000000000000..180000000000000 ran 7 due 0 (ui crashed): ui -[ub]-> b -[bd]-> disk
    b 0..5000000000000 ran 0 due 7 (ub delayed): ui -[ub]-> b
    b 80000000000000..100000000000000 ran 0 due 7 (ub expired): ui -[ub]-> b
    b 100000000000000..105000000000000 ran 0 due 7 (ub delayed): ui -[ub]-> b
    b 150000000000000..180000000000000 ran 7 due 0 (ui crashed): ui -[ub]-> b
    a 0..5000000000000 ran 0 due 7 (ua delayed): ui -[ua]-> a
    a 80000000000000..100000000000000 ran 0 due 7 (ua expired): ui -[ua]-> a
    a 100000000000000..105000000000000 ran 0 due 7 (ua delayed): ui -[ua]-> a
    a 150000000000000..180000000000000 ran 7 due 0 (ui crashed): ui -[ua]-> a

    disk: low 25000000000000 ms, high 30000000000000 ms
    b: low 30000000000000 ms, high 30000000000000 ms
    a: low 30000000000000 ms, high 30000000000000 ms
    ui: low 0 ms, high 0 ms

    Seed 1: 13 messages sent, 0 lost. 0 loans expired on the way.

    """
  expect output_of("- --gaps", input) == expected
}

test "--gaps leaves out an empty section, and goes with --messages and --seed" with scenarios {
  input = """
    process ui priority 2
    process net priority 5
    at 0 request page ui -> net
    at 50 reply page
    at 60 end
    """
  expected = """
    ui: low 0 ms, high 0 ms
    net: low 0 ms, high 0 ms

    Messages

       0  ui to net, arrives at 5
            lend 2, issued at 0: ui -[page]-> net
      50  ui to net, arrives at 55
            withdraw: request page ended at 50

    Seed 4: 2 messages sent, 0 lost. 0 loans expired on the way.

    """
  expect output_of("- --gaps --messages --seed 4", input) == expected
}
