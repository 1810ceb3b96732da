# Three processes wait on each other in a circle, and the tab that made them urgent crashes.
# Nobody withdraws its loan, but it runs out for all of them, one lease after its last renewal.
lease 400 renew 100
network delay 5..20 loss 10%
seed 3

tab game hidden 1 visible 9
process gpu priority 3
process fonts priority 2
process disk priority 1

at 0 switch game
at 50 request glyphs gpu -> fonts
at 50 request file fonts -> disk
at 50 request decode disk -> gpu
at 200 request frame game -> gpu
at 650 crash game
at 1500 end
