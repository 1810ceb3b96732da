# The visible tab waits on the network process, which waits on the disk.
tab news hidden 1 visible 9
tab mail hidden 1 visible 9
process net priority 3
process disk priority 2

at 0 switch news
at 100 request page news -> net
at 150 request cache net -> disk
at 600 switch mail
at 800 reply cache
at 850 reply page
at 1000 end
