# The visible tab waits on net, which waits on the disk. Then the tab gives up.
tab news hidden 1 visible 9
process net priority 3
process disk priority 2
at 0 switch news
at 10 request page news -> net
at 20 request cache net -> disk
at 40 cancel page
at 60 end
