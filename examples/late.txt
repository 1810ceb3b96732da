# A renewal is held up, and the withdrawal overtakes it. The renewal hasn't expired when it arrives,
# but it's refused.
tab news hidden 1 visible 9
tab mail hidden 1 visible 9
process net priority 3

at 0 switch news
at 0 request page news -> net
at 100 link news -> net delay 250
at 101 link news -> net
at 150 switch mail
at 600 end
