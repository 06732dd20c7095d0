# An arch is rearranged while a third of its messages are being lost.
loss 33
row A^ B> Cv D<
row E< .  .  F>
show

swap B F
wait 3      # The next change comes in the middle of a survey.
reboot A
wait 5
remove D
hang spare> 3 0
hang Dv 4 1
