# A write is made at every tick, and each takes one round trip, while all the voters are replaced.
delay 1
voters a b c
until retired
stream 12 every 1
wait 2
voters d e f
