# Three changes on a bad network, with crashes and a partition.
registry r1 r2 r3 r4 r5
leaders ann bob cy
delay 1 to 8
loss 10%
duplicate 10%

voters a b c
stream 30 every 25
until retired
crash r5

voters c d e
until registered
crash leader
until consulted
restart all

voters e f g h i
until copied
isolate leader r1
wait 250
heal

voters j k l
crash j
