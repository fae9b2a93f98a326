# A small town. The works pump feeds it from the south, and the hill reservoir feeds it by gravity
# through two throttling valves. Water from the hill costs no energy, but too much of it raises the
# pressure in the low streets.

#          name    head
reservoir  works   10
reservoir  hill    92

#     name     elevation  min  max
node  station  12         30   70
node  market   18         30   60
node  harbour  8          30   69
node  school   30         30   55
node  heights  40         25   55

#     name   from     to       flow  head  efficiency
pump  lift   works    station  40    50    75

#     name   from     to       length  diameter  roughness
pipe  trunk  station  market   900     250       120
pipe  quay   market   harbour  600     150       110
pipe  shore  station  harbour  1100    150       100
pipe  lane   market   school   700     150       110
pipe  climb  school   heights  500     100       110

#      name   from  to       diameter  loss  min  max  step  opening
valve  north  hill  heights  100       8     5    80   5     20
valve  east   hill  school   100       8     10   90   8     25
