Old order: the one that the floor runs now
#  Test       Minutes  Celsius  Fails  Rejects
1  spin-up          2       25      0        0
2  hot-write       25       55      0        0
3  label            1       25      0        0
4  scan            40       25      1        1
5  seek            10       25      0        0
6  hot-read        20       55      1        1
7  vibration       30       25      3        2

New order: the quickest possible for these drives
#  Test       Minutes  Celsius  Fails  Rejects
1  spin-up          2       25      0        0
2  vibration       30       25      3        3
3  hot-write       25       55      0        0
4  hot-read        20       55      1        1
5  label            1       25      0        0
6  scan            40       25      1        0
7  seek            10       25      0        0

                              Old order  New order
Drives tested                         6          6
Drives passed                         2          2
Minutes testing                     678        429
Minutes changing temperature        495        135
Total minutes                     1,173        564
Slot hours                        19.55       9.40

Use the new order. It saves 10.15 slot hours (609 min, 51.9%) on these results.
Move "vibration" to just after "spin-up".
Move "hot-read" to just after "hot-write".
