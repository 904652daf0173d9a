Old order: the one that the floor runs now
#  Test       Minutes  Celsius  Fails  Rejects
1  spin-up          2       25      0        0
2  vibration       30       25      3        3
3  hot-write       25       55      0        0
4  hot-read        20       55      1        1
5  label            1       25      0        0
6  scan            40       25      1        0
7  seek            10       25      0        0

New order: the quickest possible for these drives
#  Test       Minutes  Celsius  Fails  Rejects
1  spin-up          2       25      0        0
2  vibration       30       25      3        3
3  hot-write       25       55      0        0
4  hot-read        20       55      1        1
5  label            1       25      0        0
6  scan            40       25      1        0
7  seek            10       25      0        0

                              Old order  New order
Drives tested                         6          6
Drives passed                         2          2
Minutes testing                     429        429
Minutes changing temperature        135        135
Total minutes                       564        564
Slot hours                         9.40       9.40

Keep the old order. The new one takes no fewer minutes on these results.
