Old order: the one that the floor runs now
#  Test        Minutes  Celsius  Fails  Rejects
1  spin-up           2       25      0        0
2  servo            15       25      2        2
3  hot-write        25       55      2        2
4  hot-read         20       55      2        1
5  vibration        10       25      3        2
6  scan, full       90       25      2        0

New order: the quickest possible within the move limit of 0
#  Test        Minutes  Celsius  Fails  Rejects
1  spin-up           2       25      0        0
2  servo            15       25      2        2
3  hot-write        25       55      2        2
4  hot-read         20       55      2        1
5  vibration        10       25      3        2
6  scan, full       90       25      2        0

                              Old order  New order
Drives tested                        10         10
Drives passed                         3          3
Minutes testing                     810        810
Minutes changing temperature        360        360
Total minutes                     1,170      1,170
Slot hours                        19.50      19.50

Keep the old order. The new one takes no fewer minutes on these results.
