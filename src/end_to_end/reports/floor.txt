Old order: the one that the floor runs now
#  Test        Minutes  Celsius  Fails  Rejects
1  spin-up           2       25      0        0
2  servo            15       25      2        2
3  hot-write        25       55      2        2
4  scan, full       90       25      2        1
5  hot-read         20       55      2        1
6  vibration        10       25      3        1

New order: the quickest possible for these drives
#  Test        Minutes  Celsius  Fails  Rejects
1  spin-up           2       25      0        0
2  vibration        10       25      3        3
3  servo            15       25      2        1
4  hot-write        25       55      2        2
5  hot-read         20       55      2        1
6  scan, full       90       25      2        0

                              Old order  New order
Drives tested                        10         10
Drives passed                         3          3
Minutes testing                   1,050        725
Minutes changing temperature        585        270
Total minutes                     1,635        995
Slot hours                        27.25      16.58

Use the new order. It saves 10.67 slot hours (640 min, 39.1%) on these results.
Move "vibration" to just after "spin-up".
Move "hot-read" to just after "hot-write".
