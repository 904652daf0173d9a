Old order: the one that the floor runs now
#  Test        Minutes  Celsius  Fails  Rejects
1  spin-up           2       25      0        0
2  servo            15       25      2        2
3  hot-write        25       55      2        2
4  scan, full       90       25      2        1
5  hot-read         20       55      2        1
6  vibration        10       25      3        1

New order: the quickest possible within the move limit of 1
#  Test        Minutes  Celsius  Fails  Rejects
1  spin-up           2       25      0        0
2  servo            15       25      2        2
3  hot-write        25       55      2        2
4  hot-read         20       55      2        1
5  vibration        10       25      3        2
6  scan, full       90       25      2        0

                              Old order  New order
Drives tested                        10         10
Drives passed                         3          3
Minutes testing                   1,050        810
Minutes changing temperature        585        360
Total minutes                     1,635      1,170
Slot hours                        27.25      19.50

Use the new order. It saves 7.75 slot hours (465 min, 28.4%) on these results.
Move "scan, full" to just after "vibration".
