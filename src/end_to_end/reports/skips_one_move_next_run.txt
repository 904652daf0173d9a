Old order: the one that the floor runs now
#  Test       Minutes  Celsius  Fails  Rejects
1  spin-up          2       25      1        1
2  servo            6       25      1        1
3  hot-write       20       55      2        2
4  hot-read         5       55      1        1
5  vibration        8       25      3        1

New order: the quickest possible within the move limit of 0
#  Test       Minutes  Celsius  Fails  Rejects
1  spin-up          2       25      1        1
2  servo            6       25      1        1
3  hot-write       20       55      2        2
4  hot-read         5       55      1        1
5  vibration        8       25      3        1

                              Old order  New order
Drives tested                         8          8
Drives with a skip                    3          3
Drives passed                         2          2
Minutes testing                     222        222
Minutes changing temperature        270        270
Total minutes                       492        492
Slot hours                         8.20       8.20

Keep the old order. The new one takes no fewer minutes on these results.
