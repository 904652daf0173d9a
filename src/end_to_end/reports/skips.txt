Old order: by failures per minute, with prerequisites brought forward
#  Test       Minutes  Celsius  Fails  Rejects
1  spin-up          2       25      1        1
2  vibration        8       25      3        3
3  servo            6       25      1        0
4  hot-write       20       55      2        1
5  hot-read         5       55      1        1

New order: the quickest possible for these drives
#  Test       Minutes  Celsius  Fails  Rejects
1  spin-up          2       25      1        1
2  vibration        8       25      3        3
3  servo            6       25      1        0
4  hot-write       20       55      2        1
5  hot-read         5       55      1        1

                              Old order  New order
Drives tested                         8          8
Drives with a skip                    3          3
Drives passed                         2          2
Minutes testing                     191        191
Minutes changing temperature        180        180
Total minutes                       371        371
Slot hours                         6.18       6.18

Keep the old order. The new one takes no fewer minutes on these results.
