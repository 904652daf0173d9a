Old order: by failures per minute
#  Test  Minutes  Celsius  Fails  Rejects
1  skip        4       25      1        1
2  seek       10       25      1        1

New order: the quickest possible for these drives
#  Test  Minutes  Celsius  Fails  Rejects
1  skip        4       25      1        1
2  seek       10       25      1        1

                              Old order  New order
Drives tested                         3          3
Drives passed                         1          1
Minutes testing                      32         32
Minutes changing temperature          0          0
Total minutes                        32         32
Slot hours                         0.53       0.53

Keep the old order. The new one takes no fewer minutes on these results.
