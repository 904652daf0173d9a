Old order: the one that the floor runs now
#  Test   Minutes  Celsius  Fails  Rejects
1  seek         5       25      1        1
2  write       10       25      0        0
3  read        10       25      0        0

New order: the quickest possible for these drives
#  Test   Minutes  Celsius  Fails  Rejects
1  seek         5       25      1        1
2  write       10       25      0        0
3  read        10       25      0        0

                              Old order  New order
Drives tested                         3          3
Drives passed                         2          2
Minutes testing                      55         55
Minutes changing temperature          0          0
Total minutes                        55         55
Slot hours                         0.92       0.92

Keep the old order. The new one takes no fewer minutes on these results.
