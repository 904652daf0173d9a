Old order: the one that the floor runs now
#  Test  Minutes  Celsius  Fails  Rejects
1  e           5       25      0        0
2  d           5       25      0        0
3  c           5       25      0        0
4  b           5       25      0        0
5  a           5       25      1        1

New order: the quickest possible for these drives
#  Test  Minutes  Celsius  Fails  Rejects
1  a           5       25      1        1
2  e           5       25      0        0
3  d           5       25      0        0
4  c           5       25      0        0
5  b           5       25      0        0

                              Old order  New order
Drives tested                         2          2
Drives passed                         1          1
Minutes testing                      50         30
Minutes changing temperature          0          0
Total minutes                        50         30
Slot hours                         0.83       0.50

Use the new order. It saves 0.33 slot hours (20 min, 40.0%) on these results.
Move "a" to the start.
