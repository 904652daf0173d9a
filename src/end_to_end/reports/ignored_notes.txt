Old order: by failures per minute, with prerequisites brought forward
#  Test   Minutes  Celsius  Fails  Rejects
1  spin         2       25      0        0
2  write       20       25      0        0
3  read         5       25      1        1

New order: the quickest possible for these drives
#  Test   Minutes  Celsius  Fails  Rejects
1  spin         2       25      0        0
2  write       20       25      0        0
3  read         5       25      1        1

                              Old order  New order
Drives tested                         2          2
Drives passed                         1          1
Minutes testing                      54         54
Minutes changing temperature          0          0
Total minutes                        54         54
Slot hours                         0.90       0.90

Keep the old order. The new one takes no fewer minutes on these results.
