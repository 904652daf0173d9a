Old order: by failures per minute, with prerequisites brought forward
#  Test        Minutes  Celsius  Fails  Rejects
1  spin-up       1.125       20      0        0
2  cold-seek       7.5      -10      2        2
3  hot-read         12       60      2        2
4  cold-write       30      -10      2        1
5  scan         240.25       20      2        1

New order: the quickest possible for these drives
#  Test        Minutes  Celsius  Fails  Rejects
1  spin-up       1.125       20      0        0
2  cold-seek       7.5      -10      2        2
3  cold-write       30      -10      2        1
4  hot-read         12       60      2        2
5  scan         240.25       20      2        1

                              Old order  New order
Drives tested                         9          9
Drives passed                         3          3
Minutes testing               1,272.625  1,320.625
Minutes changing temperature    1,137.5     828.75
Total minutes                 2,410.125  2,149.375
Slot hours                        40.17      35.82

Use the new order. It saves 4.35 slot hours (260.75 min, 10.8%) on these results.
