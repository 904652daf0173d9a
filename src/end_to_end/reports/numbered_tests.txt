Old order: by failures per minute, with prerequisites brought forward
#  Test  Minutes  Celsius  Fails  Rejects
1  1           2       25      0        0
2  3           1       40      2        2
3  2           3       25      2        1

New order: the quickest possible for these drives
#  Test  Minutes  Celsius  Fails  Rejects
1  1           2       25      0        0
2  2           3       25      2        2
3  3           1       40      2        1

                              Old order  New order
Drives tested                         4          4
Drives passed                         1          1
Minutes testing                      18         22
Minutes changing temperature         90         45
Total minutes                       108         67
Slot hours                         1.80       1.12

Use the new order. It saves 0.68 slot hours (41 min, 38.0%) on these results.
