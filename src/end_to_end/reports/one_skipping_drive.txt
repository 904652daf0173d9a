Old order: by failures per minute
#  Test      Minutes  Celsius  Fails  Rejects
1  spin-up         2       25      1        1
2  hot-read       10       55      2        2
3  seek           10       25      1        0

New order: the quickest possible for these drives
#  Test      Minutes  Celsius  Fails  Rejects
1  spin-up         2       25      1        1
2  seek           10       25      1        1
3  hot-read       10       55      2        1

                              Old order  New order
Drives tested                         5          5
Drives with a skip                    1          1
Drives passed                         2          2
Minutes testing                      70         80
Minutes changing temperature        180        135
Total minutes                       250        215
Slot hours                         4.17       3.58

Use the new order. It saves 0.58 slot hours (35 min, 14.0%) on these results.
