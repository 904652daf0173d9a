Old order: by failures per minute
#  Test       Minutes  Celsius  Fails  Rejects
1  hot-write       20       55      4        4
2  seek            20       25      1        1
3  scan            40       25      1        1
4  hot-read        60       55      1        0

New order: the quickest possible within the move limit of 2
#  Test       Minutes  Celsius  Fails  Rejects
1  seek            20       25      1        1
2  hot-write       20       55      4        4
3  hot-read        60       55      1        0
4  scan            40       25      1        1

                              Old order  New order
Drives tested                         8          8
Drives passed                         2          2
Minutes testing                     480        600
Minutes changing temperature        450        315
Total minutes                       930        915
Slot hours                        15.50      15.25

Use the new order. It saves 0.25 slot hours (15 min, 1.6%) on these results.
Move "seek" to the start.
Move "hot-read" to just after "hot-write".
