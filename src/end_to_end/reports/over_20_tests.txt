Old order: by failures per minute, with prerequisites brought forward
 #  Test    Minutes  Celsius  Fails  Rejects
 1  s1            1       25      0        0
 2  s2            2       25      0        0
 3  s3            3       25      1        1
 4  scan         20       25      3        3
 5  rescan       22       25      3        0
 6  s4            4       25      0        0
 7  s5            5       25      0        0
 8  s6            6       25      0        0
 9  s7            7       25      0        0
10  s8            8       25      0        0
11  s9            9       25      0        0
12  s10          10       25      0        0
13  s11          11       25      0        0
14  s12          12       25      1        1
15  s13          13       25      0        0
16  s14          14       25      0        0
17  s15          15       25      0        0
18  s16          16       25      0        0
19  s17          17       25      0        0
20  s18          18       25      0        0
21  s19          19       25      1        1

New order: the quickest found (with over 20 tests, there may be a quicker one)
 #  Test    Minutes  Celsius  Fails  Rejects
 1  s1            1       25      0        0
 2  s2            2       25      0        0
 3  s3            3       25      1        1
 4  scan         20       25      3        3
 5  s4            4       25      0        0
 6  s5            5       25      0        0
 7  s6            6       25      0        0
 8  s7            7       25      0        0
 9  s8            8       25      0        0
10  s9            9       25      0        0
11  s10          10       25      0        0
12  s11          11       25      0        0
13  s12          12       25      1        1
14  s13          13       25      0        0
15  s14          14       25      0        0
16  s15          15       25      0        0
17  s16          16       25      0        0
18  s17          17       25      0        0
19  s18          18       25      0        0
20  s19          19       25      1        1
21  rescan       22       25      3        0

                              Old order  New order
Drives tested                         8          8
Drives passed                         2          2
Minutes testing                     900        856
Minutes changing temperature          0          0
Total minutes                       900        856
Slot hours                        15.00      14.27

Use the new order. It saves 0.73 slot hours (44 min, 4.9%) on these results.
