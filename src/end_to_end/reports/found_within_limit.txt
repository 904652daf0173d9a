Old order: the one that the floor runs now
#  Test  Minutes  Celsius  Fails  Rejects
1  a          90       25      1        1
2  b          55       25      1        1
3  c          40       25      1        1
4  d          30       25      1        1
5  e          12       25      1        1
6  f          10       25      1        1

New order: the quickest found within the move limit of 4
#  Test  Minutes  Celsius  Fails  Rejects
1  e          12       25      1        1
2  f          10       25      1        1
3  d          30       25      1        1
4  c          40       25      1        1
5  b          55       25      1        1
6  a          90       25      1        1

                              Old order  New order
Drives tested                         7          7
Drives passed                         1          1
Minutes testing                   1,336        799
Minutes changing temperature          0          0
Total minutes                     1,336        799
Slot hours                        22.27      13.32

Use the new order. It saves 8.95 slot hours (537 min, 40.2%) on these results.
Move "d" to just after "f".
Move "c" to just after "d".
Move "b" to just after "c".
Move "a" to just after "b".
