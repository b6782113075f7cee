Wall: 8 x 4 m, in 32 x 16 cells
To paint: 29.00 m², in 6 sections
Windows: 3.00 m²
To mix: 9,480 ml in 5 batches, with 180 ml thrown out

CANS TO BUY, with a reserve of 10%
  Stock paint  Cans  Can (ml)  To mix (ml)  With reserve (ml)
  white           2     3,785        5,600              6,160
  blue            3       946        1,940              2,134
  yellow          3       946        1,860              2,046
  red             1       473           80                 88

DAY 1 OF 2
  Mix       m²  Coats  Need (ml)  Kept (ml)  Batch (ml)  Left (ml)  Pour
  sky    12.06      2      3,770          0   2 x 2,950      2,130  2,360 ml white + 590 ml blue
  sun     1.50      3        704          0         800         96  720 ml yellow + 80 ml red
  cloud   1.44      2        450          0         500         50  500 ml white

Lift 2, bay 1: 0-3 m from the left, 2-4 m high
  Color  Cells    m²  From left (m)  Height (m)  Columns  Rows
  sky       73  4.56  0-3            2-4         0-11     0-7
  cloud     23  1.44  0.5-2.75       2.75-3.5    2-10     2-4

Lift 2, bay 2: 3-6 m from the left, 2-4 m high
  Color  Cells    m²  From left (m)  Height (m)  Columns  Rows
  sky       80  5.00  3-6            2-4         12-23    0-7

Lift 2, bay 3: 6-8 m from the left, 2-4 m high
  Color  Cells    m²  From left (m)  Height (m)  Columns  Rows
  sky       40  2.50  6-8            2-4         24-31    0-7
  sun       24  1.50  6-7.5          2.25-3.75   24-29    1-6

DAY 2 OF 2
  Mix     m²  Coats  Need (ml)  Kept (ml)  Batch (ml)  Left (ml)  Pour
  sky   6.75      2      2,110      2,130           0         20  nothing
  hill  7.25      2      2,266          0       2,280         14  1,140 ml yellow + 760 ml blue + 380 ml white
  Throw out tonight: 20 ml sky, 96 ml sun, 14 ml hill, 50 ml cloud

Lift 1, bay 1: 0-3 m from the left, 0-2 m high
  Color  Cells    m²  From left (m)  Height (m)  Columns  Rows
  sky       41  2.56  0-3            0.5-2       0-11     8-13
  hill      23  1.44  0-3            0-1         0-11     12-15

Lift 1, bay 2: 3-6 m from the left, 0-2 m high
  Color  Cells    m²  From left (m)  Height (m)  Columns  Rows
  sky       29  1.81  3-6            1.25-2      12-23    8-10
  hill      67  4.19  3-6            0-1.5       12-23    10-15

Lift 1, bay 3: 6-8 m from the left, 0-2 m high
  Color  Cells    m²  From left (m)  Height (m)  Columns  Rows
  sky       38  2.38  6-8            0.5-2       24-31    8-13
  hill      26  1.63  6-8            0-1.25      24-31    11-15
