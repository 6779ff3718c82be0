time,price
09:00,42
10:00,44
11:00,-15
12:00,-30
13:00,-12.5
14:00,20
15:00,95
16:00,140
17:00,60
18:00,38
