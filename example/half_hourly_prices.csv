time,price
09:00,12
09:30,12
10:00,12
10:30,12
11:00,40
11:30,42
12:00,41
12:30,39
13:00,95
13:30,140
14:00,120
14:30,130
15:00,60
15:30,62
16:00,38
16:30,38
