until_hours,distance_m
12,8
48,5
