# The avenue of harbor.street, over a week of mornings that differ.
street Harbor Avenue
length 2400 m
speed 40 km/h
lanes 3
occupancy 1.2

signal at 400 m   cycle 90 s  green 62 s  offset 36 s
signal at 800 m   cycle 90 s  green 62 s  offset 72 s
signal at 1200 m  cycle 90 s  green 52 s  offset 18 s
signal at 1600 m  cycle 90 s  green 60 s  offset 54 s
signal at 2200 m  cycle 90 s  green 35 s  offset 18 s  # the bridge

stop at 450 m   dwell 20 s  on 8  off 1
stop at 900 m   dwell 20 s  on 6  off 2
stop at 1300 m  dwell 25 s  on 9  off 4
stop at 1700 m  dwell 20 s  on 3  off 6

cars 1700 per hour from 7:00 to 7:20
cars 2400 per hour from 7:20 to 8:20
cars 1500 per hour from 8:20 to 9:00

buses every 5 min from 7:00 to 9:00 riders 40
buses every 10 min from 7:02 to 9:00 riders 30

proposal Whole avenue: 0 m to 2400 m
proposal Stop short of the bridge: 400 m to 2050 m
proposal Market blocks: 1000 m to 1600 m
proposal Both ends: 0 m to 400 m and 1600 m to 2050 m

day Usual: times 2
day Late buses: shift 2 min
day Wet: riders 110% capacity 1700
day Friday: cars 80%
day Weekend: times 2 cars 60% riders 50%
