# The signal can only just pass these cars. Drivers seem to lose nothing to the first lane, but lose
# 4,883 minutes to one that's a cell longer.
street Near Capacity
length 600 m
speed 36 km/h
lanes 3
signal at 500 m cycle 90 s green 40 s
cars 2400 per hour from 7:00 to 9:00
buses every 6 min from 7:00 to 9:00 riders 60

proposal Shorter: 0 m to 380 m
proposal Longer: 0 m to 390 m
