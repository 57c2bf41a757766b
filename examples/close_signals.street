# With no bus lane, buses average 1:09 here and cars 1:24. A bus comes in each second of the cycle,
# so that isn't luck with the signals.
street Close Signals
length 400 m
speed 60 km/h
lanes 3
signal at 200 m cycle 90 s green 30 s
signal at 300 m cycle 90 s green 30 s offset 68 s
cars 400 per hour from 7:00 to 9:15
buses every 91 s from 7:00 to 9:15 riders 40
