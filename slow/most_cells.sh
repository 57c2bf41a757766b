#!/bin/sh
# Runs $PROGRAM, in the current folder, on the street with the most cells. A development build takes
# about a minute, and an optimized one about 10 s.
set -eu

# There are 72,000 cells, which are crossed in 20 hours.
cat > long <<END
street Long
length 100 km
speed 5 km/h
lanes 2
capacity 375
cars 300 per hour from 0:00 to 0:10
buses every 5 min from 0:00 to 0:10 riders 10
END
"$PROGRAM" long > out
grep -q "^No bus lane  1200:00  1200:00" out
