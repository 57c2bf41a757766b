#!/bin/sh
# Runs the built program on the largest demand.
set -eu

# The most people, in a jam that takes nearly the whole week to clear, gives the largest totals.
cat > crowded <<END
street Crowded
length 100 km
speed 130 km/h
lanes 12
capacity 620
occupancy 10
cars 50000 per hour from 0:00 to 24:00
buses every 1 min from 0:00 to 24:00 riders 1000
END
"$PROGRAM" crowded > out
grep -q "the same 1,200,000 cars and 1,440 buses" out

# The average car is halfway down a line that takes 1,200,000 / 7,440 hours to enter, so it waits
# (161.29 - 24) / 2 hours, and then drives for 2,769 s.
grep -Eq "^No bus lane +[0-9:]+ +4164:52 " out

# With a lane fewer it takes over a week, and no layout is ranked on unfinished trips.
echo "proposal Narrower: 0 km to 1 km" >> crowded
code=0
"$PROGRAM" crowded > out 2> err || code=$?
test "$code" = 1
test ! -s out
grep -qx "buslane: 'Narrower' is still jammed after 7 days" err

# The most buses, at a stop that can't serve them in a week, are called jammed without a long run.
{
  printf 'street Pile\nlength 500 m\nspeed 36 km/h\nlanes 2\ncars 0 per hour from 0:00 to 0:01\n'
  echo "stop at 300 m dwell 20 s"
  for _ in $(seq 1 7); do echo "buses every 1 s from 0:00 to 24:00 riders 1"; done
} > pile
code=0
timeout 60 "$PROGRAM" pile > out 2> err || code=$?
test "$code" = 1
grep -qx "buslane: 'No bus lane' is still jammed after 7 days" err
