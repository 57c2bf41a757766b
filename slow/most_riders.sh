#!/bin/sh
# Runs $PROGRAM, in the current folder, on a street whose riders wait over 2^56 seconds at stops.
# An optimized build takes about a minute.
set -eu

# Each of the 2,500 cells has a stop, where a full bus of riders gets on and off.
{
  printf 'street Busy\nlength 25 km\nspeed 36 km/h\nlanes 2\ncars 0 per hour from 0:00 to 0:01\n'
  for _ in 1 2 3 4; do echo "buses every 1 s from 0:00 to 24:00 riders 1000"; done
  seq 10 10 25000 | sed 's/.*/stop at & m dwell 0 s on 1000 off 1000/'
} > busy
"$PROGRAM" busy > out

# One bus enters in each second, so bus i is i - i / 4 seconds late at every stop.
late=$((345600 * 345599 / 2 - 4 * 86400 * 86399 / 2))
tr -d , < out | grep -Eq "^No bus lane .* $((late / 60 * 2500 * 1000))$"
