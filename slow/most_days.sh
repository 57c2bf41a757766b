#!/bin/sh
# Runs $PROGRAM, in the current folder, on the largest demand for the most days. A development build
# takes about 100 s.
set -eu

cat > crowded <<END
street Crowded
length 100 km
speed 130 km/h
lanes 12
capacity 620
occupancy 10
cars 50000 per hour from 0:00 to 24:00
buses every 1 min from 0:00 to 24:00 riders 1000
END
"$PROGRAM" crowded > alone

# The days' time adds up to far more than 64 bits hold. They're all alike, so any is the average.
seq 1 31 | sed 's/.*/day &: times 366/' >> crowded
"$PROGRAM" crowded > average
grep -q "the same 11,346 days" average
grep -Eq "^No bus lane +[0-9:]+ +4164:52 " average
test "$(sed -n '/^TOTAL/,/^QUEUES/p' average)" = "$(sed -n '/^TOTAL/,/^QUEUES/p' alone)"
