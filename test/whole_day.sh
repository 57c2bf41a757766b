#!/bin/sh
# Runs the built program on a whole day of a 5 km avenue, with a proposal for every stretch between
# two corners. This is the load to time: `sh test/whole_day.sh --print > day` writes its file.
set -eu

street() {
  cat <<END
street Long Avenue
length 5000 m
speed 40 km/h
lanes 3
section 2000 m to 2600 m lanes 4
buses every 5 min from 0:00 to 24:00 riders 30
buses every 10 min from 0:02 to 24:00 riders 20
END

  for corner in $(seq 1 24); do
    green=60
    if [ "$corner" = 23 ]; then green=33; fi
    echo "signal at $((200 * corner)) m cycle 90 s green $green s offset $((18 * corner % 90)) s"
  done

  for stop in $(seq 1 14); do echo "stop at $((350 * stop)) m dwell 20 s on 4 off 3"; done

  hour=0
  for cars in 100 100 100 100 200 600 1400 2500 2500 1600 1200 1200 \
    1300 1300 1400 1800 2500 2500 1700 1100 800 600 400 200; do
    echo "cars $cars per hour from $hour:00 to $((hour + 1)):00"
    hour=$((hour + 1))
  done

  for from in $(seq 0 24); do
    for to in $(seq $((from + 1)) 25); do
      echo "proposal $from to $to: $((200 * from)) m to $((200 * to)) m"
    done
  done
}

if [ "${1-}" = --print ]; then
  street
  exit
fi

street > day
"$PROGRAM" day > out
grep -Eq "^ +1  0 to 22 +77,290 +-31,025 +108,315$" out

# Tuning must change nothing that it prints.
test "$(cksum < out)" = "244399689 64964"

# The evening peak gives what a copy that's edited by hand does, apart from the line that names it.
{
  grep -Ev '^(cars|buses) ' day
  grep -E '^cars .* from 1[5-8]:00 ' day
  echo "buses every 5 min from 15:00 to 19:00 riders 30"
  echo "buses every 10 min from 15:02 to 19:00 riders 20"
} > evening
"$PROGRAM" evening > by_hand
"$PROGRAM" day --from 15:00 --to 19:00 > out
test "$(sed -n 3p out)" = "This report is for 15:00 to 19:00 only."
sed 3d out | cmp - by_hand
