# Notes

## Open questions about the spec
None.

## Rules that must always hold
1. No traffic appears or vanishes. Every fraction of a car that has arrived is waiting to enter, on
   the street or gone.
2. No car and no bus crosses a red signal.
3. On each day, every layout faces the same cars, buses and riders, at the same times. If every rider
   gets off in the same second under two layouts, neither saves riders anything.
4. Time spent waiting to enter always counts, so a layout can't win by keeping people out or by
   leaving their trips unfinished. That includes riders at a stop, from when their bus is due there.
5. Away from stops, a bus moves at the speed of the lane that it's in, unless that would take it past
   the bus ahead. It's never faster than the speed limit.
6. A proposal never ranks below one with a smaller net saving in the table, or below one that costs
   people two whole minutes more before rounding. With days, those are the average day's minutes.
7. A mistake in the street file is reported, and never turned into a number for the meeting.
8. A stop is never run on the other side of a signal from where the file puts it.
9. A day's figures are just what that day gives alone, whatever other days the file lists.
10. Every layout is averaged over the same days with the same weights. Reordering the days, or
    splitting one into two alike with the same total `times`, changes no average and no rank.
11. Cars and buses that the file has outside the hours of `--from` and `--to` change nothing in the
    report.
12. Reordering a file's lines changes no layout's minutes.

## Other rules that a user would notice
- The ranking goes by the printed minutes, so that the table is in order and adds up.
- A bus waits its turn in the line outside the street, even if the bus lane starts at the entrance.
  That line stands for blocks that have no bus lane.
- A bus lane always takes one of the street's lanes, and is never added to them.
- No car turns on or off. Everyone travels the whole street, apart from riders who get on or off at a
  stop.
- A minute is a minute, for everyone: riders and drivers are weighed alike.
- Every place is rounded to the nearest cell boundary, and the report shows the rounded places. Two
  signals or two stops that end up in one place are refused, and so is a stretch that rounds to
  nothing.
- A stop that's written past a signal, and would share its place, goes one cell further on, whatever
  the order of the lines. It's refused if that's beyond the end, and so is a stop that's written
  before a signal which rounds to the entrance.
- A stop at exactly a signal's distance is before the signal. But one at the entrance is in the first
  cell, so it's after a signal there.
- Where a stop shares a signal's column, a picture shows just the signal.
- Buses never pass each other, and a stop serves one at a time. Riders get off and on as it arrives.
- Buses may draw level in any lane, and several may cross a green signal or leave in the same second.
- A bus stays a cell behind only while the bus just ahead is at a stop, from the second that it gets
  there until the second that it moves off. That includes a dwell of 0, and waiting there for a green.
  A bus that's already closer stands where it is.
- Of buses that are due in the same second, the one whose line gives more `riders` goes first.
- A service's first bus is due as its period starts, and none is due as it ends.
- A proposal that leaves cars no lane is refused, and so is a stop where more get off than are aboard.
- A proposal's name may have colons, but none that's followed by a stretch, such as `400 m to 900 m`.
- A figure in a name has to follow the colon even if it's the default, like `cars 100%`. One that's out
  of range, like `cars 400%`, is still a figure, and so is refused.
- A stretch in a name may leave out its first unit and have commas between thousands, in any unit.
- A line ends with LF or CR LF. Any other kind of line break inside a line is refused, even in a
  comment.
- A lane holds 150 stopped cars a kilometer. Its capacity can be at most 75 times the speed in km/h,
  so a street slower than 24 km/h needs a `capacity` line.
- Riders' and drivers' totals are each rounded to a minute before they're compared, so the tables add
  up. The riders' includes their wait at stops, and is rounded once. Proposals that tie keep the
  file's order.
- If any layout is still jammed 7 days after the demand starts, the command names it and ranks nothing.
  With days, it names the first such day in the file too. At most one bus enters in a second, so a
  file with more than 604,800 is refused without being run.
- After midnight, the report's hours go on counting: 25:00 is 1:00 the next day.
- A percentage needs its `%`, which may touch its number or not, like any other unit.
- A day's `cars` is held to the limit of 50,000 an hour after it's rounded.
- A file with days has to be free of mistakes without them, but needn't clear without them.
- Each day's minutes and the average day's are rounded separately. So a net saving can be a little off
  the average of its row in NET SAVING BY DAY, and even below its "Worst day".
- The heading names the hours whenever `--from` or `--to` is given, even if they're the whole day.
- A `buses` period that's cut to those hours ends where it's written or at `--to`, and not at its last
  bus. The heading's times and the pictures go at least that far.
- A first remaining bus may be due partway through a minute. The report's times leave out the seconds.
- Times that can't be read or are out of order are refused before the file is read. A mistake in the
  file is reported before hours that have no bus. A jam outside the hours is no mistake, and isn't run.
