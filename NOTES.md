# Notes

## Open questions about the spec
None.

## Rules that must always hold
1. No traffic appears or vanishes. Every fraction of a car that has arrived is waiting to enter, on
   the street or gone.
2. No car and no bus crosses a red signal.
3. On each day, every layout faces the same cars, buses and riders, at the same times. If every rider
   gets off in the same second under two layouts, neither saves riders anything.
4. Time spent waiting to enter always counts, so a layout can't win by keeping people out or by
   leaving their trips unfinished. That includes riders at a stop, from when their bus is due there.
5. Away from stops, a bus moves at the speed of the lane that it's in, unless that would take it past
   the bus ahead. It's never faster than the speed limit.
6. A proposal never ranks below one with a smaller net saving in the table, or below one that costs
   people two whole minutes more before rounding. With days, those are the average day's minutes.
7. A mistake in the street file is reported, and never turned into a number for the meeting.
8. A stop is never run on the other side of a signal from where the file puts it.
9. A day's figures are just what that day gives alone, whatever other days the file lists.
10. Every layout is averaged over the same days with the same weights. Reordering the days, or
    splitting one into two alike with the same total `times`, changes no average and no rank.
11. Cars and buses that the file has outside the hours of `--from` and `--to` change nothing in the
    report.
12. Reordering a file's lines changes no layout's minutes.

## Other rules that a user would notice

### The street
- Every place is rounded to the nearest cell boundary, and the report shows the rounded places. Two
  signals or two stops that end up in one place are refused, and so is a stretch that rounds to
  nothing.
- A stop that shares a signal's place is before the signal, unless it's written past it, and then it
  goes one cell further on. A stop at the entrance is in the first cell, so it's after a signal there,
  and is refused if it's written before that signal.
- A bus lane always takes one of the street's lanes, so a proposal that leaves cars none is refused.
- A lane holds 150 stopped cars a kilometer. Its capacity can be at most 75 times the speed in km/h,
  so a street slower than 24 km/h needs a `capacity` line.

### Buses
- A `buses` line's first bus is due as its period starts, and none is due as it ends.
- A bus waits its turn outside the street even if the bus lane starts at the entrance, since that line
  stands for blocks that have none. At most one enters in a second, so a file with more than a week's
  worth, 604,800, is refused without being run.
- Buses may draw level in any lane, and then cross a green signal or leave in the same second. A bus
  stays a cell behind only while the one just ahead is at a stop, from the second that it gets there
  until the second that it moves off. That includes a dwell of 0, and waiting there for a green. A bus
  that's already closer stands where it is.
- Riders get off and on as their bus gets to the stop. A stop where more get off than are aboard is
  refused.

### Reading the file
- A line ends with LF or CR LF. Any other kind of line break inside a line is refused, even in a
  comment.
- A unit, which includes the `%` that a percentage needs, may touch its number or not.
- A proposal's name may have colons, but none that's followed by a stretch, such as `400 m to 900 m`.
- A figure in a name goes by its form alone. So it has to follow the colon even if it's the default,
  like `cars 100%`, and is refused if it's out of range, like `cars 400%`. A stretch there may leave out
  its first unit and have commas between thousands, in any unit.

### The report
- The riders' total, with their wait at stops, and the drivers' total are each rounded once, to a
  minute. Savings and ranks come from those, so the tables are in order and add up. Each day is rounded
  apart from the average day, so a net saving can be a little off the average of its row in NET SAVING
  BY DAY, and even below its "Worst day".
- Riders' and drivers' minutes are weighed alike.
- Times of day leave out the seconds, even if the first bus is due partway through a minute. After
  midnight they go on counting: 25:00 is 1:00 the next day.
- The heading names the hours whenever `--from` or `--to` is given, even if they're the whole day.
- A `buses` period that's cut to those hours ends where it's written or at `--to`, and not at its last
  bus. The heading's times and the pictures go at least that far.
- Where a stop shares a signal's column, a picture shows just the signal.

### When there's no report
- If any layout is still jammed 7 days after the demand starts, the command names the first such, and
  ranks nothing. With days, it names the first such day in the file too. Only what's run has to clear,
  so a jam outside the hours doesn't count, and nor does one that the file has only without its days.
- Times that can't be read or are out of order are refused before the file is read. A mistake in the
  file is reported before hours that have no bus.
