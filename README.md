# buslane

buslane gives a transit riders' group numbers for a public meeting about one congested avenue. You
describe its lanes, signals, traffic and bus stops in a text file, along with the stretches that you
propose for a bus lane. The program ranks those by the minutes that riders save less the minutes that
drivers lose, and draws the queues over time.

It's proved to lose no traffic, to obey red signals and to count everyone's wait under the same demand.
Reading your file and printing the report are only tested, and the model hasn't been compared with a
real street. [What's proved, and what's tested](#whats-proved-and-whats-tested) has the details.

## Running it
In this folder, build the program with Stet, and then run it on the example avenue.

    stet build
    tmp/main examples/harbor.street

```output
Harbor Avenue: 2,400 m, 5 signals, 4 stops
Every layout faces the same 3,967 cars and 36 buses, from 7:00 to 9:00.

RANKING, in people's minutes
Rank  Proposal                  Riders save  Drivers lose  Net saving
   1  Both ends                       1,960           227       1,733
   2  Stop short of the bridge        1,299         1,861        -562
   3  Market blocks                  -1,064         1,861      -2,925
   4  Whole avenue                  -28,898       116,652    -145,550

TOTAL TIME, in people's minutes
Layout                    Riders  Drivers  Everyone  Of that, waiting to enter  and at stops
No bus lane               16,207   35,865    52,072                          0           352
Both ends                 14,247   36,092    50,339                          0           528
Stop short of the bridge  14,908   37,726    52,634                      3,730         2,062
Market blocks             17,271   37,726    54,997                        319         2,326
Whole avenue              45,105  152,517   197,622                     90,881        14,688
```

Here only "Both ends" saves time overall, since its riders gain more minutes than its drivers lose.

The report goes on to the average trip by bus and by car, and then draws the street with no bus lane
and with the best proposal. Time runs down and traffic runs to the right, past signals (S), stops (b)
and the bus lane (=). A darker spot is more jammed.

```output
Both ends
  Time  Waiting          S b       S  b      S  b      S  b           S
               ┌==========──────────────────────────────============────────┐
  7:00         │         ░                   ░                        ░     │
  7:10         │         ░                   ░         ░              ░     │
  7:20         │      ░░░▒                   ░         ░            ░░▒     │
  7:30         │      ░░░▒                   ░         ░ ░░░░░░▒▒▒▒▒▓▓▓     │
  7:40         │      ░░░▒                   ░    ░░░▒▒▓░▒▒▒▒▒▒▒▒▒▒▒▓▓▓     │
  7:50         │      ░░░▒                   ░░░▒▒▓▓▓▓▓▓░▒▒▒▒▒▒▒▒▒▒▒▓▓▓     │
  8:00         │      ░░░▒              ░░▒▒▓▓░▒▓▓▓▓▓▓▓▓▒▒▒▒▒▒▒▒▒▒▒▒▓▓▓     │
  8:10         │      ░░░▒         ░░▒▒▓▓▓▓▓▓▓░▒▓▓▓▓▓▓▓▓▒▒▒▒▒▒▒▒▒▒▒▒▓▓▓     │
  8:20         │         ░         ░░▒▒▒▓▓▓▓▓▓░▒▓▓▓▓▓▓▓▓░▒▒▒▒▒▒▒▒▒▒▒▓▓▓     │
  8:30         │         ░                 ░░▒░░▒▒▓▓▓▓▓▓▒▒▒▒▒▒▒▒▒▒▒▒▓▓▓     │
  8:40         │         ░                   ░      ░░░▒░░░▒▒▒▒▒▒▒▒▒▓▓▓     │
  8:50         │         ░                   ░                     ░░░▒     │
  9:00         │         ░                                            ░     │
               └==========──────────────────────────────============────────┘
                0                                                    2,400 m
```

To draw other proposals in place of the best one, name each after a `--draw` of its own.

    tmp/main examples/harbor.street --draw "Whole avenue"

For your own avenue, edit a copy of the example, as [The street file](#the-street-file) describes. You
can also average [several kinds of day](#several-kinds-of-day), or run just
[part of the day](#part-of-the-day).

## Advice for a meeting
Make these checks before you quote a number.
- **Check the "No bus lane" trip times against a stopwatch,** and adjust `capacity` and the demand until
  they match. Near capacity, a small change in either moves the result a lot.
- **Check the counts and hours in the report's heading.** A `buses` line that's pasted twice is run as
  two routes, and nothing warns you if the buses' hours miss the cars'.
- **Start before the queues form.** The street starts empty, so an earlier queue and its delay are
  missing. The example's pictures show queues from 7:20, and `--from 7:50` turns the net saving of "Stop
  short of the bridge" from -562 to 252.
- **End after the queues clear.** No cars enter after `--to`, so the delay that a queue would cause them
  is missing. In the example, `--to 8:00` turns that same -562 to 194. No cars enter with the buses that
  a day shifts past `--to`, either.
- **List days with shifts across a signal's cycle,** since a saving can depend on buses being punctual
  to the second. "Both ends" nets 1,733, but only 1,098 over 30 days that are shifted by 0, 3, … 87 s,
  with lines like `day Late by 3: shift 3 s`.
- **Try each lane a little longer and a little shorter.** The model cuts the street into short cells,
  and near capacity that can hide what a lane costs drivers. In examples/near_capacity.street, 10 m more
  takes their loss from 0 to 4,883 minutes.

Be ready to say where the model differs from a real street.
- **It can flatter a bus lane.** No car turns, parks or strays into the lane, and a longer queue
  blocks no side street. So a lane that ends well before the bottleneck may cost drivers nothing.
- **It can understate one.** Nobody switches to the bus or to another route, a moving bus takes no
  room from cars, and a bus waits its turn in any line at the entrance. If much time is spent
  waiting to enter, describe more of the street upstream.
- **Between close signals, a bus in shared lanes can beat the cars,** which leaves a lane less to save.
  In examples/close_signals.street, buses take 1:09 and cars take 1:24.
- **Riders at a stop wait for one particular bus,** and are charged for every second that it's late. A
  real timetable has slack, so the column "and at stops" overstates their wait, though the savings don't
  depend on that. Where people take whichever bus comes next, the fairer guide is the time on the bus,
  which is "Riders" less that column.

## The street file
Each line starts with a keyword. Lines may come in any order, and `#` starts a comment.
Distances are from the entrance, in `m`, `km`, `ft` or `mi`. Lengths of time are in `s` or `min`,
and times of day run from 0:00 to 24:00. Write thousands with no separator: a distance in `m` or `ft`
with three or more decimals, like `1.400 m`, is refused.

| Line | How many | Meaning |
|-|-|-|
| `street Harbor Avenue` | one | Its name |
| `length 2400 m` | one | Up to 100 km. The report is in feet if this is in `ft` or `mi` |
| `speed 40 km/h` | one | The speed with no traffic, from 5 to 130 km/h, or in `mph` |
| `lanes 3` | one | In this direction, up to 12, counting the one that buses might get |
| `section 100 m to 300 m lanes 2` | any | A part that's wider or narrower |
| `capacity 1800` | optional | Cars that one lane passes in an hour of green. The default is 1800 |
| `occupancy 1.2` | optional | People in a car, who all count as drivers. The default is 1.2 |
| `signal at 400 m cycle 90 s green 62 s offset 36 s` | any | A green starts `offset` after midnight, or at midnight without one, and again each cycle. Count amber as red |
| `stop at 450 m dwell 20 s on 8 off 1` | any | Every bus stands here for the dwell. `on` and `off` are riders per bus, and optional. It's run on the side of each signal where you put it, or refused if there's no cell there |
| `cars 1700 per hour from 7:00 to 7:20` | one or more | Up to 50,000 an hour, evenly spread. Periods can't overlap |
| `buses every 5 min from 7:00 to 9:00 riders 40` | one or more | One line for each route or period. `riders` are aboard at the entrance. A bus holds up to 1,000 |
| `proposal Both ends: 0 m to 400 m and 1600 m to 2050 m` | any | A name, and the stretches where one lane is for buses only |
| `day Wet: times 2 cars 110% shift 2 min` | up to 31 | A kind of day, as below. Its name is unique among days, and has no colon |

A name may repeat its line's figures, but not give others, since that's likely a misplaced colon:
- A proposal is refused if its name has a stretch that isn't one of those after its colon, as in
  `proposal Both 0 m to 100 m: 300 m to 450 m`. In a name, a stretch may also be written as the report
  prints it, like `1,600 to 2,050 m`. The distances are compared before they're rounded to cells.
- A day is refused if its name has a whole part that doesn't follow its colon with the same value, as
  in `day Friday cars 80%:`.

**Only whole words count,** between spaces or colons, and it guesses no further. So `blocks 3 to 4` and
`Night shift` are just names, but so are `(0 to 100 m)`, `0-100 m`, `Cars 80%` and `cars 80%, wet`.

## Several kinds of day
One morning's number can be luck. examples/harbor_week.street is the same avenue with these lines:

    day Usual: times 2
    day Late buses: shift 2 min
    day Wet: riders 110% capacity 1700
    day Friday: cars 80%
    day Weekend: times 2 cars 60% riders 50%

Each listed day is run from an empty street, and the proposals are ranked on the average day. The
file has to be valid without its days, but is only run as it stands if you list a day like `Usual`.

    tmp/main examples/harbor_week.street

```output
Harbor Avenue: 2,400 m, 5 signals, 4 stops
Every layout faces the same 7 days. The ranking and totals are for the average day.

DAYS
Day         Times   Cars  Buses  Best layout
Usual           2  3,967     36  Both ends
Late buses      1  3,967     36  Both ends
Wet             1  3,967     36  Both ends
Friday          1  3,173     36  No bus lane
Weekend         2  2,380     36  No bus lane

RANKING, in people's minutes
Rank  Proposal                  Riders save  Drivers lose  Net saving  Worst day  Saves on
   1  Both ends                       1,267           250       1,017       -288    4 of 7
   2  Stop short of the bridge          598         1,229        -631     -1,327    0 of 7
   3  Market blocks                    -724         1,229      -1,953     -4,016    0 of 7
   4  Whole avenue                  -18,238        75,339     -93,577   -165,380    0 of 7

NET SAVING BY DAY, in people's minutes
Proposal                     Usual  Late buses       Wet   Friday  Weekend
Both ends                    1,733       1,027     2,926     -288       -8
Stop short of the bridge      -562      -1,240    -1,327     -697      -14
Market blocks               -2,925      -3,489    -4,016     -290      -12
Whole avenue              -145,550    -147,435  -165,380  -47,705   -1,711
```

A day's parts are optional, and each may come once, in any order.

| Part | Range | Meaning |
|-|-|-|
| `times 4` | 1 to 366 | How many days are like this. The default is 1 |
| `cars 110%` | 0% to 300% | Scales each `cars` line, to the nearest car an hour, halves up. The limit is still 50,000 |
| `riders 125%` | 0% to 300% | Scales all of the riders' time, waits included. Dwells and the checks on a bus's load don't change |
| `capacity 1650` | as the street's | Replaces the street's for that day |
| `shift 2 min` | 0 s to 60 min | Every bus and its riders are due that much later, even past 24:00. Cars and signals don't move |

- "Best layout" is the proposal that ranks first on that day alone, or "No bus lane" if none saves time.
- RANKING and TOTAL TIME weigh each day's time by `times`, and only then round it.
- "Worst day" is the least net saving on any day. "Saves on" counts the days when it's above zero.
- AVERAGE TRIP is over all the trips of all the days, so a day with more cars weighs more.
- The pictures show the day with the largest `times`, or the first such. They draw no bus lane, and
  the best proposal on average or those that you name after `--draw`.

`--day` runs just one day, and prints the usual report for it. The heading ends with "This report is
for one kind of day: Friday." A name that's no day exits with 2.

    tmp/main examples/harbor_week.street --day Friday

## Part of the day
One file can cover the whole day, and give a report for each peak. `--from` and `--to` are written
like the file's times of day. Either may be given alone, and the other is then 0:00 or 24:00.

    tmp/main examples/harbor.street --from 7:15 --to 8:30

```output
Harbor Avenue: 2,400 m, 5 signals, 4 stops
Every layout faces the same 2,792 cars and 22 buses, from 7:15 to 8:30.
This report is for 7:15 to 8:30 only.

RANKING, in people's minutes
Rank  Proposal                  Riders save  Drivers lose  Net saving
   1  Both ends                       1,687           183       1,504
   2  Stop short of the bridge        1,261         1,282         -21
   3  Market blocks                    -620         1,282      -1,902
   4  Whole avenue                   -8,655        62,943     -71,598
```

The street is empty at `--from`, so start before the queues form, and end after they clear.

- Only the cars and buses that are due at the entrance in those hours are run. One that's due at
  `--from` is in, and one that's due at `--to` is out. Each trip counts in full, even past `--to`.
- Buses keep their timetable, and signals their timing. With `buses every 10 min from 7:02 to 9:00`,
  `--from 7:30` begins with the 7:32. If there are no cars in those hours, the buses run alone.
- The heading's counts and times, and the pictures' start, go by the periods that are left, cut to
  those hours. A `buses` period starts with its first remaining bus, and is dropped if it has none.
- Both work with days, `--day` and `--draw`. The file's timetable chooses the buses, and a day's
  `shift` moves them afterward.
- It exits with 2 if a time can't be read, if `--to` isn't after `--from`, or if no bus is due in those
  hours. A mistake in the file is still refused, even outside them.

## Exit codes
The program exits with 1 for a mistake in the file or a jam that never clears, with 2 for a wrong
command line, an unreadable file or hours that have no bus, and with 3 if the report couldn't be
written. Only `--draw` may be given more than once.

## The model
The street is cut into cells that take a second to drive. Each second, a cell passes on the lesser
of what it can send and what the next can receive (the cell transmission model), in whole units of
1/3600 of a car. Buses go at the local speed of their lane, and a bus at a stop blocks a shared lane.
A bus may draw level with the one ahead but never passes it, and a stop serves one at a time.
The street starts empty, and each layout runs until everyone has left. Everyone travels the whole
street, apart from riders who get on or off at a stop.

Riders at a stop count from the second when their bus is due there. That's when it would get there
alone on an empty street: entering on time, with every signal green, and standing its dwell at each
earlier stop. Their wait is part of "Riders", and "and at stops" shows it alone.

The model is written twice. The *plain version* is the easier to read and prove, and the *packed
version* is the faster. Nearly every real street runs on the packed one.

## What's proved, and what's tested
A proof covers every input, and a test covers only those that it tries. In short:
- **It's proved** that no traffic appears or vanishes, that no car or bus crosses a red signal, that
  every layout faces the same cars and buses, that waiting to enter always counts, and that the
  proposals are ranked by their net saving.
- **It's only tested** that the file is read and the report is printed correctly, that buses stand for
  their dwell and riders get on and off at the right moment, and that the packed version, which skips
  time that repeats, gives the same answers as the plain one.
- **Nothing shows** that the model matches a real street.

The rest of this section is the full account. The proofs cover the steps from what was read in the file
to the ranked minutes, in every run that gives an answer. The numbers in parentheses are those of the
rules in NOTES.md.

### Proved in both versions
These hold in each second that's run.
- No traffic appears or vanishes, and it only moves from each place to the next (1). No cell
  overfills, and no number wraps in the loops that move traffic.
- Free space travels back through a queue at the slowest speed that lets a lane carry its capacity.
- No car or bus crosses a red signal (2). No bus reverses, passes another or goes over the speed limit
  (5).
- Cars and buses arrive just when they're due, and leave only by the exit (3).
- Of buses that are due together, the one with more riders goes first (12).
- Every rider is counted once, on a bus or at a stop, until they get off (3, 4).
- No bus gets past a stop until that stop's riders have got off and on.

These hold of the ranking.
- Each proposal is ranked once, on a run of its own layout, against a run with no bus lane.
- None is ranked below one with a smaller net saving, in rounded minutes. Rounding can only swap two
  that are under two minutes apart (6).
- Every layout gets just the cars and buses that were read (3), and runs until they've all left (4).
- A layout's minutes add up everyone who was waiting to enter or on the street in each second, to the
  nearest minute (4).
- Riders at a stop are also charged from when their bus is due there until they get on (4). It's due
  at the same time in every layout.
- If riders get off in the same seconds under two layouts, neither saves them anything (3).

These hold of a stop's place.
- The cell that's chosen for it is on the side of every signal where it's written (8).
- It moves a cell only if that's needed. A signal only gets it refused if the street has no cell on
  that side.

These hold of a file with days.
- A day has just the file's cars, scaled, and its buses, shifted, on the street with that day's
  capacity. The proposals are ranked for that day on runs of that day alone (9).
- Every layout's average is over one such run of each day, weighed by that day's `times` and `riders`,
  and only then rounded (10). The proposals are ranked on those averages by the rules above.
- Given the same runs, reordering them or splitting one's `times` changes none of a layout's minutes
  (10).

These hold of part of the day.
- Just the cars and buses that the file has in those hours arrive, each at its own time (11). The
  street, its signals, the proposals and the days stay as they are.
- That holds on each day too, whose buses are chosen before they're shifted.
- Hours that are otherwise valid are refused if, and only if, no bus is due in them.

### Proved of the plain version, but not in full of the packed one
- Unless a signal is red, each cell passes on exactly the lesser of what it can send and what the
  next can receive. The one exception is a bus at a stop in a shared lane, which closes just one lane.
  The packed version is proved to pass no more than its lanes can carry. That it holds nothing back,
  apart from that one lane, is only tested.
- A bus on the street goes at the speed of its lane, unless it's at a stop, or that would take it past
  the bus ahead, or within a cell of that bus at a stop (5). No two buses are at one stop. None gets to
  a stop before it's due there, so nobody's wait is less than nothing. In the packed version, these are
  only tested.

The packed version also skips ahead. It's proved to do so only when the street and the line outside
are exactly as they were some time before, and the signals, cars and buses repeat in that time. For
the timetable, that's checked before each skip. Each skipped second is proved to be charged like the
one that it repeats. That running those seconds would have given the same is only tested.

### Only tested
- The options and the rest of the file are read correctly, and its mistakes are reported (7).
- The heading, tables and pictures are printed correctly. That includes working out "Best layout",
  "Worst day", "Saves on", NET SAVING BY DAY and AVERAGE TRIP.
- The stops' chosen cells, the cars and buses that were read, and the day and hours that you asked for
  are the ones that are handed on to be run.
- Riders get on and off as soon as their bus reaches the stop, and their time ends as soon as it passes
  the exit. The riders' minutes depend on this.
- A bus stands for its dwell, waits its turn at the entrance, and is never late when it's alone on an
  empty street.
- Reordering a file's lines changes no layout's minutes (12), a day gives the same figures in another
  file (9), and reordering or splitting `day` lines keeps the averages and ranks (10).
- Cars and buses outside the hours change nothing in the report (11). But where a `buses` line is
  written to end can still move the heading's end time and the pictures' rows.
- A street that can clear does so. The proofs would also hold of a program that called every street
  jammed.
- Proposals that tie keep the file's order.

The tests compare the packed version with the plain one on generated streets: every cell in each
second, and each run's totals and queues. They compare the plain road with the textbook's rule, and
whole runs with cases worked out by hand, including the textbook delay at a signal. They check the
riders' minutes against a ledger of when each one starts and gets off. On one street, they check that
a bus in shared lanes keeps pace with the cars, but in examples/close_signals.street it doesn't.

### Checked as it runs
The program checks for overflow and bad indexes outside the loops that move traffic, and checks a few
`require` lines, such as that the cells which a skip puts back fit the road. A failed check stops the
command with no report. Nothing proves that none can fail.

## Working on the code
`stet prove --thorough` and then `stet test --thorough --scripts` have to pass. The scripts in slow/
aren't part of that, and are run by hand with `PROGRAM` set to the built program.

| Job | Where it is in src/ |
|-|-|
| Reading the command line | main.stet |
| Reading the street file | street_file.stet, with line.stet, quantity.stet and name.stet |
| Choosing the hours or the day to run | study.stet, day.stet and demand.stet |
| Choosing a version, and giving up on a jam | engine.stet and jam.stet |
| The plain version, to read and change first | simulation.stet, road.stet and buses.stet |
| The packed version | packed/, starting from run.stet |
| Working out minutes and ranks | ranking.stet and average.stet |
| Printing | report.stet and picture.stet |
| Testing whole reports | main.tests and end_to_end/ |

A `ProofOnly` field isn't kept when the program runs, and nothing in a proofs/ folder is compiled.

### Speed
The example takes about 3 ms. A whole day on 5 km with 325 proposals, whose file
`sh test/whole_day.sh --print` writes, takes about 0.35 s and 4 MB on four cores with AVX-512. Each
`day` line is a run of its own, whatever its `times`.

The packed version keeps a cell in 16 bits, runs 16 layouts side by side if there are 32 or more, and
skips ahead when the street exactly repeats itself. It also skips buses that are standing in a pile
behind a stop. The plain version takes about seven times as long. It only runs a street whose lanes
times its speed in km/h is over 436 anywhere, or that has over 32,000 cells.

Both slow down where buses come far faster than a stop can serve them. A bus each second, all day, with
a dwell of 5 s takes the packed version about 10 s, and the plain one minutes.
