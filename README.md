# buslane

Compares the total time that people spend on a congested avenue with and without a bus lane. You
describe the street in a text file. It ranks your proposed stretches by the minutes that riders save
less the minutes that drivers lose, and draws the queues over time.

    stet build
    tmp/main examples/harbor.street
    tmp/main examples/harbor.street --draw "Whole avenue"

```output
Harbor Avenue: 2,400 m, 5 signals, 4 stops
Every layout faces the same 3,967 cars and 36 buses, from 7:00 to 9:00.

RANKING, in people's minutes
Rank  Proposal                  Riders save  Drivers lose  Net saving
   1  Both ends                       2,136           227       1,909
   2  Stop short of the bridge        3,009         1,861       1,148
   3  Market blocks                     910         1,861        -951
   4  Whole avenue                  -14,562       116,652    -131,214

TOTAL TIME, in people's minutes
Layout                    Riders  Drivers  Everyone  Of that, waiting to enter
No bus lane               15,855   35,865    51,720                          0
Both ends                 13,719   36,092    49,811                          0
Stop short of the bridge  12,846   37,726    50,572                      3,730
Market blocks             14,945   37,726    52,671                        319
Whole avenue              30,417  152,517   182,934                     90,881
```

It goes on to the average trip by bus and by car, and then draws the street with no bus lane and
with the best proposal, or with each one that you name after `--draw`. Time runs down and traffic
runs to the right, past signals (S), stops (b) and the bus lane (=). The darker, the more jammed.

```output
Both ends
  Time  Waiting          S b       S  b      S  b      S  b           S
               ┌==========──────────────────────────────============────────┐
  7:00         │         ░                   ░                        ░     │
  7:10         │         ░                   ░         ░              ░     │
  7:20         │      ░░░▒                   ░         ░            ░░▒     │
  7:30         │      ░░░▒                   ░         ░ ░░░░░░▒▒▒▒▒▓▓▓     │
  7:40         │      ░░░▒                   ░    ░░░▒▒▓░▒▒▒▒▒▒▒▒▒▒▒▓▓▓     │
  7:50         │      ░░░▒                   ░░░▒▒▓▓▓▓▓▓░▒▒▒▒▒▒▒▒▒▒▒▓▓▓     │
  8:00         │      ░░░▒              ░░▒▒▓▓░▒▓▓▓▓▓▓▓▓▒▒▒▒▒▒▒▒▒▒▒▒▓▓▓     │
  8:10         │      ░░░▒         ░░▒▒▓▓▓▓▓▓▓░▒▓▓▓▓▓▓▓▓▒▒▒▒▒▒▒▒▒▒▒▒▓▓▓     │
  8:20         │         ░         ░░▒▒▒▓▓▓▓▓▓░▒▓▓▓▓▓▓▓▓░▒▒▒▒▒▒▒▒▒▒▒▓▓▓     │
  8:30         │         ░                 ░░▒░░▒▒▓▓▓▓▓▓▒▒▒▒▒▒▒▒▒▒▒▒▓▓▓     │
  8:40         │         ░                   ░      ░░░▒░░░▒▒▒▒▒▒▒▒▒▓▓▓     │
  8:50         │         ░                   ░                     ░░░▒     │
  9:00         │         ░                                            ░     │
               └==========──────────────────────────────============────────┘
                0                                                    2,400 m
```

It exits with 1 for a mistake in the file, and with 2 for a wrong command line or an unreadable file.

## The street file
Start from a copy of examples/harbor.street. Lines may come in any order, and `#` starts a comment.
Distances are from the entrance, in `m`, `km`, `ft` or `mi`. Lengths of time are in `s` or `min`,
and times of day run from 0:00 to 24:00.

| Line | How many | Meaning |
|-|-|-|
| `street Harbor Avenue` | one | Its name |
| `length 2400 m` | one | Up to 100 km. The report is in feet if this is in `ft` or `mi` |
| `speed 40 km/h` | one | The speed with no traffic, from 5 to 130 km/h, or in `mph` |
| `lanes 3` | one | In this direction, up to 12, counting the one that buses might get |
| `section 100 m to 300 m lanes 2` | any | A part that's wider or narrower |
| `capacity 1800` | optional | Cars that one lane passes in an hour of green. The default is 1800 |
| `occupancy 1.2` | optional | People in a car, who all count as drivers. The default is 1.2 |
| `signal at 400 m cycle 90 s green 62 s offset 36 s` | any | A green starts `offset` after midnight, or at midnight without one, and again each cycle. Count amber as red |
| `stop at 450 m dwell 20 s on 8 off 1` | any | Every bus stands here for the dwell. `on` and `off` are riders per bus, and optional |
| `cars 1700 per hour from 7:00 to 7:20` | one or more | Up to 50,000 an hour, evenly spread. Periods can't overlap |
| `buses every 5 min from 7:00 to 9:00 riders 40` | one or more | One line for each route or period. `riders` are aboard at the entrance. A bus holds up to 1,000 |
| `proposal Both ends: 0 m to 400 m and 1600 m to 2050 m` | any | A name, and the stretches where one lane is for buses only |

## The model, and what to say about it at a meeting
The street is cut into cells that take a second to drive. Each second, a cell passes on the lesser
of what it can send and what the next can receive (the cell transmission model), in whole units of
1/3600 of a car. Buses go at the local speed of their lane, and a bus at a stop blocks a shared lane.
The street starts empty, and each layout runs until everyone has left.

- **Check the "No bus lane" trip times against a stopwatch first,** and adjust `capacity` and the
  demand until they match. Near capacity, a small change in either moves the result a lot.
- **It can flatter a bus lane.** No car turns, parks or strays into the lane, and a longer queue
  blocks no side street. So a lane that ends well before the bottleneck may cost drivers nothing.
- **It can understate one.** Nobody switches to the bus or to another route, a moving bus takes no
  room from cars, and a bus waits its turn in any line at the entrance. If much time is spent
  waiting to enter, describe more of the street upstream.
- Riders' time is their time on the bus. Waiting at a stop isn't counted.

## Speed
The example takes about 3 ms. A whole day on 5 km with 325 proposals, whose file
`sh test/whole_day.sh --print` writes, takes about 0.35 s and 4 MB on four cores with AVX-512.

The model is written twice, and both give the same answers:
- **The plain version** is src/road.stet, src/buses.stet and src/simulation.stet. Read this one, and
  change it first. It runs a street whose lanes times its speed in km/h is over 436 anywhere, or
  that has over 32,000 cells, and takes about seven times as long.
- **The packed version,** in src/packed, runs every other street. It keeps a cell in 16 bits, runs
  16 layouts side by side if there are 32 or more, and skips ahead when the street exactly repeats
  itself. It gains little or nothing where buses come faster than the stops can serve them.

## What's proved, and what's tested
Proved of the ranking, whichever version ran:
- A layout's minutes are its waiting time plus its time on the street, to the nearest minute, for
  riders and for drivers.
- No proposal is ranked below one with a smaller net saving, in those rounded minutes.

Checked on every run, before a layout is ranked: the car traffic that has left by the exit, and the
number of buses served, are exactly the demand's.

Proved of the packed version, which most streets use:
- Its vector code changes each cell by exactly what enters it less what enters the next. That's the
  lesser of what can be sent and received, up to the limit that's set for the boundary. No cell
  overfills, and no number there wraps.
- Each second that it runs is charged to the car traffic that it counts as waiting to enter, and to
  what it counts as on the street.

The rest of the packed version is only tested. That includes setting a boundary's limit to nothing
at a red signal, all that buses do, and skipping ahead. The tests compare it with the plain version
on generated streets: every cell in each second, and each run's totals and queues.

Proved of the plain version, for every run that gives an answer:
- No car traffic appears or vanishes: what has arrived is exactly what's waiting, on the street or
  gone. The vector code passes exactly the lesser of what can be sent and received, except at a red
  signal or a standing bus.
- No car traffic crosses a red signal. The one function that moves a bus never takes it across a
  red signal, or faster than the speed limit.
- In every layout, cars arrive exactly as the demand says, and all of them leave by the exit. Every
  bus has arrived, and none is left, when a run ends. That buses arrive on time and leave only by
  the exit is only tested.
- Each second is charged to all car traffic that has arrived and not left. Counting the riders who
  are waiting or aboard each second is only tested.

Only tested: reading the file and turning it into cells and demand, a bus's local speed, stops, and
the printed tables and pictures. The tests compare the plain road with the textbook's rule, and whole
runs with cases worked out by hand, including the textbook delay at a signal. They also check that a
bus in shared lanes keeps pace with the cars. Overflow is checked at run time, apart from the loops
that move traffic, whose answers are proved exact. The model hasn't been compared with a real street.
