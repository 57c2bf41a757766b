# Reviews

## 2027-01-07, after "Report on part of the day" (18ad1db)
**No bug was found.**

### What was tried
- The 24 given cases, README.md's examples, test/largest.sh and the scripts in slow/. All pass.
- About 19,000 random files, against a separate program that runs every second and keeps a ledger of
  riders. Every heading, table and picture row matched. They covered the plain version, the packed one
  alone and in batches, days, `--day`, `--from`, `--to`, `--draw`, jams, and stops, signals and lanes
  that meet or lie at the street's ends. That program follows the same rules of motion, so it checks
  the code and not the model.
- The model, by comparing buses in shared lanes with cars on 4,000 streets. See 1 and 2 below.
- Odd numbers, names, spaces, line ends and options; 8,000 damaged files; a file cut at every byte,
  doubled, linked or piped; the report as input; and output to a full disk. Nothing panicked.
- A whole day with 325 proposals: over 31 days, too wide to pack, with a bus every 15 s, and jammed
  for good. None took over 8 s.

### For the owner to decide
Each of these follows the spec, a ticket or NOTES.md, but could mislead someone. The worst is first.

1. **Frequent buses can make a bus lane look useless,** since a bus stays a cell behind the one ahead.
   Here the lane saves riders 0 minutes, and buses take 18:39 with it or without, while cars take 10:28.
   With a bus every 60 s, it saves 19,037. README.md's advice for a meeting doesn't mention this.

       street X
       length 2000 m
       speed 50 km/h
       lanes 4
       signal at 2000 m cycle 90 s green 10 s
       cars 900 per hour from 7:00 to 9:00
       buses every 30 s from 7:00 to 9:00 riders 40
       proposal P: 0 m to 1900 m

2. **A bus in shared lanes can beat the cars,** which leaves a bus lane less to save. Here one bus
   comes in each second of the cycle, and they average 1:09 against the cars' 1:24. Without the second
   signal it's 0:45 against 0:46. On about 1% of the random streets, buses were 5% faster or more.

       street X
       length 400 m
       speed 60 km/h
       lanes 3
       signal at 200 m cycle 90 s green 30 s
       signal at 300 m cycle 90 s green 30 s offset 68 s
       cars 400 per hour from 7:00 to 9:15
       buses every 91 s from 7:00 to 9:15 riders 40

3. **A misplaced colon turns figures into a name,** with no warning. Added to examples/harbor.street,
   `day Friday cars 80%:` runs all the cars, so "Both ends" nets 1,733 and not -288.
   `proposal Both ends 0 m to 400 m: 1600 m to 2050 m` runs just the second stretch. The report does
   show the odd name. A `buses` line that's pasted twice is accepted too, as a second route.
4. **Buses that a day shifts past `--to` enter with no cars,** even in the file's peak. Add
   `day Late: shift 30 min` to the example and run `--to 8:00`, and that's half of them.
5. **A `buses` line's end can change the heading, though only buses outside the hours differ.** With
   cars from 7:00 to 7:30 and `--to 8:00`, `buses every 60 min from 7:00 to 7:30` prints "from 7:00 to
   7:30". Ending it at 12:00 runs the same one bus, but prints "from 7:00 to 8:00" and rescales the
   pictures. The ticket asks for this, and also that such buses change nothing (rule 11).
6. **A meter can decide whether a bus lane reaches a signal.** With the example's signal at 2200 m, a
   lane from 1600 m to 2195 m is run right up to it and nets -164,000. One to 2194 m nets -124,276.
   Only stops are kept on their side of a signal. AVERAGE TRIP does show the rounded places.
7. **A `--day` report doesn't name its day.** If `--day` or `--from` is given twice, the last is used.
