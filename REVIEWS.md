# Reviews

## 2027-01-07, after "Report on part of the day" (18ad1db)
**No bug was found.**

### What was tried
- The 24 given cases, README.md's examples, test/largest.sh and the scripts in slow/. All pass.
- About 19,000 random files, against a separate program that runs every second and keeps a ledger of
  riders. Every heading, table and picture row matched. They covered the plain version, the packed one
  alone and in batches, days, `--day`, `--from`, `--to`, `--draw`, jams, and stops, signals and lanes
  that meet or lie at the street's ends. That program follows the same rules of motion, so it checks
  the code and not the model.
- The model, by comparing buses in shared lanes with cars on 4,000 streets. See 1 and 2 below.
- Odd numbers, names, spaces, line ends and options; 8,000 damaged files; a file cut at every byte,
  doubled, linked or piped; the report as input; and output to a full disk. Nothing panicked.
- A whole day with 325 proposals: over 31 days, too wide to pack, with a bus every 15 s, and jammed
  for good. None took over 8 s.

### For the owner to decide
Each of these follows the spec, a ticket or NOTES.md, but could mislead someone. The worst is first.

1. **Frequent buses can make a bus lane look useless,** since a bus stays a cell behind the one ahead.
   Here the lane saves riders 0 minutes, and buses take 18:39 with it or without, while cars take 10:28.
   With a bus every 60 s, it saves 19,037. README.md's advice for a meeting doesn't mention this.

       street X
       length 2000 m
       speed 50 km/h
       lanes 4
       signal at 2000 m cycle 90 s green 10 s
       cars 900 per hour from 7:00 to 9:00
       buses every 30 s from 7:00 to 9:00 riders 40
       proposal P: 0 m to 1900 m

2. **A bus in shared lanes can beat the cars,** which leaves a bus lane less to save. Here one bus
   comes in each second of the cycle, and they average 1:09 against the cars' 1:24. Without the second
   signal it's 0:45 against 0:46. On about 1% of the random streets, buses were 5% faster or more.

       street X
       length 400 m
       speed 60 km/h
       lanes 3
       signal at 200 m cycle 90 s green 30 s
       signal at 300 m cycle 90 s green 30 s offset 68 s
       cars 400 per hour from 7:00 to 9:15
       buses every 91 s from 7:00 to 9:15 riders 40

3. **A misplaced colon turns figures into a name,** with no warning. Added to examples/harbor.street,
   `day Friday cars 80%:` runs all the cars, so "Both ends" nets 1,733 and not -288.
   `proposal Both ends 0 m to 400 m: 1600 m to 2050 m` runs just the second stretch. The report does
   show the odd name. A `buses` line that's pasted twice is accepted too, as a second route.
4. **Buses that a day shifts past `--to` enter with no cars,** even in the file's peak. Add
   `day Late: shift 30 min` to the example and run `--to 8:00`, and that's half of them.
5. **A `buses` line's end can change the heading, though only buses outside the hours differ.** With
   cars from 7:00 to 7:30 and `--to 8:00`, `buses every 60 min from 7:00 to 7:30` prints "from 7:00 to
   7:30". Ending it at 12:00 runs the same one bus, but prints "from 7:00 to 8:00" and rescales the
   pictures. The ticket asks for this, and also that such buses change nothing (rule 11).
6. **A meter can decide whether a bus lane reaches a signal.** With the example's signal at 2200 m, a
   lane from 1600 m to 2195 m is run right up to it and nets -164,000. One to 2194 m nets -124,276.
   Only stops are kept on their side of a signal. AVERAGE TRIP does show the rounded places.
7. **A `--day` report doesn't name its day.** If `--day` or `--from` is given twice, the last is used.

## 2027-01-07, a second look at the same program (92006ba)
**No bug was found.**

### What was tried
- 2,000 random files, each rewritten in nine ways that mean the same, such as later in the day, with a
  line for each minute or each bus, or with its stretches in pieces. No total or trip time changed.
  Reordering the `buses` lines did change them. See 8 below.
- The model, against two answers that use no cells. A lone bus's trip in a lane along the whole street
  was right to the second on all 2,000. On 300 streets with no stops, drivers' time was compared with
  Newell's cumulative counts. At least half matched to the minute, and 95% were within 5%. See 10.
- A build without AVX-512 on 1,200 files, a development build on 300, and the example week on one, two
  and four cores. The reports were the same.
- Both sides of the packed version's limits on cells and on width, in batches and past midnight.
- Options before the file, odd file names, UTF-16, and names that look alike.
- A whole day with 5,050 proposals, with 720 `buses` or 1,440 `cars` lines, and with 325 pictures. None
  took over 4 s. With one stop's dwell mistyped as 20 min, the usual 325 proposals took 15 s.

### For the owner to decide
The worst is first, and the numbers go on from the last review's.

8. **Swapping two `buses` lines can reverse the verdict.** Here P nets 73. With those lines swapped it
   nets -88, and "No proposal saves time overall." Of two buses that are due together, the one listed
   first goes first, every time. The fourth case in examples.jsonl depends on that, so it isn't counted
   as a bug. But README.md says "Lines may come in any order", and neither it nor NOTES.md has the rule.

       street X
       length 600 m
       speed 36 km/h
       lanes 3
       signal at 500 m cycle 90 s green 40 s offset 80 s
       stop at 300 m dwell 30 s
       cars 1200 per hour from 7:00 to 9:00
       buses every 6 min from 7:00 to 9:00 riders 60
       buses every 6 min from 7:00 to 9:00 riders 15
       proposal P: 0 m to 500 m

9. **A saving can depend on buses being punctual to the second.** Added to examples/harbor.street,
   `proposal Tiny: 352 m to 364 m` ranks second and nets 220. With `shift 3 s` it nets 1. Over every
   shift in one 90 s cycle it averages 31, and "Both ends" averages 1,103, against the 1,733 in
   README.md. Days with shifts across a cycle even this out, but the advice for a meeting doesn't say so.
10. **Near capacity, cutting the street into cells can hide what a lane costs drivers.** Here they lose
    0 minutes, and 4,883 if the lane ends at 390 m. The same rules without cells give 11,596 and 20,836:
    the 120 m before the signal hold 54 cars, so a green passes 58 of the 60 that come in a cycle. On the
    random streets, drivers' time was from 24% too low to 16% too high. The spec does ask for cells.

        street X
        length 600 m
        speed 36 km/h
        lanes 3
        signal at 500 m cycle 90 s green 40 s
        cars 2400 per hour from 7:00 to 9:00
        buses every 6 min from 7:00 to 9:00 riders 60
        proposal P: 0 m to 380 m

11. **Three more slips in the example get a report and no warning,** like those in 3.
    - `signal at 2.200 m` puts the bridge at the entrance, and "Both ends" nets -172,582.
    - With the buses from 19:00 to 21:00 and the cars left at 7:00 to 9:00, no bus meets a car, and every
      proposal saves riders 0.
    - `proposal A: 0 to 400 m: 1600 m to 2050 m` runs just the second stretch. The first is written as
      the report prints it. With `0 m to 400 m` the line is refused.
