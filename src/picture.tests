import ./street_file { read_study }

// Draws the proposal, on a street whose cells are 10 m long.
fn drawing(lines: Str) -> Text {
  study = read_study(
    "street A\nspeed 36 km/h\nlanes 2\nbuses every 9 min from 7:00 to 7:01 riders 1\n{lines}"
  )
  comparison = study.compare()
  pictures(study, comparison.ranked).trim_prefix(legend)
}

// The 300 m before the signal hold 90 cars, so they're full after 3 minutes, and 30 more wait
// outside.
test "a queue grows back from a red signal, spills outside and then clears" {
  lines = """
    length 600 m
    signal at 300 m cycle 10 min green 6 min offset 4 min
    stop at 450 m dwell 0 s
    cars 1800 per hour from 7:00 to 7:04
    proposal P: 400 m to 600 m
    """

  expect drawing(lines) == """

    P
      Time  Waiting                              S              b
                   ┌────────────────────────────────────────====================┐
      7:00         │                         ░░▒▒▒                              │
      7:01         │             ░░▒▒▒▓▓▓█████████                              │
      7:02         │ ░░▒▒▒▓▓▓█████████████████████                              │
      7:03       30│██████████████████████████████                              │
      7:04       30│███████▓▓▓▓▓▓▓▓▓▒▒▒▒▒▒▒▒▒▒▒▒▒▒▒▒▒▒▒▒▒▒▒▒                    │
      7:05       26│░░░░░▒▒▒▒▒▒▒▒▒▒▒▒▒▒▒▒▒▒▒▒▒▒▒▒▒▒▒▒▒▒▒▒▒▒▒                    │
      7:06         │         ░░░░░░▒▒▒▒▒▒▒▒▒▒▒▒▒▒▒▒▒▒▒▒▒▒▒▒▒                    │
      7:07         │                        ░░░░░░▒▒▒▒▒▒▒▒▒▒                    │
      7:08         │                                       ░                    │
                   └────────────────────────────────────────====================┘
                    0                                                      600 m

    """
}

// Each column shows two cells, and the first stop is in the cell after the signal's.
test "a stop in a signal's column shows just the signal" {
  lines = """
    length 1200 m
    signal at 30 m cycle 60 s green 30 s
    stop at 40 m dwell 0 s
    stop at 80 m dwell 0 s
    cars 0 per hour from 7:00 to 7:01
    proposal P: 0 m to 100 m
    """

  expect drawing(lines).contains("\n  Time  Waiting  S b\n")
}

test "columns cover every cell, on a street of any length" (size: u8) {
  cell_count = Int(size) + 1
  var covered = 0
  for column in 0..width {
    (first, end) = cells_of(column, cell_count)
    expect first <= covered <= end and first < end
    covered = end
  }

  expect covered == cell_count
  expect column_before(cell_count, cell_count) == width - 1
}
