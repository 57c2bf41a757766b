// The books that proofs keep of a run.
part of run

// `seconds` has each layout's census in each second so far.
spec data Books { setup: Setup, grid: Grid, seconds: List<List<Census>> }

// These books are those, with any later seconds added.
spec fn Books.follow(self, earlier: Books) -> Bool {
  @setup == earlier.setup
    and @grid == earlier.grid
    and @seconds.size == earlier.seconds.size
    and every k, seconds in earlier.seconds { seconds.is_prefix_of(@seconds[k]) }
}

proof fn follow_on(first: Books, second: Books, third: Books) {
  about second.follow(first), third.follow(second)
  claim if second.follow(first) and third.follow(second) { third.follow(first) }
}
