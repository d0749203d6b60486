// The positions that are still open to one item during a search. They're kept as runs along its
// tracks, so a fine grid costs little more than a coarse one.
import ./furniture { Footprint }
import ./tracks { Track }

// A track's index, and a position on it.
pub type Spot = (Size, Int)

// The positions `from..to` of one track.
data Run { track: Size, from: Int, to: Int } where from < to

// The runs are in the order of their spots.
pub type Choices { runs: List<Run> }

pub fn Choices.all(tracks: [Track]) -> Choices {
  Choices {
    runs: List.filled_by(tracks.size, track => Run { track, from: 0, to: tracks[track].count }),
  }
}

pub fn Choices.is_empty(self) -> Bool { @runs.is_empty() }

pub fn Choices.run_count(self) -> Size { @runs.size }

pub fn Choices.size(self) -> Int { @runs.sum(run => run.to - run.from) }

pub fn Choices.first(self) -> Spot { (@runs[0].track, @runs[0].from) }

pub fn Choices.last(self) -> Spot {
  run = @runs[@runs.size - 1]
  (run.track, run.to - 1)
}

// The floor that the item takes up whichever of these it's given. It's only worked out once the
// item is down to a single run, and then it's what the two ends have in common.
pub fn Choices.certain_footprint(self, tracks: [Track]) -> Footprint? {
  [run] = @runs else return none
  track = tracks[run.track]
  track.footprint_at(run.from).intersection(track.footprint_at(run.to - 1))
}

// Keeps the earlier choices, and returns the later ones. Neither part is empty.
pub fn Choices.split_off(edit self) -> Choices {
  require @first() != @last()

  if @runs.size > 1 { return Choices { runs: @runs.split_off(@runs.size / 2) } }
  run = @runs[0]
  middle = (run.from + run.to) / 2
  @runs[0] = Run { ..run, to: middle }
  Choices { runs: [Run { ..run, from: middle }] }
}

// Drops the positions where the item would clash with another item's footprint.
pub fn Choices.avoid(edit self, tracks: [Track], other: Footprint) {
  var kept = List<Run>()
  for run in @runs {
    var from = run.from
    for blocked in tracks[run.track].clashes_with(other) {
      if blocked.from >= run.to { break }
      if from < blocked.from { kept.push(Run { ..run, from, to: blocked.from }) }
      from = max(from, blocked.to)
    }

    if from < run.to { kept.push(Run { ..run, from }) }
  }

  @runs = kept
}

pub fn Choices.keep_after(edit self, spot: Spot) {
  @runs.retain(run => (run.track, run.to - 1) > spot)
  if not @is_empty() and @first() <= spot { @runs[0] = Run { ..@runs[0], from: spot.1 + 1 } }
}

pub fn Choices.keep_before(edit self, spot: Spot) {
  @runs.retain(run => (run.track, run.from) < spot)
  if not @is_empty() and @last() >= spot {
    @runs[@runs.size - 1] = Run { ..@runs[@runs.size - 1], to: spot.1 }
  }
}
