// The positions that are still open to one item during a search. They're kept as runs along its
// tracks, so a fine grid costs little more than a coarse one.
import ./furniture { Footprint }
import ./proofs/shapes { Shape, shape_of }
import ./tracks { Track }

// A track's index, and a position on it.
pub type Spot = (Size, Int)

// The positions `from..to` of one track.
data Run { track: Size, from: Int, to: Int } where from < to

spec fn Run.has(self, spot: Spot) -> Bool { spot.0 == @track and @from <= spot.1 < @to }

spec fn Run.is_before(self, other: Run) -> Bool {
  @track < other.track or (@track == other.track and @to <= other.from)
}

spec fn are_in_order(runs: [Run]) -> Bool {
  every j in 0..runs.size {
    every i in 0..j { runs[i].is_before(runs[j]) }
  }
}

pub type Choices { runs: List<Run> }
  claim are_in_order(@runs)

pub spec fn Choices.has(self, spot: Spot) -> Bool {
  any run in @runs { run.has(spot) }
}

pub spec fn is_on_tracks(tracks: [Track], spot: Spot) -> Bool {
  spot.0 < tracks.size and 0 <= spot.1 < tracks[spot.0].count
}

pub spec fn clashes_at(tracks: [Track], spot: Spot, other: Shape) -> Bool {
  spot.0 < tracks.size and tracks[spot.0].shape_at(spot.1).clashes_with(other)
}

pub fn Choices.all(tracks: [Track]) -> Choices {
  claim every spot: Spot { result.has(spot) == is_on_tracks(tracks, spot) }

  Choices {
    runs: List.filled_by(tracks.size, track => Run { track, from: 0, to: tracks[track].count }),
  }
}

pub fn Choices.is_empty(self) -> Bool {
  claim if result {
    every spot: Spot { not @has(spot) }
  }

  @runs.is_empty()
}

pub fn Choices.run_count(self) -> Size { @runs.size }

pub fn Choices.size(self) -> Int { @runs.sum(run => run.to - run.from) }

pub fn Choices.first(self) -> Spot {
  claim every spot: Spot {
    if @has(spot) { result <= spot }
  }

  (@runs[0].track, @runs[0].from)
}

pub fn Choices.last(self) -> Spot {
  claim every spot: Spot {
    if @has(spot) { spot <= result }
  }

  run = @runs[@runs.size - 1]
  (run.track, run.to - 1)
}

// The floor that the item takes up whichever of these it's given. It's only worked out once the
// item is down to a single run, and then it's what the two ends have in common.
pub fn Choices.certain_footprint(self, tracks: [Track]) -> Footprint? {
  claim if result is some(certain) {
    every spot: Spot {
      if @has(spot) {
        spot.0 < tracks.size and shape_of(certain).is_within(tracks[spot.0].shape_at(spot.1))
      }
    }
  }

  (first, last) = try @ends(tracks)
  first.intersection(last)
}

// Its footprints at both ends of its run, once it's down to a single one.
pub fn Choices.ends(self, tracks: [Track]) -> (Footprint, Footprint)? {
  claim if result is some((first, last)) {
    every spot: Spot {
      if @has(spot) {
        spot.0 < tracks.size
          and tracks[spot.0].shape_at(spot.1).is_between(shape_of(first), shape_of(last))
      }
    }
  }

  [run] = @runs else return none
  (tracks[run.track].footprint_at(run.from), tracks[run.track].footprint_at(run.to - 1))
}

// Keeps the earlier choices, and returns the later ones. Neither part is empty.
pub fn Choices.split_off(edit self) -> Choices {
  require @first() != @last()
  claim every spot: Spot { (old self).has(spot) == (@has(spot) or result.has(spot)) }

  if @runs.size > 1 { return Choices { runs: @runs.split_off(@runs.size / 2) } }
  run = @runs[0]
  middle = (run.from + run.to) / 2
  @runs[0] = Run { ..run, to: middle }
  Choices { runs: [Run { ..run, from: middle }] }
}

// Drops the positions where the item would clash with another item's footprint.
pub fn Choices.avoid(edit self, tracks: [Track], other: Footprint) {
  claim every spot: Spot {
    if (old self).has(spot) { @has(spot) or clashes_at(tracks, spot, shape_of(other)) }
  }

  var kept = List<Run>()
  for i, run in @runs {
    invariant are_in_order(kept)

    var from = run.from
    for blocked in tracks[run.track].clashes_with(other) {
      invariant every part in kept {
        part.track < run.track or (part.track == run.track and part.to <= min(from, run.to))
      }

      invariant every spot: Spot {
        if (any j in 0..i { @runs[j].has(spot) }) or (run.has(spot) and spot.1 < from) {
          (any part in kept { part.has(spot) }) or clashes_at(tracks, spot, shape_of(other))
        }
      }

      if blocked.from >= run.to { break }
      if from < blocked.from { kept.push(Run { ..run, from, to: blocked.from }) }
      from = max(from, blocked.to)
    }

    if from < run.to { kept.push(Run { ..run, from }) }
  }

  @runs = kept
}

pub fn Choices.keep_after(edit self, spot: Spot) {
  claim every later: Spot {
    if (old self).has(later) and later > spot { @has(later) }
  }

  @runs.retain(run => (run.track, run.to - 1) > spot)
  if not @is_empty() and @first() <= spot { @runs[0] = Run { ..@runs[0], from: spot.1 + 1 } }
}

pub fn Choices.keep_before(edit self, spot: Spot) {
  claim every earlier: Spot {
    if (old self).has(earlier) and earlier < spot { @has(earlier) }
  }

  @runs.retain(run => (run.track, run.from) < spot)
  if not @is_empty() and @last() >= spot {
    @runs[@runs.size - 1] = Run { ..@runs[@runs.size - 1], to: spot.1 }
  }
}
