import ./furniture { Item, Space }
import ./geometry { Direction, Frame }
import ./samples { at }

// Small numbers, so that things often touch and overlap.
type Few = Int where 0 <= it <= 4
data Sample { x: Few, y: Few, facing: Direction, width: Few, depth: Few, spaces: (Few, Few, Few) }

fn Sample.frame(self) -> Frame { at(@x, @y, @facing) }

fn Sample.footprint(self) -> Footprint {
  space = Space { front: @spaces.0, one_side: @spaces.1, other_side: @spaces.2 }
  Item { name: "item", width: @width + 1, depth: @depth + 1, height: 1, space }.footprint(@frame())
}

fn Sample.track(self, direction: Direction, grid: Few) -> Track {
  Track { first: @frame(), footprint: @footprint(), direction, grid: grid + 1, count: 8 }
}

fn Choices.spots(self) -> List<Spot> {
  @runs.flat_map(run => List.filled_by(run.to - run.from, i => (run.track, run.from + i)))
}

test "avoiding other items drops just the positions that clash with them" (
  item: Sample,
  grid: Few,
  first: Sample,
  second: Sample,
) {
  tracks = Direction.all.map(direction => item.track(direction, grid))
  var choices = Choices.all(tracks)
  for other in [first.footprint(), second.footprint()] {
    expected = choices.spots()
      .filter(((track, position)) => not tracks[track].footprint_at(position).clashes_with(other))
    choices.avoid(tracks, other)
    expect choices.spots() == expected
  }
}

test "splitting loses no position, and what's certain holds at each one" (
  item: Sample,
  grid: Few,
  other: Sample,
  keeps_later: [Bool; 5],
) {
  tracks = Direction.all.map(direction => item.track(direction, grid))
  var choices = Choices.all(tracks)
  for keep_later in keeps_later {
    before = choices.spots()
    later = choices.split_off()
    expect choices.spots() + later.spots() == before
    if keep_later { choices = later }
    if choices.certain_footprint(tracks) is some(certain)
        and certain.clashes_with(other.footprint()) {
      expect choices.spots().all(
        ((track, position)) => tracks[track].footprint_at(position).clashes_with(other.footprint())
      )
    }
  }

  expect choices.certain_footprint(tracks)
    == tracks[choices.first().0].footprint_at(choices.first().1)
}

test "choices can be cut at any spot" {
  all = Choices {
    runs: [
      Run { track: 0, from: 1, to: 3 },
      Run { track: 0, from: 4, to: 5 },
      Run { track: 2, from: 0, to: 3 },
    ],
  }

  spot: Spot = (each(0..4), each(0..6))
  var after = copy all, before = copy all
  after.keep_after(spot)
  before.keep_before(spot)
  expect after.spots() == all.spots().filter(kept => kept > spot)
  expect before.spots() == all.spots().filter(kept => kept < spot)
}
