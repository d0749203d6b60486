// Looks for an arrangement of one set. It tries each item at the first of its choices. While some
// of them clash, it halves the choices of one, and rules out whatever that leaves no room for.
part proofs/search

import ./arrangement { Arrangement }
import ./budget { Budget, OutOfSteps }
import ./choices { Choices, Spot, clashes_at, is_on_tracks }
import ./furniture { FurnitureSet, Item }
import ./geometry { Frame, Length }
import ./room { Room }
import ./rules { fits_on_grid, is_on_grid, may_stand }
import ./shapes { is_in_range, shape_for, shape_of, shapes_are_apart }
import ./tracks { Track, is_repeat }

pub type Outcome = fits(Arrangement) | does_not_fit | undecided

pub data Limits { grid: Length, steps: Size }

pub fn arrange(room: Room, set: FurnitureSet, limits: Limits) -> Outcome {
  claim if result is :fits(arrangement) { arrangement.room == room and arrangement.set == set }
  claim before Budget.new(steps) { steps == limits.steps }
  claim (result is :undecided) == (Budget.spend failed _)
  claim if result is :does_not_fit {
    every frames: List<Frame> { not fits_on_grid(room, set.items, frames, limits.grid) }
  }

  var budget = Budget(limits.steps)
  found = find_frames(room, set.items, limits.grid, edit budget) catch OutOfSteps {} {
    return :undecided
  }

  frames = found else return :does_not_fit
  :fits(Arrangement.of(room, set, frames) else panic("the search proposed an unsound arrangement"))
}

// What stays the same for one item throughout a search. Items that differ only in name are twins.
// Swapping them changes nothing, so the later twin only tries the spots after the earlier one's.
data Piece { tracks: List<Track>, demand: Int, first_twin: Size }

// A part of the search. `narrowed` lists the items whose choices haven't been held against the
// rest.
data Branch { choices: List<Choices>, narrowed: List<Size> }

fn find_frames(room: Room, items: [Item], grid: Length, edit budget: Budget) -> List<Frame>? {
  claim fails == (Budget.spend failed _)
  claim if succeeds and result is none {
    every frames: List<Frame> { not fits_on_grid(room, items, frames, grid) }
  }

  var pieces = List<Piece>()
  for i, item in items {
    invariant pieces.size == i and stand_for(pieces, room, items, grid)
    invariant every piece in pieces {
      piece.first_twin < i and piece.tracks == tracks.find(room, items[piece.first_twin], grid)
    }

    // Twins have to have the same tracks, since their spots are compared.
    first_twin = items[..i].find_where(other => other.is_twin_of(item)) else i
    tracks.pay_to_find(room, item, grid, edit budget)
    found = tracks.find(room, items[first_twin], grid)
    prove every frame: Frame {
      if is_on_grid(room, item, frame, grid) and may_stand(room, item, frame) {
        any spot: Spot { is_spot_for(found, spot, item, frame) }
      }
    } by {
      has_spot(found, room, items[first_twin], grid, frame)
    }

    if found.is_empty() { return none }
    budget.spend(i)
    pieces.push(Piece { tracks: found, demand: item.demand(), first_twin })
  }

  prove every frames: List<Frame> {
    if fits_on_grid(room, items, frames, grid) {
      any spots: List<Spot> { is_sought(pieces, spots) }
    }
  } by {
    would_be_sought(pieces, room, items, grid, frames, [])
  }

  explore(pieces, edit budget)
}

// Each piece has a spot on its tracks, and none clashes with another.
spec fn is_solution(pieces: [Piece], spots: [Spot]) -> Bool {
  spots.size == pieces.size and every i, piece in pieces {
    is_on_tracks(piece.tracks, spots[i]) and every j, other in pieces {
      i == j
        or not clashes_at(other.tracks, spots[j], piece.tracks[spots[i].0].shape_at(spots[i].1))
    }
  }
}

// It's a solution in which each twin comes after the one before.
spec fn is_sought(pieces: [Piece], spots: [Spot]) -> Bool {
  is_solution(pieces, spots) and every j in 0..pieces.size {
    every i in 0..j {
      pieces[i].first_twin != pieces[j].first_twin or spots[i] < spots[j]
    }
  }
}

spec fn allows(choices: [Choices], spots: [Spot]) -> Bool {
  spots.size == choices.size and every i, open in choices { open.has(spots[i]) }
}

fn explore(pieces: [Piece], edit budget: Budget) -> List<Frame>? {
  claim fails == (Budget.spend failed _)
  claim if succeeds and result is none {
    every spots: List<Spot> { not is_sought(pieces, spots) }
  }

  var pending: List<Branch> = [
    Branch {
      choices: pieces.map(piece => Choices.all(piece.tracks)),
      narrowed: List.filled_by(pieces.size, i => i),
    },
  ]
  while take pending.pop() is some(popped) {
    invariant every spots: List<Spot> {
      if is_sought(pieces, spots) {
        any branch in pending { allows(branch.choices, spots) }
      }
    }

    var branch = popped
    if not branch.settle(pieces, edit budget) { continue }
    chosen = branch.item_to_split(pieces, edit budget) else return branch.first_frames(pieces)

    var later = Branch { choices: branch.choices, narrowed: [chosen] }
    later.choices[chosen] = branch.choices[chosen].split_off()
    branch.narrowed.push(chosen)
    pending.push(later)
    pending.push(branch)
  }

  none
}

// Drops the choices that the narrowed items rule out, and those that this rules out in turn.
// Returns false if an item is left with none.
fn Branch.settle(edit self, pieces: [Piece], edit budget: Budget) -> Bool {
  claim every spots: List<Spot> {
    if succeeds and is_sought(pieces, spots) and allows(old @choices, spots) {
      result and allows(@choices, spots)
    }
  }

  while @narrowed.pop() is some(i) {
    invariant every spots: List<Spot> {
      if is_sought(pieces, spots) and allows(old @choices, spots) { allows(@choices, spots) }
    }

    certain = @choices[i].certain_footprint(pieces[i].tracks)
    first = @choices[i].first()
    last = @choices[i].last()
    for j, edit choices in @choices {
      invariant every spots: List<Spot> {
        if is_sought(pieces, spots) and allows(old @choices, spots) { allows(@choices, spots) }
      }

      if j == i { continue }
      budget.spend(choices.run_count())
      size_before = choices.size()
      if certain is some(footprint) { choices.avoid(pieces[j].tracks, footprint) }
      if pieces[j].first_twin == pieces[i].first_twin {
        if j > i { choices.keep_after(first) } else { choices.keep_before(last) }
      }

      if choices.is_empty() { return false }
      if choices.size() < size_before { @narrowed.push_unique(j) }
    }
  }

  true
}

// Of the items that clash at their first choices, picks the one with the most floor still in doubt.
// Returns none if nothing clashes. Once a branch has settled, an item with a single choice clashes
// with nothing, so the one that's picked can be split.
fn Branch.item_to_split(self, pieces: [Piece], edit budget: Budget) -> Size? {
  footprints = List.filled_by(pieces.size, i => {
    (track, position) = @choices[i].first()
    pieces[i].tracks[track].footprint_at(position)
  })

  var clashes = List.filled(pieces.size, false)
  for i, footprint in footprints {
    budget.spend(i)
    for j in 0..i {
      if footprint.clashes_with(footprints[j]) {
        clashes[i] = true
        clashes[j] = true
      }
    }
  }

  List.filled_by(pieces.size, i => i).filter(i => clashes[i]).max_by(i => {
    certain = @choices[i].certain_footprint(pieces[i].tracks)
    pieces[i].demand - (certain?.area() else 0)
  })
}

fn Branch.first_frames(self, pieces: [Piece]) -> List<Frame> {
  List.filled_by(pieces.size, i => {
    (track, position) = @choices[i].first()
    pieces[i].tracks[track].frame_at(position)
  })
}
