// Looks for an arrangement of one set. It tries each item at the first of its choices. While some
// of them clash, or they leave no route, it halves the choices of one, and rules out whatever that
// leaves no room for.
part proofs/search

import ./arrangement { Arrangement }
import ./budget { Budget, OutOfSteps }
import ./choices { Choices, Spot, clashes_at, is_on_tracks }
import ./floor { Floor }
import ./furniture { Footprint, FurnitureSet, Item }
import ./geometry { Frame, Length, Point }
import ./proofs/shapes { shape_for, shape_is_served, shape_of, shapes_are_apart }
import ./room { Room }
import ./rules { fits_on_grid, is_on_grid, keeps_route, may_stand, serves }
import ./tracks { Track, is_repeat }
import ./walker { Walker }

pub type Outcome = fits(Arrangement) | does_not_fit | undecided

pub data Limits { grid: Length, steps: Size }

pub fn arrange(room: Room, set: FurnitureSet, limits: Limits) -> Outcome {
  claim if result is :fits(arrangement) { arrangement.room == room and arrangement.set == set }
  claim before Budget.new(steps) { steps == limits.steps }
  claim (result is :undecided) == (Budget.spend failed _)
  claim if result is :does_not_fit {
    every frames: List<Frame>, walk: List<Point> {
      not (fits_on_grid(room, set.items, frames, limits.grid)
        and keeps_route(room, set, frames, walk))
    }
  }

  var budget = Budget(limits.steps)
  found = propose(room, set, limits.grid, edit budget) catch OutOfSteps {} { return :undecided }

  Proposal { frames, walk } = found else return :does_not_fit
  :fits(
    Arrangement.of(room, set, frames, walk) else panic("the search proposed an unsound arrangement")
  )
}

data Proposal { frames: List<Frame>, walk: List<Point> }

// What stays the same for one item throughout a search. Items that differ only in name are twins.
// Swapping them changes nothing, so the later twin only tries the spots after the earlier one's.
data Piece { tracks: List<Track>, demand: Int, first_twin: Size }

// A part of the search. `narrowed` lists the items whose choices haven't been held against the
// rest.
data Branch { choices: List<Choices>, narrowed: List<Size> }

// Whether the set needs a route. If it does, this has the floor with no furniture on it.
type RouteNeed = no_route | route_over(Floor)

fn propose(room: Room, set: FurnitureSet, grid: Length, edit budget: Budget) -> Proposal? {
  claim fails == (Budget.spend failed _)
  claim if succeeds and result is none {
    every frames: List<Frame>, walk: List<Point> {
      not (fits_on_grid(room, set.items, frames, grid) and keeps_route(room, set, frames, walk))
    }
  }

  items = set.items
  var pieces = List<Piece>()
  for i, item in items {
    invariant pieces.size == i and stand_for(pieces, room, items, grid)
    invariant every piece in pieces {
      piece.first_twin < i and piece.tracks == tracks.find(room, items[piece.first_twin], grid)
    }

    // Twins have to have the same tracks, since their spots are compared.
    first_twin = items[..i].find_where(other => other.is_twin_of(item)) else i
    tracks.pay_to_find(room, item, grid, edit budget)
    found = tracks.find(room, items[first_twin], grid)
    prove every frame: Frame {
      if is_on_grid(room, item, frame, grid) and may_stand(room, item, frame) {
        any spot: Spot { is_spot_for(found, spot, item, frame) }
      }
    } by {
      has_spot(found, room, items[first_twin], grid, frame)
    }

    if found.is_empty() { return none }
    budget.spend(i)
    pieces.push(Piece { tracks: found, demand: item.demand(), first_twin })
  }

  route: RouteNeed = match set.route {
    none => :no_route
    some(width) => :route_over(Floor(room, Walker { width }, edit budget))
  }

  prove every frames: List<Frame>, walk: List<Point> {
    if fits_on_grid(room, items, frames, grid) and keeps_route(room, set, frames, walk) {
      any spots: List<Spot> {
        is_sought(pieces, spots) and leaves_way(pieces, spots, route, walk)
      }
    }
  } by {
    would_be_sought(pieces, room, items, grid, frames, [], route, walk)
  }

  explore(pieces, route, edit budget)
}

// Goes depth first, and tries the earlier half of each split before the later one.
fn explore(pieces: [Piece], route: RouteNeed, edit budget: Budget) -> Proposal? {
  claim fails == (Budget.spend failed _)
  claim if succeeds and result is none {
    every spots: List<Spot>, walk: List<Point> {
      not (is_sought(pieces, spots) and leaves_way(pieces, spots, route, walk))
    }
  }

  var pending: List<Branch> = [
    Branch {
      choices: pieces.map(piece => Choices.all(piece.tracks)),
      narrowed: List.filled_by(pieces.size, i => i),
    },
  ]
  while take pending.pop() is some(popped) {
    invariant every spots: List<Spot>, walk: List<Point> {
      if is_sought(pieces, spots) and leaves_way(pieces, spots, route, walk) {
        any branch in pending { allows(branch.choices, spots) }
      }
    }

    var branch = popped
    match branch.examine(pieces, route, edit budget) {
      :dead_end => {}
      :solved(proposal) => return proposal
      :split(item) => {
        pending.push(branch.split_off(item))
        pending.push(branch)
      }
    }
  }

  none
}

type Finding =
  | dead_end          // The branch has no arrangement.
  | solved(Proposal)  // Its first choices are one.
  | split(Size)       // It's too soon to say, so this item's choices should be halved.

fn Branch.examine(edit self, pieces: [Piece], route: RouteNeed, edit budget: Budget) -> Finding {
  claim fails == (Budget.spend failed _)
  claim every spots: List<Spot>, walk: List<Point> {
    if succeeds
        and is_sought(pieces, spots)
        and leaves_way(pieces, spots, route, walk)
        and allows(old @choices, spots) {
      result is not :dead_end and allows(@choices, spots)
    }
  }

  if not @settle(pieces, edit budget) or @is_shut_in(pieces, route, edit budget) {
    return :dead_end
  }

  if @clashing_item(pieces, edit budget) is some(item) { return :split(item) }
  if @first_walk(pieces, route, edit budget) is some(walk) {
    return :solved(Proposal { frames: @first_frames(pieces), walk })
  }

  // Nothing clashes, but there's no way round, so any item that can still move may be to blame.
  movable = @most_in_doubt(pieces, i => @choices[i].size() > 1)
    else panic("with one choice each, the items either have a route or are shut in")
  :split(movable)
}

// Keeps the earlier half of an item's choices, and returns a branch that has the later half.
fn Branch.split_off(edit self, item: Size) -> Branch {
  claim every spots: List<Spot> {
    if allows(old @choices, spots) { allows(@choices, spots) or allows(result.choices, spots) }
  }

  var later = Branch { choices: @choices, narrowed: [item] }
  later.choices[item] = @choices[item].split_off()
  @narrowed.push(item)
  later
}

// Drops the choices that the narrowed items rule out, and those that this rules out in turn.
// Returns false if an item is left with none.
fn Branch.settle(edit self, pieces: [Piece], edit budget: Budget) -> Bool {
  claim fails == (Budget.spend failed _)
  claim every spots: List<Spot> {
    if succeeds and is_sought(pieces, spots) and allows(old @choices, spots) {
      result and allows(@choices, spots)
    }
  }

  while @narrowed.pop() is some(i) {
    invariant every spots: List<Spot> {
      if is_sought(pieces, spots) and allows(old @choices, spots) { allows(@choices, spots) }
    }

    certain = @choices[i].certain_footprint(pieces[i].tracks)
    first = @choices[i].first()
    last = @choices[i].last()
    for j, edit choices in @choices {
      invariant every spots: List<Spot> {
        if is_sought(pieces, spots) and allows(old @choices, spots) { allows(@choices, spots) }
      }

      if j == i { continue }
      budget.spend(choices.run_count())
      size_before = choices.size()
      if certain is some(footprint) { choices.avoid(pieces[j].tracks, footprint) }
      if pieces[j].first_twin == pieces[i].first_twin {
        if j > i { choices.keep_after(first) } else { choices.keep_before(last) }
      }

      if choices.is_empty() { return false }
      if choices.size() < size_before { @narrowed.push_unique(j) }
    }
  }

  true
}

// Whether what's already certain leaves no route, whichever of their choices the items are given.
fn Branch.is_shut_in(self, pieces: [Piece], route: RouteNeed, edit budget: Budget) -> Bool {
  claim fails == (Budget.spend failed _)
  claim every spots: List<Spot>, walk: List<Point> {
    if succeeds and allows(@choices, spots) and leaves_way(pieces, spots, route, walk) {
      not result
    }
  }

  :route_over(bare) = route else return false
  var floor = copy bare
  for i, choices in @choices {
    invariant floor.walker == bare.walker and every spots: List<Spot>, walk: List<Point> {
      if allows(@choices, spots) and leaves_way(pieces, spots, route, walk) { floor.allows(walk) }
    }

    if choices.ends(pieces[i].tracks) is some((first, last)) { floor.add(first, last, edit budget) }
  }

  floor.find_region(edit budget) is none
}

// Of the items that clash at their first choices, picks the one with the most floor still in doubt.
// Returns none if nothing clashes. Once a branch has settled, an item with a single choice clashes
// with nothing, so the one that's picked can be split.
fn Branch.clashing_item(self, pieces: [Piece], edit budget: Budget) -> Size? {
  claim fails == (Budget.spend failed _)

  footprints = @first_footprints(pieces)
  var clashes = List.filled(pieces.size, false)
  for i, footprint in footprints {
    budget.spend(i)
    for j in 0..i {
      if footprint.clashes_with(footprints[j]) {
        clashes[i] = true
        clashes[j] = true
      }
    }
  }

  @most_in_doubt(pieces, i => clashes[i])
}

fn Branch.most_in_doubt(self, pieces: [Piece], is_suspect: fn(Size) -> Bool) -> Size? {
  List.filled_by(pieces.size, i => i).filter(i => is_suspect(i)).max_by(i => {
    certain = @choices[i].certain_footprint(pieces[i].tracks)
    pieces[i].demand - (certain?.area() else 0)
  })
}

// A walk round the items at their first choices. A set with no route only needs the empty one.
fn Branch.first_walk(self, pieces: [Piece], route: RouteNeed, edit budget: Budget) -> List<Point>? {
  claim fails == (Budget.spend failed _)

  match route {
    :no_route => List<Point>()
    :route_over(bare) => bare.find_walk_round(@first_footprints(pieces), edit budget)
  }
}

fn Branch.first_footprints(self, pieces: [Piece]) -> List<Footprint> {
  List.filled_by(pieces.size, i => {
    (track, position) = @choices[i].first()
    pieces[i].tracks[track].footprint_at(position)
  })
}

fn Branch.first_frames(self, pieces: [Piece]) -> List<Frame> {
  List.filled_by(pieces.size, i => {
    (track, position) = @choices[i].first()
    pieces[i].tracks[track].frame_at(position)
  })
}
