// Where a walker can stand in a room, and where it has to get to.
import ./budget { Budget }
import ./furniture { Footprint }
import ./geometry { Point, Rect }
import ./proofs/shapes { Area, Shape, area_of, shape_of }
import ./proofs/walks {
  covers_square, is_in, keeps_to, keeps_to_one, passes, keeps_within, leads_to, leads_to_goals,
  stays_off, stops_in,
}
import ./regions { Region }
import ./room { Room }
import ./rules { is_walk, joins_doors }
import ./walker { Walker, visits }

// The patches and the goals are blocks of the walker's positions, and the first goal is a door.
// Some patches may be outside the room, but no door leads to those. `solids` counts the walls,
// radiators and items that have been cut out.
pub type Floor {
  pub readonly walker: Walker,
  patches: List<Rect>,
  goals: List<Rect>,
  solids: Size = 0,
}

// The claims below say that a floor allows every walk that it should. They needn't say that it
// allows no other, since the one that's chosen is checked.
pub spec fn Floor.allows(self, walk: [Point]) -> Bool {
  is_walk(walk) and keeps_to(walk, @patches) and every goal in @goals { stops_in(walk, goal) }
}

pub fn Floor.new(room: Room, walker: Walker, edit budget: Budget) -> Floor {
  require not room.doors.is_empty()
  claim if succeeds {
    result.walker == walker and every walk: List<Point> {
      if joins_doors(room, walker.width, walk) { result.allows(walk) }
    }
  }

  bounds = room.outline.bounds()
  within = Rect {
    ..bounds,
    right: bounds.right - walker.width + 1,
    top: bounds.top - walker.width + 1,
  }

  var floor = Floor {
    walker,
    patches: [within],
    goals: room.doors.map(door => walker.goal_at(door)),
  }

  prove every walk: List<Point> {
    if joins_doors(room, walker.width, walk) { keeps_to(walk, floor.patches) }
  } by {
    keeps_within(walker.width, walk, bounds, within)
  }

  solids =
    room.outline.walls.map(wall => wall.backing()) + room.radiators.map(radiator => radiator.body())
  prove every walk: List<Point> {
    if joins_doors(room, walker.width, walk) {
      every solid in solids { stays_off(walker.width, walk, solid) }
    }
  }

  for solid in solids {
    invariant floor.walker == walker and every walk: List<Point> {
      if joins_doors(room, walker.width, walk) { floor.allows(walk) }
    }

    floor.block(solid, edit budget)
  }

  floor
}

// Adds an item that stands somewhere from `first` to `last` along a wall. The walker gets the
// benefit of the doubt: it's only kept off the floor that's covered wherever the item stands, and
// may reach a standing space wherever that could be.
pub fn Floor.add(edit self, first: Footprint, last: Footprint, edit budget: Budget) {
  claim @walker == old @walker
  claim every shape: Shape, walk: List<Point> {
    if succeeds
        and (old self).allows(walk)
        and shape.is_between(shape_of(first), shape_of(last))
        and shape.is_served(@walker.width, walk) {
      @allows(walk)
    }
  }

  @block(first.body.intersection(last.body), edit budget)
  @add_goal(first.spaces[0], last.spaces[0])
  @add_goal(first.spaces[1], last.spaces[1])
  @add_goal(first.spaces[2], last.spaces[2])
}

fn Floor.add_goal(edit self, first: Rect, last: Rect) {
  claim @walker == old @walker
  claim every space: Area, walk: List<Point> {
    if (old self).allows(walk)
        and space.is_between(area_of(first), area_of(last))
        and space.is_reached(@walker.width, walk) {
      @allows(walk)
    }
  }

  if not first.is_empty() {
    @goals.push(@walker.goal_in(first).spanning(@walker.goal_in(last)))
  }
}

fn Floor.block(edit self, solid: Rect, edit budget: Budget) {
  claim @walker == old @walker
  claim every walk: List<Point> {
    if succeeds and (old self).allows(walk) and stays_off(@walker.width, walk, solid) {
      @allows(walk)
    }
  }

  hole = @walker.blocked_by(solid)
  prove every walk: List<Point>, x: Int, y: Int {
    if passes(walk, x, y) and hole.covers(x, y) { not stays_off(@walker.width, walk, solid) }
  } by {
    covers_square(@walker.width, walk, x, y, max(x, solid.left), max(y, solid.bottom))
  }

  cut_out(edit @patches, hole, edit budget)
  @solids += 1
}

fn cut_out(edit patches: List<Rect>, hole: Rect, edit budget: Budget) {
  claim every x: Int, y: Int {
    if succeeds and is_in(old patches, x, y) and not hole.covers(x, y) { is_in(patches, x, y) }
  }

  budget.spend(patches.size)
  pieces = patches.filter(patch => patch.overlaps(hole)).flat_map(patch => patch.around(hole))
  var parts = List<Rect>()
  for i, piece in pieces {
    invariant every x: Int, y: Int {
      if is_in(pieces[..i], x, y) { is_in(parts, x, y) }
    }

    if not piece.is_empty() { join(edit parts, piece, edit budget) }
  }

  patches.retain(patch => not patch.overlaps(hole))
  patches.extend(parts)
}

// Adds a part, as one piece with any that it's stacked on or under. Otherwise each corner of a room
// would slice up all the floor that's level with it.
fn join(edit parts: List<Rect>, part: Rect, edit budget: Budget) {
  claim every x: Int, y: Int {
    if succeeds and (is_in(old parts, x, y) or part.covers(x, y)) { is_in(parts, x, y) }
  }

  budget.spend(parts.size)
  var whole = part
  while parts.find_where(other => other.is_stacked_with(whole)) is some(index) {
    invariant every x: Int, y: Int {
      if is_in(old parts, x, y) or part.covers(x, y) { is_in(parts, x, y) or whole.covers(x, y) }
    }

    whole = whole.spanning(parts.swap_remove(index))
  }

  parts.push(whole)
}

// Returns none if no one walker can reach every goal. A doorway may open on several regions.
pub fn Floor.find_region(self, edit budget: Budget) -> Region? {
  claim fails == (Budget.spend failed _)
  claim if succeeds and result is none {
    every walk: List<Point> { not @allows(walk) }
  }

  var rest = @patches
  loop {
    invariant every walk: List<Point> {
      if @allows(walk) { keeps_to(walk, rest) }
    }

    // So if what's left doesn't lead to the first door, there's no walk.
    prove every walk: List<Point> {
      if @allows(walk) {
        every goal in @goals { leads_to(rest, goal) }
      }
    }

    budget.spend(rest.size + @goals.size)
    door = @goals[0]
    first = try rest.find_where(patch => patch.overlaps(door))
    region = Region.take_from(edit rest, first, edit budget)
    budget.spend(@goals.size * region.patches.size)
    if @goals.all(goal => region.reaches(goal)) { return region }
    prove every walk: List<Point> {
      if @allows(walk) { keeps_to(walk, rest) }
    } by {
      keeps_to_one(walk, region.patches, rest)
      if keeps_to(walk, region.patches) { leads_to_goals(walk, region.patches, @goals) }
    }
  }
}

// The walker goes from the first door to each goal that it hasn't been to, and back again. This
// also takes the steps that it needs to check the walk, which compares each stop with every solid
// and every goal.
fn Floor.find_walk(self, edit budget: Budget) -> List<Point>? {
  claim fails == (Budget.spend failed _)

  region = try @find_region(edit budget)
  start = region.patches[0].intersection(@goals[0]).centre()
  var walk: List<Point> = [start]
  for goal in @goals {
    if visits(walk, goal) { continue }
    way = region.way(start, goal)
    budget.spend(2 * way.size * (@solids + @goals.size))
    walk.extend(way[1..] + way.reversed()[1..])
  }

  walk
}

// A walk on this floor, once it has this furniture on it too.
pub fn Floor.find_walk_round(self, footprints: [Footprint], edit budget: Budget) -> List<Point>? {
  claim fails == (Budget.spend failed _)
  claim every walk: List<Point> {
    if succeeds and @allows_round(footprints, walk) { result is not none }
  }

  var floor = copy self
  for footprint in footprints {
    invariant floor.walker == @walker and every walk: List<Point> {
      if @allows_round(footprints, walk) { floor.allows(walk) }
    }

    floor.add(footprint, footprint, edit budget)
  }

  floor.find_walk(edit budget)
}

pub spec fn Floor.allows_round(self, footprints: [Footprint], walk: [Point]) -> Bool {
  @allows(walk)
    and every footprint in footprints { shape_of(footprint).is_served(@walker.width, walk) }
}
