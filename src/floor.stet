// Where a walker can stand in a room, and where it has to get to.
import ./budget { Budget }
import ./furniture { Footprint }
import ./geometry { Point, Rect }
import ./regions { Region }
import ./room { Room }
import ./walker { Walker, visits }

// The patches and the goals are blocks of the walker's positions, and the first goal is a door.
// Some patches may be outside the room, but no door leads to those. `solids` counts the walls,
// radiators and items that have been cut out.
pub type Floor { walker: Walker, patches: List<Rect>, goals: List<Rect>, solids: Size = 0 }

pub fn Floor.new(room: Room, walker: Walker, edit budget: Budget) -> Floor {
  require not room.doors.is_empty()

  bounds = room.outline.bounds()
  within = Rect {
    ..bounds,
    right: bounds.right - walker.width + 1,
    top: bounds.top - walker.width + 1,
  }

  var floor = Floor {
    walker,
    patches: [within],
    goals: room.doors.map(door => walker.goal_at(door)),
  }

  for wall in room.outline.walls { floor.block(wall.backing(), edit budget) }
  for radiator in room.radiators { floor.block(radiator.body(), edit budget) }
  floor
}

// Adds an item that stands somewhere from `first` to `last` along a wall. The walker gets the
// benefit of the doubt: it's only kept off the floor that's covered wherever the item stands, and
// may reach a standing space wherever that could be.
pub fn Floor.add(edit self, first: Footprint, last: Footprint, edit budget: Budget) {
  @block(first.body.intersection(last.body), edit budget)
  for i, space in first.spaces {
    if space.is_empty() { continue }
    @goals.push(@walker.goal_in(space).spanning(@walker.goal_in(last.spaces[i])))
  }
}

fn Floor.block(edit self, solid: Rect, edit budget: Budget) {
  budget.spend(@patches.size)
  hole = @walker.blocked_by(solid)
  var parts = List<Rect>()
  for patch in @patches {
    if not patch.overlaps(hole) { continue }
    for part in patch.around(hole) {
      if not part.is_empty() { join(edit parts, part, edit budget) }
    }
  }

  @patches.retain(patch => not patch.overlaps(hole))
  @patches.extend(parts)
  @solids += 1
}

// Adds a part, as one piece with any that it's stacked on or under. Otherwise each corner of a room
// would slice up all the floor that's level with it.
fn join(edit parts: List<Rect>, part: Rect, edit budget: Budget) {
  budget.spend(parts.size)
  var whole = part
  while parts.find_where(other => other.is_stacked_with(whole)) is some(index) {
    whole = whole.spanning(parts.swap_remove(index))
  }

  parts.push(whole)
}

// Returns none if no one walker can reach every goal. A doorway may open on several regions.
pub fn Floor.find_region(self, edit budget: Budget) -> Region? {
  var rest = @patches
  loop {
    budget.spend(rest.size + @goals.size)
    first = try rest.find_where(patch => patch.overlaps(@goals[0]))
    region = Region.take_from(edit rest, first, edit budget)
    budget.spend(@goals.size * region.patches.size)
    if @goals.all(goal => region.reaches(goal)) { return region }
  }
}

// The walker goes from the first door to each goal that it hasn't been to, and back again. This
// also takes the steps that it needs to check the walk, which compares each stop with every solid
// and every goal.
pub fn Floor.find_walk(self, edit budget: Budget) -> List<Point>? {
  region = try @find_region(edit budget)
  start = region.patches[0].intersection(@goals[0]).centre()
  var walk: List<Point> = [start]
  for goal in @goals {
    if visits(walk, goal) { continue }
    way = region.way(start, goal)
    budget.spend(2 * way.size * (@solids + @goals.size))
    walk.extend(way[1..] + way.reversed()[1..])
  }

  walk
}
