// The square that has to get round a room. Its position is its lower left corner, so a Rect can
// stand for a block of positions. Everything is in whole millimetres, so it never gains by stopping
// between them.
import ./furniture { Footprint, Item }
import ./geometry { Frame, Length, Point, Rect }
import ./room { Door, Room }
import ./rules { is_at_door, is_route, is_walk, joins_doors, serves, sweeps, treads_on }

pub data Walker { width: Length }

// The positions where it would overlap something solid.
pub fn Walker.blocked_by(self, solid: Rect) -> Rect {
  if solid.is_empty() { return solid }
  Rect { ..solid, left: solid.left - @width + 1, bottom: solid.bottom - @width + 1 }
}

// The positions where it overlaps a standing space as fully as their sizes allow.
pub fn Walker.goal_in(self, space: Rect) -> Rect {
  (x, y) = (space.right - @width, space.top - @width)
  Rect {
    left: min(space.left, x),
    bottom: min(space.bottom, y),
    right: max(space.left, x) + 1,
    top: max(space.bottom, y) + 1,
  }
}

// It's against the wall just if it fills a space there that's as deep as itself.
pub fn Walker.goal_at(self, door: Door) -> Rect {
  claim every stop: Point { result.has(stop) == is_at_door(door, @width, stop) }

  @goal_in(door.span.strip(@width))
}

// Its goal in each of an item's standing spaces.
pub fn Walker.goals_by(self, footprint: Footprint) -> List<Rect> {
  footprint.spaces.filter(space => not space.is_empty()).map(space => @goal_in(space))
}

// Whether this walk is a route through the room, with the items in these places.
pub fn Walker.can_follow(self, walk: [Point], room: Room, items: [Item], frames: [Frame]) -> Bool {
  require frames.size == items.size
  claim result == is_route(room, items, frames, @width, walk)

  @joins_doors(walk, room) and every i, item in items { @serves(walk, item, frames[i]) }
}

fn Walker.joins_doors(self, walk: [Point], room: Room) -> Bool {
  claim result == joins_doors(room, @width, walk)

  can_slide_along(walk)
    and (every i in 0..walk.size { room.outline.contains(@swept(walk, i)) })
    and room.radiators.all(radiator => @keeps_off(walk, radiator.body()))
    and room.doors.all(door => visits(walk, @goal_at(door)))
}

fn Walker.serves(self, walk: [Point], item: Item, frame: Frame) -> Bool {
  claim result == serves(item, frame, @width, walk)

  footprint = item.footprint(frame)
  @keeps_off(walk, footprint.body)
    and footprint.spaces.all(space => space.is_empty() or visits(walk, @goal_in(space)))
}

fn Walker.keeps_off(self, walk: [Point], solid: Rect) -> Bool {
  claim result
    == every x: Int, y: Int { not (solid.covers(x, y) and treads_on(@width, walk, x, y)) }

  every i in 0..walk.size { not @swept(walk, i).overlaps(solid) }
}

// The floor that it covers on its way to one of the walk's stops.
fn Walker.swept(self, walk: [Point], index: Size) -> Rect {
  require index < walk.size
  claim every x: Int, y: Int {
    result.covers(x, y) == sweeps(@width, walk[max(index - 1, 0)], walk[index], x, y)
  }

  line = Rect.between(walk[max(index - 1, 0)], walk[index])
  Rect { ..line, right: line.right + @width, top: line.top + @width }
}

fn can_slide_along(walk: [Point]) -> Bool {
  claim result == is_walk(walk)

  not walk.is_empty()
    and every i in 1..walk.size { walk[i - 1].x == walk[i].x or walk[i - 1].y == walk[i].y }
}

pub fn visits(walk: [Point], goal: Rect) -> Bool { walk.any(stop => goal.has(stop)) }
