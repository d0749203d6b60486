// What a sound arrangement is, stated for each square millimetre of floor. Only claims use these
// terms, and they share none of the rectangle arithmetic that they judge.
import ./furniture { FurnitureSet, Item, Space }
import ./geometry { Direction, Frame, Length, Point }
import ./outline { Outline, Wall }
import ./room { Door, Radiator, Room, Span }

pub spec fn stands_on(item: Item, frame: Frame, x: Int, y: Int) -> Bool {
  0 <= frame.across_to(x, y) < item.width and 0 <= frame.forward_to(x, y) < item.depth
}

pub spec fn needs_free(item: Item, frame: Frame, x: Int, y: Int) -> Bool {
  across = frame.across_to(x, y)
  forward = frame.forward_to(x, y)
  is_in_front = 0 <= across < item.width and item.depth <= forward < item.depth + item.space.front
  is_beside = item.space.setback <= forward < item.depth
    and (-item.space.one_side <= across < 0 or 0 <= across - item.width < item.space.other_side)

  is_in_front or is_beside
}

pub spec fn takes_up(item: Item, frame: Frame, x: Int, y: Int) -> Bool {
  stands_on(item, frame, x, y) or needs_free(item, frame, x, y)
}

pub spec fn is_in_front_of(span: Span, depth: Int, x: Int, y: Int) -> Bool {
  0 <= span.frame.across_to(x, y) < span.width and 0 <= span.frame.forward_to(x, y) < depth
}

// The straight line to this square, at right angles to the frame's back, leaves the room on the
// way.
pub spec fn is_sheltered(outline: Outline, frame: Frame, x: Int, y: Int) -> Bool {
  any way_x: Int, way_y: Int {
    frame.across_to(way_x, way_y) == frame.across_to(x, y)
      and 0 <= frame.forward_to(way_x, way_y) <= frame.forward_to(x, y)
      and not outline.covers(way_x, way_y)
  }
}

// A square counts as swept if the door passes over any part of it.
pub spec fn door_needs(door: Door, x: Int, y: Int) -> Bool {
  claim if result and door.opens is :inward { is_in_front_of(door.span, door.span.width, x, y) }

  across = door.span.frame.across_to(x, y)
  forward = door.span.frame.forward_to(x, y)
  radius = door.span.width
  match door.opens {
    :inward =>
      across >= 0 and forward >= 0 and across * across + forward * forward < radius * radius
    :outward | :sliding => is_in_front_of(door.span, 600, x, y)
  }
}

// All of its body is inside the room, and it has none of its wall in common with a door.
pub spec fn can_exist(radiator: Radiator, outline: Outline, doors: [Door]) -> Bool {
  (every x: Int, y: Int {
    if is_in_front_of(radiator.span, radiator.depth, x, y) { outline.covers(x, y) }
  }) and every door in doors { not share_wall(radiator.span, door.span) }
}

// Two walls that meet at a corner have the same square in front of them, but face different ways.
spec fn share_wall(a: Span, b: Span) -> Bool {
  a.frame.facing == b.frame.facing
    and any x: Int, y: Int { is_in_front_of(a, 1, x, y) and is_in_front_of(b, 1, x, y) }
}

// This square is floor that's straight behind the span, with at most 300 mm between them.
pub spec fn is_close_behind(outline: Outline, span: Span, x: Int, y: Int) -> Bool {
  0 <= span.frame.across_to(x, y) < span.width
    and -300 <= span.frame.forward_to(x, y) + 1 <= 0
    and outline.covers(x, y)
}

pub spec fn is_in_partition(outline: Outline, span: Span) -> Bool {
  any x: Int, y: Int { is_close_behind(outline, span, x, y) }
}

// They're the two faces of one partition, and their ends are opposite, in either order.
pub spec fn are_opposite(outline: Outline, span: Span, other: Span) -> Bool {
  frame = span.frame
  thickness = offset(other.frame.origin, frame.origin, frame.facing)
  other.frame.facing == frame.facing.opposite()
    and other.width == span.width
    and offset(frame.origin, other.frame.origin, frame.across())
      == (if other.frame.across() == frame.across() { 0 } else { span.width })
    and 0 < thickness <= 300
    and every x: Int, y: Int {
      if 0 <= frame.across_to(x, y) < span.width and -thickness <= frame.forward_to(x, y) < 0 {
        not outline.covers(x, y)
      }
    }
}

// Their hinges are at the same end. It swings toward just one face, or slides on both.
pub spec fn are_one_door(outline: Outline, door: Door, other: Door) -> Bool {
  are_opposite(outline, door.span, other.span)
    and door.span.frame.across() == other.span.frame.across()
    and (door.opens, other.opens) is (:inward, :outward)
      | (:outward, :inward)
      | (:sliding, :sliding)
}

// Each door and window that's in a partition is listed on its other face too.
pub spec fn lists_both_faces(room: Room) -> Bool {
  (every door in room.doors {
    if is_in_partition(room.outline, door.span) {
      any other in room.doors { are_one_door(room.outline, door, other) }
    }
  })
    and every window in room.windows {
      if is_in_partition(room.outline, window.span) {
        any other in room.windows { are_opposite(room.outline, window.span, other.span) }
      }
    }
}

// This square is the first floor that you'd come to by going straight through a partition here.
pub spec fn is_just_through(outline: Outline, span: Span, x: Int, y: Int) -> Bool {
  is_close_behind(outline, span, x, y) and every way_x: Int, way_y: Int {
    if span.frame.across_to(way_x, way_y) == span.frame.across_to(x, y)
        and span.frame.forward_to(x, y) < span.frame.forward_to(way_x, way_y) < 0 {
      not outline.covers(way_x, way_y)
    }
  }
}

// The item and its standing space are inside the room, and clear of the radiators.
pub spec fn has_floor(room: Room, item: Item, frame: Frame) -> Bool {
  every x: Int, y: Int {
    if takes_up(item, frame, x, y) {
      room.outline.covers(x, y) and every radiator in room.radiators {
        not is_in_front_of(radiator.span, radiator.depth, x, y)
      }
    }
  }
}

pub spec fn lets_doors_open(room: Room, item: Item, frame: Frame) -> Bool {
  every door in room.doors {
    every x: Int, y: Int {
      if stands_on(item, frame, x, y) and door_needs(door, x, y) {
        is_sheltered(room.outline, door.span.frame, x, y)
      }
    }
  }
}

pub spec fn lets_light_in(room: Room, item: Item, frame: Frame) -> Bool {
  every window in room.windows {
    every x: Int, y: Int {
      if stands_on(item, frame, x, y) and is_in_front_of(window.span, window.clearance, x, y) {
        item.height <= window.sill or is_sheltered(room.outline, window.span.frame, x, y)
      }
    }
  }
}

// The item could stand here if the room had no other furniture.
pub spec fn may_stand(room: Room, item: Item, frame: Frame) -> Bool {
  has_floor(room, item, frame)
    and lets_doors_open(room, item, frame)
    and lets_light_in(room, item, frame)
}

// There's no floor just behind any part of its back or, if it may stand sideways, beyond a side.
pub spec fn is_against_wall(room: Room, item: Item, frame: Frame) -> Bool {
  is_wall_behind(room, item, frame)
    or (item.sideways
      and (is_wall_beside(room, item, frame, -1) or is_wall_beside(room, item, frame, item.width)))
}

spec fn is_wall_behind(room: Room, item: Item, frame: Frame) -> Bool {
  every x: Int, y: Int {
    if 0 <= frame.across_to(x, y) < item.width and frame.forward_to(x, y) == -1 {
      not room.outline.covers(x, y)
    }
  }
}

spec fn is_wall_beside(room: Room, item: Item, frame: Frame, across: Int) -> Bool {
  every x: Int, y: Int {
    if frame.across_to(x, y) == across and 0 <= frame.forward_to(x, y) < item.depth {
      not room.outline.covers(x, y)
    }
  }
}

// The item is neither on the other item nor in its standing space.
pub spec fn keeps_off(item: Item, frame: Frame, other: Item, other_frame: Frame) -> Bool {
  every x: Int, y: Int {
    not (stands_on(item, frame, x, y) and takes_up(other, other_frame, x, y))
  }
}

// Every item has a place, and no place breaks a rule.
pub spec fn is_sound(room: Room, items: [Item], frames: [Frame]) -> Bool {
  frames.size == items.size and every i, item in items {
    may_stand(room, item, frames[i])
      and is_against_wall(room, item, frames[i])
      and every j, other in items { i == j or keeps_off(item, frames[i], other, frames[j]) }
  }
}

// A set with no route needs no walk.
pub spec fn keeps_route(room: Room, set: FurnitureSet, frames: [Frame], walk: [Point]) -> Bool {
  width = set.route else return true
  is_route(room, set.items, frames, width, walk)
}

// A walk lists where a square walker stops, by its lower left corner. This one takes it to every
// door and every standing space, and keeps it in the room and off the radiators and the furniture.
pub spec fn is_route(
  room: Room,
  items: [Item],
  frames: [Frame],
  width: Int,
  walk: [Point],
) -> Bool {
  joins_doors(room, width, walk)
    and frames.size == items.size
    and every i, item in items { serves(item, frames[i], width, walk) }
}

pub spec fn joins_doors(room: Room, width: Int, walk: [Point]) -> Bool {
  is_walk(walk) and stays_on_floor(room, width, walk) and every door in room.doors {
    any stop in walk { is_at_door(door, width, stop) }
  }
}

// The walker starts somewhere, and only slides along x or y.
pub spec fn is_walk(walk: [Point]) -> Bool {
  walk.size > 0
    and every i in 1..walk.size { walk[i - 1].x == walk[i].x or walk[i - 1].y == walk[i].y }
}

pub spec fn stays_on_floor(room: Room, width: Int, walk: [Point]) -> Bool {
  every x: Int, y: Int {
    if treads_on(width, walk, x, y) {
      room.outline.covers(x, y) and every radiator in room.radiators {
        not is_in_front_of(radiator.span, radiator.depth, x, y)
      }
    }
  }
}

// The walker covers this square at one of its stops, or on its way there.
pub spec fn treads_on(width: Int, walk: [Point], x: Int, y: Int) -> Bool {
  any i, to in walk { sweeps(width, walk[max(i - 1, 0)], to, x, y) }
}

pub spec fn sweeps(width: Int, from: Point, to: Point, x: Int, y: Int) -> Bool {
  min(from.x, to.x) <= x < max(from.x, to.x) + width
    and min(from.y, to.y) <= y < max(from.y, to.y) + width
}

// The walker keeps off the item, and reaches each standing space that it has.
pub spec fn serves(item: Item, frame: Frame, width: Int, walk: [Point]) -> Bool {
  Space { front, one_side, other_side, setback } = item.space
  (every x: Int, y: Int {
    not (stands_on(item, frame, x, y) and treads_on(width, walk, x, y))
  })
    and reaches(width, walk, frame, 0, item.width, item.depth, item.depth + front)
    and reaches(width, walk, frame, -one_side, 0, setback, item.depth)
    and reaches(width, walk, frame, item.width, item.width + other_side, setback, item.depth)
}

// The space is `from..to` across the frame, and `back..front` forward. One of no size isn't there.
pub spec fn reaches(
  width: Int,
  walk: [Point],
  frame: Frame,
  from: Int,
  to: Int,
  back: Int,
  front: Int,
) -> Bool {
  from == to or back == front or any stop in walk {
    nests(walker_across(frame, width, stop), width, from, to)
      and nests(walker_forward(frame, width, stop), width, back, front)
  }
}

pub spec fn is_at_door(door: Door, width: Int, stop: Point) -> Bool {
  walker_forward(door.span.frame, width, stop) == 0
    and nests(walker_across(door.span.frame, width, stop), width, 0, door.span.width)
}

// Of the walker's side and the stretch `from..to`, the shorter lies within the longer.
pub spec fn nests(start: Int, width: Int, from: Int, to: Int) -> Bool {
  (from <= start and start + width <= to) or (start <= from and to <= start + width)
}

// How far across a frame, and how far forward, the walker begins.
spec fn walker_across(frame: Frame, width: Int, stop: Point) -> Int {
  min(frame.across_to(stop.x, stop.y), frame.across_to(stop.x + width - 1, stop.y + width - 1))
}

spec fn walker_forward(frame: Frame, width: Int, stop: Point) -> Int {
  min(frame.forward_to(stop.x, stop.y), frame.forward_to(stop.x + width - 1, stop.y + width - 1))
}

// "Does not fit" says that no such frames have a walk that keeps the route.
pub spec fn fits_on_grid(room: Room, items: [Item], frames: [Frame], grid: Length) -> Bool {
  is_sound(room, items, frames)
    and every i, item in items { is_on_grid(room, item, frames[i], grid) }
}

// This is one of the places that the search has to try.
pub spec fn is_on_grid(room: Room, item: Item, frame: Frame, grid: Length) -> Bool {
  any wall in room.outline.walls { is_on_grid_of(wall, item, frame, grid) }
}

// The item's back, or a side if it may stand sideways, lies along the wall, a whole number of grid
// steps from one end of it.
pub spec fn is_on_grid_of(wall: Wall, item: Item, frame: Frame, grid: Length) -> Bool {
  inward = wall.frame().facing
  gap_before = begins(item, frame, wall.start, wall.direction())
  gap_after = begins(item, frame, wall.end, wall.direction().opposite())
  (frame.facing == inward or (item.sideways and frame.facing != inward.opposite()))
    and begins(item, frame, wall.start, inward) == 0
    and gap_before >= 0
    and gap_after >= 0
    and (gap_before % grid == 0 or gap_after % grid == 0)
}

// How far you'd go from a point in a direction before you drew level with the item.
pub spec fn begins(item: Item, frame: Frame, from: Point, direction: Direction) -> Int {
  offset(from, frame.origin, direction)
    - (if frame.across() == direction.opposite() { item.width } else { 0 })
    - (if frame.facing == direction.opposite() { item.depth } else { 0 })
}

pub spec fn offset(from: Point, to: Point, direction: Direction) -> Int {
  match direction {
    :up => to.y - from.y
    :right => to.x - from.x
    :down => from.y - to.y
    :left => from.x - to.x
  }
}

// The item faces as its host does, with their backs in line. It begins where the host ends, on the
// side that's its own, and has its `one_side` away from the host.
pub spec fn stands_beside_host(items: [Item], frames: [Frame], index: Int) -> Bool {
  (some(item), some(frame)) = (items.get(index), frames.get(index)) else return false
  number = item.beside else return false
  (some(host), some(host_frame)) = (items.get(number - 1), frames.get(number - 1)) else return false
  is_second = any earlier in 0..index { items[earlier].beside == number }
  side = if is_second {
    first_side(host, host_frame).opposite()
  } else {
    first_side(host, host_frame)
  }

  corner = host_frame.origin
  frame.facing == host_frame.facing
    and begins(item, frame, corner, frame.facing) == 0
    and begins(item, frame, corner, side) == -begins(host, host_frame, corner, side.opposite())
    and frame.across() == side.opposite()
}

// Where the host's standing space reaches further, or else the side at the lower x or y.
spec fn first_side(host: Item, frame: Frame) -> Direction {
  if host.space.one_side > host.space.other_side { return frame.across().opposite() }
  if host.space.one_side < host.space.other_side { return frame.across() }
  if frame.facing is :up | :down { :left } else { :down }
}

// What makes one set more demanding than another. No route is narrower than any.
pub spec fn outranks(set: FurnitureSet, other: FurnitureSet) -> Bool {
  floor_asked(set) > floor_asked(other)
    or (floor_asked(set) == floor_asked(other) and (set.route else 0) > (other.route else 0))
}

pub spec fn floor_asked(set: FurnitureSet) -> Int {
  set.items.sum(
    item => item.width * item.depth
      + item.width * item.space.front
      + item.space.one_side * (item.depth - item.space.setback)
      + item.space.other_side * (item.depth - item.space.setback)
  )
}
