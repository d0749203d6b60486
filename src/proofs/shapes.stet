// Footprints as the search's claims speak of them, in exact numbers that can't overflow.
import ../furniture { Footprint, Item }
import ../geometry { Direction, Frame, Length, Point, Rect }
import ../room { Room }
import ../rules { is_on_grid, keeps_off, nests, serves, treads_on }

pub spec data Area { left: Int, bottom: Int, right: Int, top: Int }
pub spec data Shape { body: Area, front: Area, one_side: Area, other_side: Area }

pub spec fn area_of(rect: Rect) -> Area {
  Area { left: rect.left, bottom: rect.bottom, right: rect.right, top: rect.top }
}

pub spec fn shape_of(footprint: Footprint) -> Shape {
  Shape {
    body: area_of(footprint.body),
    front: area_of(footprint.spaces[0]),
    one_side: area_of(footprint.spaces[1]),
    other_side: area_of(footprint.spaces[2]),
  }
}

// The part of a frame between two distances across, and two distances forward.
spec fn area_in(frame: Frame, near_side: Int, far_side: Int, back: Int, front: Int) -> Area {
  (from, to) = if frame.is_mirrored { (-far_side, -near_side) } else { (near_side, far_side) }
  area = match frame.facing {
    :up => Area { left: from, bottom: back, right: to, top: front }
    :right => Area { left: back, bottom: -to, right: front, top: -from }
    :down => Area { left: -to, bottom: -front, right: -from, top: -back }
    :left => Area { left: -front, bottom: from, right: -back, top: to }
  }

  area.moved(frame.origin.x, frame.origin.y)
}

pub spec fn shape_for(item: Item, frame: Frame) -> Shape {
  Item { width, depth, space, .. } = item
  Shape {
    body: area_in(frame, 0, width, 0, depth),
    front: area_in(frame, 0, width, depth, depth + space.front),
    one_side: area_in(frame, -space.one_side, 0, space.setback, depth),
    other_side: area_in(frame, width, width + space.other_side, space.setback, depth),
  }
}

spec fn Area.moved(self, dx: Int, dy: Int) -> Area {
  Area { left: @left + dx, bottom: @bottom + dy, right: @right + dx, top: @top + dy }
}

pub spec fn Shape.moved(self, direction: Direction, distance: Int) -> Shape {
  (dx, dy) = (direction.dx * distance, direction.dy * distance)
  Shape {
    body: @body.moved(dx, dy),
    front: @front.moved(dx, dy),
    one_side: @one_side.moved(dx, dy),
    other_side: @other_side.moved(dx, dy),
  }
}

spec fn Area.meets(self, other: Area) -> Bool {
  max(@left, other.left) < min(@right, other.right)
    and max(@bottom, other.bottom) < min(@top, other.top)
}

spec fn Shape.meets(self, solid: Area) -> Bool {
  @body.meets(solid) or @front.meets(solid) or @one_side.meets(solid) or @other_side.meets(solid)
}

pub spec fn Shape.clashes_with(self, other: Shape) -> Bool {
  @meets(other.body) or other.meets(@body)
}

// They're the same, though perhaps with the sides exchanged.
pub spec fn Shape.is_like(self, other: Shape) -> Bool {
  self == other or self == Shape { ..other, one_side: other.other_side, other_side: other.one_side }
}

spec fn Area.is_within(self, other: Area) -> Bool {
  other.left <= @left and other.bottom <= @bottom and @right <= other.right and @top <= other.top
}

pub spec fn Shape.is_within(self, other: Shape) -> Bool {
  @body.is_within(other.body)
    and @front.is_within(other.front)
    and @one_side.is_within(other.one_side)
    and @other_side.is_within(other.other_side)
}

// It's the same size as both, and somewhere on the way from one to the other.
pub spec fn Area.is_between(self, first: Area, last: Area) -> Bool {
  self == first.moved(@left - first.left, @bottom - first.bottom)
    and self == last.moved(@left - last.left, @bottom - last.bottom)
    and min(first.left, last.left) <= @left <= max(first.left, last.left)
    and min(first.bottom, last.bottom) <= @bottom <= max(first.bottom, last.bottom)
}

pub spec fn Shape.is_between(self, first: Shape, last: Shape) -> Bool {
  @body.is_between(first.body, last.body)
    and @front.is_between(first.front, last.front)
    and @one_side.is_between(first.one_side, last.one_side)
    and @other_side.is_between(first.other_side, last.other_side)
}

pub spec fn Area.is_reached(self, width: Int, walk: [Point]) -> Bool {
  @left >= @right or @bottom >= @top or any stop in walk {
    nests(stop.x, width, @left, @right) and nests(stop.y, width, @bottom, @top)
  }
}

pub spec fn Area.is_avoided(self, width: Int, walk: [Point]) -> Bool {
  every x: Int, y: Int {
    not (@left <= x < @right and @bottom <= y < @top and treads_on(width, walk, x, y))
  }
}

pub spec fn Shape.is_served(self, width: Int, walk: [Point]) -> Bool {
  @body.is_avoided(width, walk)
    and @front.is_reached(width, walk)
    and @one_side.is_reached(width, walk)
    and @other_side.is_reached(width, walk)
}

pub proof fn shape_is_served(item: Item, frame: Frame, width: Length, walk: [Point]) {
  require serves(item, frame, width, walk)
  claim shape_for(item, frame).is_served(width, walk)
}

// A frame on the grid is near enough to the origin for code to work out the item's footprint.
pub proof fn grid_frame_is_near_origin(room: Room, item: Item, frame: Frame, grid: Length) {
  require is_on_grid(room, item, frame, grid)
  claim frame.origin.x.abs() <= 500_000 + item.width + item.depth
    and frame.origin.y.abs() <= 500_000 + item.width + item.depth
}

pub proof fn shapes_are_apart(
  room: Room,
  item: Item,
  frame: Frame,
  other: Item,
  other_frame: Frame,
  grid: Length,
) {
  require is_on_grid(room, item, frame, grid) and is_on_grid(room, other, other_frame, grid)
  require keeps_off(item, frame, other, other_frame) and keeps_off(other, other_frame, item, frame)
  claim not shape_for(item, frame).clashes_with(shape_for(other, other_frame))

  grid_frame_is_near_origin(room, item, frame, grid)
  grid_frame_is_near_origin(room, other, other_frame, grid)
  (footprint, other_footprint) = (item.footprint(frame), other.footprint(other_frame))
  prove shape_of(footprint) == shape_for(item, frame)
  prove shape_of(other_footprint) == shape_for(other, other_frame)
  prove not footprint.clashes_with(other_footprint)
}
