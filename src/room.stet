// A room with its doors, windows and radiators, and the file that lists them.
part proofs/room

import json { Json }
import ./geometry { Coordinate, Frame, Gap, Length, Point, Rect }
import ./lanes { Lane, are_on }
import ./names { Name }
import ./outline { Outline, is_boundary }
import ./rules { can_exist, door_needs, is_in_front_of, is_sheltered }

pub type Room {
  pub readonly name: Name,
  pub readonly outline: Outline,
  pub readonly doors: List<Door>,
  pub readonly windows: List<Window>,
  pub readonly radiators: List<Radiator>,
}
  // A fixture that faced out would keep the wrong side of its wall clear.
  claim every door in @doors { door.span.faces_into(@outline) }
  claim every window in @windows { window.span.faces_into(@outline) }
  claim every radiator in @radiators { radiator.span.faces_into(@outline) }

  claim every door in @doors {
    door.span.reaches(door.lanes, door.opens.depth(door.span), @outline)
  }
  claim every window in @windows {
    window.span.reaches(window.lanes, window.clearance, @outline)
  }

  // A plan that showed a radiator where none can be would be no evidence.
  claim every radiator in @radiators { can_exist(radiator, @outline, @doors) }

// A stretch of wall. Its frame runs along it, and faces into the room.
pub data Span { frame: Frame, width: Length }

spec fn Span.faces_into(self, outline: Outline) -> Bool {
  is_boundary(outline.walls, @frame, @width)
}

// These lanes are all the floor within `depth` of it that no wall shelters.
spec fn Span.reaches(self, found: [Lane], depth: Length, outline: Outline) -> Bool {
  opaque
  every x: Int, y: Int {
    are_on(found, @frame, x, y)
      == (is_in_front_of(self, depth, x, y) and not is_sheltered(outline, @frame, x, y))
  }
}

// The floor straight in front of it, whatever walls are in the way.
pub fn Span.strip(self, depth: Length) -> Rect { @frame.rect(0, 0, @width, depth) }

pub fn Span.behind(self, depth: Int) -> Rect { @frame.rect(0, -depth, @width, depth) }

pub fn Span.end(self) -> Point { @frame.point(@width, 0) }

fn Span.overlaps(self, other: Span) -> Bool {
  @frame.facing == other.frame.facing and @strip(1).overlaps(other.strip(1))
}

// The span starts at the hinge. The lanes are what the walls leave of its landing, or of the square
// that it swings in.
pub data Door { span: Span, opens: Opening, lanes: List<Lane> }
pub type Opening = inward | outward | sliding

// A door that doesn't swing into the room still needs somewhere to step in.
const landing_depth = 600

fn Opening.depth(self, span: Span) -> Length {
  if self is :inward { span.width } else { landing_depth }
}

pub fn Door.is_obstructed_by(self, rect: Rect) -> Bool {
  claim result == any x: Int, y: Int {
    rect.covers(x, y) and door_needs(self, x, y) and are_on(@lanes, @span.frame, x, y)
  }

  @would_need(rect) and @lanes.any(lane => @would_need(rect.intersection(lane.rect(@span.frame))))
}

// Whether it would need any of this floor if no wall were in the way. An inward door sweeps a
// quarter circle, so the far corner of its square may be used.
fn Door.would_need(self, rect: Rect) -> Bool {
  claim result == any x: Int, y: Int { rect.covers(x, y) and door_needs(self, x, y) }

  if @opens is not :inward { return rect.overlaps(@span.strip(landing_depth)) }
  common = rect.intersection(@span.strip(@span.width))
  if common.is_empty() { return false }

  // No part of the rectangle is nearer to the hinge than this corner.
  hinge = @span.frame.origin
  dx = max(common.left - hinge.x, hinge.x - common.right)
  dy = max(common.bottom - hinge.y, hinge.y - common.top)
  prove every x: Int, y: Int {
    if common.covers(x, y) {
      dx * dx + dy * dy
        <= @span.frame.across_to(x, y) * @span.frame.across_to(x, y)
          + @span.frame.forward_to(x, y) * @span.frame.forward_to(x, y)
    }
  } by {
    is_no_nearer(dx, dy, @span.frame.across_to(x, y), @span.frame.forward_to(x, y))
  }

  // The square in that corner is swept if the corner is.
  spec near_x = if common.left >= hinge.x { common.left } else { common.right - 1 }
  spec near_y = if common.bottom >= hinge.y { common.bottom } else { common.top - 1 }
  prove door_needs(self, near_x, near_y) == (dx * dx + dy * dy < @span.width * @span.width)

  dx * dx + dy * dy < @span.width * @span.width
}

// `sill` is a height above the floor, and `clearance` is how far into the room tall items keep off.
// The lanes are what the walls leave of that.
pub data Window { span: Span, sill: Gap, clearance: Length, lanes: List<Lane> }

pub fn Window.is_blocked_by(self, rect: Rect, height: Length) -> Bool {
  claim result
    == (height > @sill and any x: Int, y: Int {
      rect.covers(x, y)
        and is_in_front_of(@span, @clearance, x, y)
        and are_on(@lanes, @span.frame, x, y)
    })

  common = rect.intersection(@span.strip(@clearance))
  if height <= @sill or common.is_empty() { return false }
  @lanes.any(lane => common.overlaps(lane.rect(@span.frame)))
}

pub data Radiator { span: Span, depth: Length }

pub fn Radiator.body(self) -> Rect { @span.strip(@depth) }

fn Radiator.fault(self, outline: Outline, doors: [Door]) -> RadiatorFault? {
  claim (result is none) == can_exist(self, outline, doors)

  if doors.any(door => @span.overlaps(door.span)) { return :across_door }
  if outline.contains(@body()) { none } else { :outside }
}

// No list has a default, since a room that was listed without its doors would pass too easily.
data RoomFile is Json {
  name: Name,
  outline: List<Pair>,
  doors: List<ListedDoor>,
  windows: List<ListedWindow>,
  radiators: List<ListedRadiator>,
}

type Pair = (Coordinate, Coordinate)
data ListedDoor { hinge: Pair, latch: Pair, opens: Opening }
data ListedWindow { from: Pair, to: Pair, sill: Gap, clearance: Length = 600 }
data ListedRadiator { from: Pair, to: Pair, depth: Length }

pub data NotOnAWall { kind: Text, from: Point, to: Point }

pub NotOnAWall is Shown {
  fn text(self) -> Text { "the {@kind} from {@from} to {@to} doesn't run along a wall" }
}

pub table RadiatorFault | words: Str {
  across_door           | "overlaps a doorway"
  outside               | "reaches outside the outline"
}

pub data ImpossibleRadiator { from: Point, to: Point, fault: RadiatorFault }

pub ImpossibleRadiator is Shown {
  fn text(self) -> Text { "the radiator from {@from} to {@to} {@fault.words}" }
}

pub fn read(source: [u8]) -> Room { room_of(json.decode_strict<RoomFile>(source)) }

fn room_of(file: RoomFile) -> Room {
  // Every fixture is kept, with the ends and the sizes that were listed.
  claim if succeeds {
    result.doors.size == file.doors.size and every i, listed in file.doors {
      result.doors[i].span.joins(listed.hinge, listed.latch)
        and result.doors[i].opens == listed.opens
    }
  }

  claim if succeeds {
    result.windows.size == file.windows.size and every i, listed in file.windows {
      result.windows[i].span.joins(listed.from, listed.to)
        and result.windows[i].sill == listed.sill
        and result.windows[i].clearance == listed.clearance
    }
  }

  claim if succeeds {
    result.radiators.size == file.radiators.size and every i, listed in file.radiators {
      result.radiators[i].span.joins(listed.from, listed.to)
        and result.radiators[i].depth == listed.depth
    }
  }

  outline = Outline(file.outline.map(pair => point_of(pair)))
  doors = file.doors.map(door => door_of(door, outline))
  windows = file.windows.map(window => window_of(window, outline))
  radiators = file.radiators.map(radiator => Radiator {
    span: find_span(outline, "radiator", radiator.from, radiator.to),
    depth: radiator.depth,
  })

  for radiator in radiators {
    if radiator.fault(outline, doors) is some(fault) {
      fail ImpossibleRadiator { from: radiator.span.frame.origin, to: radiator.span.end(), fault }
    }
  }

  Room { name: file.name, outline, doors, windows, radiators }
}

fn door_of(listed: ListedDoor, outline: Outline) -> Door {
  claim if succeeds {
    result.span.reaches(result.lanes, result.opens.depth(result.span), outline)
  }

  span = find_span(outline, "door", listed.hinge, listed.latch)
  found = lanes.find(outline, span.frame, span.width, listed.opens.depth(span))
  Door { span, opens: listed.opens, lanes: found }
}

fn window_of(listed: ListedWindow, outline: Outline) -> Window {
  claim if succeeds { result.span.reaches(result.lanes, result.clearance, outline) }

  span = find_span(outline, "window", listed.from, listed.to)
  found = lanes.find(outline, span.frame, span.width, listed.clearance)
  Window { span, sill: listed.sill, clearance: listed.clearance, lanes: found }
}

fn point_of(pair: Pair) -> Point { Point { x: pair.0, y: pair.1 } }

spec fn Span.joins(self, start: Pair, end: Pair) -> Bool {
  across = @frame.across()
  @frame.origin.x == start.0
    and @frame.origin.y == start.1
    and start.0 + across.dx * @width == end.0
    and start.1 + across.dy * @width == end.1
}

fn find_span(outline: Outline, kind: Str, start: Pair, end: Pair) -> Span {
  claim succeeds
    == (start != end
      and outline.walls.any(wall => wall.has(point_of(start)) and wall.has(point_of(end))))
  claim if succeeds { result.faces_into(outline) and result.joins(start, end) }

  from = point_of(start)
  to = point_of(end)
  wall = outline.walls.first_where(wall => from != to and wall.has(from) and wall.has(to))
    else fail NotOnAWall { kind, from, to }

  distance = from.distance_to(to, wall.direction())
  frame = Frame { origin: from, facing: wall.frame().facing, is_mirrored: distance < 0 }
  Span { frame, width: distance.abs() }
}
