// The floor that straight lines reach from a door or a window, before they meet a wall.
part proofs/lanes

import ./geometry { Coordinate, Frame, Length, Rect }
import ./outline { Outline, Wall, is_boundary, leaves_through_wall }
import ./rules { is_sheltered }

// The lines that start `from..to` across a frame, and go `depth` forward.
pub data Lane { from: Int, to: Int, depth: Int } where from < to, depth > 0

pub fn Lane.rect(self, frame: Frame) -> Rect { frame.rect(@from, 0, @to - @from, @depth) }

spec fn Lane.has(self, across: Int, forward: Int) -> Bool {
  @from <= across < @to and 0 <= forward < @depth
}

spec fn Lane.ends_before(self, across: Int, forward: Int) -> Bool {
  @from <= across < @to and @depth <= forward
}

spec fn Lane.reaches(self, across: Int, forward: Int, limits: [Lane]) -> Bool {
  @has(across, forward) and every limit in limits { not limit.ends_before(across, forward) }
}

pub spec fn are_on(lanes: [Lane], frame: Frame, x: Int, y: Int) -> Bool {
  any lane in lanes { lane.has(frame.across_to(x, y), frame.forward_to(x, y)) }
}

// The lanes lie side by side, in order from the frame's origin.
pub fn find(outline: Outline, frame: Frame, width: Length, depth: Length) -> List<Lane> {
  proved require is_boundary(outline.walls, frame, width) and starts_at_coordinates(frame)
  claim every x: Int, y: Int {
    are_on(result, frame, x, y)
      == (0 <= frame.across_to(x, y) < width
        and 0 <= frame.forward_to(x, y) < depth
        and not is_sheltered(outline, frame, x, y))
  }

  whole = Lane { from: 0, to: width, depth }
  limits = outline.walls.filter_map(wall => lane_up_to(wall, frame))
  prove every x: Int, y: Int {
    if whole.has(frame.across_to(x, y), frame.forward_to(x, y)) {
      is_sheltered(outline, frame, x, y) == any limit in limits {
        limit.ends_before(frame.across_to(x, y), frame.forward_to(x, y))
      }
    }
  } by {
    shelter_is_a_wall(outline, frame, width, depth, x, y)
  }

  whole.cut_short(limits)
}

// The lines that end at this wall. There are none unless it runs across, in front of the frame.
fn lane_up_to(wall: Wall, frame: Frame) -> Lane? {
  start = frame.origin.distance_to(wall.start, frame.across())
  end = frame.origin.distance_to(wall.end, frame.across())
  depth = frame.origin.distance_to(wall.start, frame.facing)
  if start == end or depth <= 0 { return none }
  Lane { from: min(start, end), to: max(start, end), depth }
}

// Splits the lane, so that no line goes further than any of the limits that it's part of.
fn Lane.cut_short(self, limits: [Lane]) -> List<Lane> {
  claim every across: Int, forward: Int {
    (any part in result { part.has(across, forward) }) == @reaches(across, forward, limits)
  }

  var parts = List<Lane>(), from = @from
  while from < @to {
    invariant from >= @from and every across: Int, forward: Int {
      (any part in parts { part.has(across, forward) })
        == (across < from and @reaches(across, forward, limits))
    }

    part = Lane { ..self, from }.first_part(limits)
    parts.push(part)
    from = part.to
  }

  parts
}

// The first part ends where the nearest limit does, or where a nearer one begins.
fn Lane.first_part(self, limits: [Lane]) -> Lane {
  claim result.from == @from and result.to <= @to
  claim every across: Int, forward: Int {
    result.has(across, forward) == (across < result.to and @reaches(across, forward, limits))
  }

  ahead = limits.filter(limit => limit.from <= @from < limit.to and limit.depth < @depth)
  nearest = ahead.min_by(limit => limit.depth) else self
  to = min(nearest.to, @to)
  nearer = limits.filter(limit => @from < limit.from < to and limit.depth < nearest.depth)
  Lane { from: @from, to: nearer.map(limit => limit.from).min() else to, depth: nearest.depth }
}

spec fn starts_at_coordinates(frame: Frame) -> Bool {
  Coordinate.of(frame.origin.x) is not none and Coordinate.of(frame.origin.y) is not none
}
