// Doors and windows in partitions. A listing keeps only its own side of a wall clear, so these need
// one on each face.
import ./arrangement { Arrangement }
import ./geometry { Point }
import ./outline { Outline, is_boundary }
import ./room { Door, Opening, Room, Span }
import ./rules {
  are_one_door, are_opposite, door_needs, is_in_partition, is_in_front_of, is_just_through,
  is_sheltered, lists_both_faces, stands_on,
}

// Anything thicker isn't taken for a partition.
const max_thickness = 300

// A door's `Opening` is the one that its missing listing should have.
pub type MissingFace = door(Point, Point, Opening) | window(Point, Point)

pub MissingFace is Shown {
  fn text(self) -> Text {
    advice = "is in a partition, so list it on the other face too"
    match self {
      :door(hinge, latch, opens) =>
        "the door from {hinge} to {latch} {advice}, as \"{opens.name}\", "
          + "with hinge opposite hinge and latch opposite latch"
      :window(from, to) =>
        "the window from {from} to {to} {advice}, with its ends straight opposite"
    }
  }
}

pub fn check(room: Room) {
  claim succeeds == lists_both_faces(room)

  for door in room.doors {
    if has_floor_behind(room.outline, door.span)
        and not room.doors.any(other => is_same_door(room.outline, door, other)) {
      fail MissingFace.door(door.span.frame.origin, door.span.end(), seen_from_behind(door.opens))
    }
  }

  for window in room.windows {
    if has_floor_behind(room.outline, window.span)
        and not room.windows.any(other => backs_onto(room.outline, window.span, other.span)) {
      fail MissingFace.window(window.span.frame.origin, window.span.end())
    }
  }
}

fn has_floor_behind(outline: Outline, span: Span) -> Bool {
  claim result == is_in_partition(outline, span)

  not outline.excludes(span.behind(max_thickness + 1))
}

fn is_same_door(outline: Outline, door: Door, other: Door) -> Bool {
  claim result == are_one_door(outline, door, other)

  other.opens == seen_from_behind(door.opens)
    and other.span.frame.across() == door.span.frame.across()
    and backs_onto(outline, door.span, other.span)
}

table seen_from_behind(opens: Opening) -> Opening {
  :inward  => :outward
  :outward => :inward
  :sliding => :sliding
}

fn backs_onto(outline: Outline, span: Span, other: Span) -> Bool {
  claim result == are_opposite(outline, span, other)

  thickness = other.frame.origin.distance_to(span.frame.origin, span.frame.facing)
  other.frame.facing == span.frame.facing.opposite()
    and 0 < thickness <= max_thickness
    and span.behind(thickness) == other.behind(thickness)
    and outline.excludes(span.behind(thickness))
}

// No furniture stands against the back of a doorway. Whatever stands against the back of a window
// is no higher than its sill on that side.
pub proof fn far_side_is_clear(evidence: Arrangement, index: Size, x: Int, y: Int) {
  require lists_both_faces(evidence.room), index < evidence.set.items.size
  require stands_on(evidence.set.items[index], evidence.frames[index], x, y)
  claim every door in evidence.room.doors {
    not is_just_through(evidence.room.outline, door.span, x, y)
  }

  claim every window in evidence.room.windows {
    if is_just_through(evidence.room.outline, window.span, x, y) {
      any other in evidence.room.windows {
        are_opposite(evidence.room.outline, window.span, other.span)
          and evidence.set.items[index].height <= other.sill
      }
    }
  }

  room = evidence.room
  prove every door in room.doors {
    every other in room.doors {
      if is_just_through(room.outline, door.span, x, y)
          and are_opposite(room.outline, door.span, other.span) {
        door_needs(other, x, y) and not is_sheltered(room.outline, other.span.frame, x, y)
      }
    }
  } by {
    comes_out_at(room.outline, door.span, other.span, x, y)
  }
}

// The way through a partition ends on a square that touches its other face.
proof fn comes_out_at(outline: Outline, span: Span, other: Span, x: Int, y: Int) {
  require is_just_through(outline, span, x, y), are_opposite(outline, span, other)
  require is_boundary(outline.walls, other.frame, other.width)
  claim is_in_front_of(other, 1, x, y) and not is_sheltered(outline, other.frame, x, y)

  beyond = other.frame.forward_to(x, y)
  prove outline.covers(x - other.frame.facing.dx * beyond, y - other.frame.facing.dy * beyond)
}
