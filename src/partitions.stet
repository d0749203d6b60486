// Doors and windows in partitions. A listing keeps only its own side of a wall clear, so these need
// one on each face.
part proofs/partitions

import ./arrangement { Arrangement }
import ./geometry { Point }
import ./outline { Outline, is_boundary }
import ./room { Door, Opening, Room, Span }
import ./rules {
  are_one_door, are_opposite, door_needs, is_in_partition, is_in_front_of, is_just_through,
  is_sheltered, lists_both_faces, stands_on,
}

// Anything thicker isn't taken for a partition.
const max_thickness = 300

// A door's `Opening` is the one that its missing listing should have.
pub type MissingFace = door(Point, Point, Opening) | window(Point, Point)

pub MissingFace is Shown {
  fn text(self) -> Text {
    advice = "is in a partition, so list it on the other face too"
    match self {
      :door(hinge, latch, opens) =>
        "the door from {hinge} to {latch} {advice}, as \"{opens.name}\", "
          + "with hinge opposite hinge and latch opposite latch"
      :window(from, to) =>
        "the window from {from} to {to} {advice}, with its ends straight opposite"
    }
  }
}

pub fn check(room: Room) {
  claim succeeds == lists_both_faces(room)

  for door in room.doors {
    if has_floor_behind(room.outline, door.span)
        and not room.doors.any(other => is_same_door(room.outline, door, other)) {
      fail MissingFace.door(door.span.frame.origin, door.span.end(), seen_from_behind(door.opens))
    }
  }

  for window in room.windows {
    if has_floor_behind(room.outline, window.span)
        and not room.windows.any(other => backs_onto(room.outline, window.span, other.span)) {
      fail MissingFace.window(window.span.frame.origin, window.span.end())
    }
  }
}

fn has_floor_behind(outline: Outline, span: Span) -> Bool {
  claim result == is_in_partition(outline, span)

  not outline.excludes(span.behind(max_thickness + 1))
}

fn is_same_door(outline: Outline, door: Door, other: Door) -> Bool {
  claim result == are_one_door(outline, door, other)

  other.opens == seen_from_behind(door.opens)
    and other.span.frame.across() == door.span.frame.across()
    and backs_onto(outline, door.span, other.span)
}

table seen_from_behind(opens: Opening) -> Opening {
  :inward  => :outward
  :outward => :inward
  :sliding => :sliding
}

fn backs_onto(outline: Outline, span: Span, other: Span) -> Bool {
  claim result == are_opposite(outline, span, other)

  thickness = other.frame.origin.distance_to(span.frame.origin, span.frame.facing)
  other.frame.facing == span.frame.facing.opposite()
    and 0 < thickness <= max_thickness
    and span.behind(thickness) == other.behind(thickness)
    and outline.excludes(span.behind(thickness))
}
