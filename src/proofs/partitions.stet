// Why a door or a window that's listed on both faces is clear from both sides.
part of partitions

// No furniture stands against the back of a doorway. Whatever stands against the back of a window
// is no higher than its sill on that side.
pub proof fn far_side_is_clear(evidence: Arrangement, index: Size, x: Int, y: Int) {
  require lists_both_faces(evidence.room), index < evidence.set.items.size
  require stands_on(evidence.set.items[index], evidence.frames[index], x, y)
  claim every door in evidence.room.doors {
    not is_just_through(evidence.room.outline, door.span, x, y)
  }

  claim every window in evidence.room.windows {
    if is_just_through(evidence.room.outline, window.span, x, y) {
      any other in evidence.room.windows {
        are_opposite(evidence.room.outline, window.span, other.span)
          and evidence.set.items[index].height <= other.sill
      }
    }
  }

  room = evidence.room
  prove every door in room.doors {
    every other in room.doors {
      if is_just_through(room.outline, door.span, x, y)
          and are_opposite(room.outline, door.span, other.span) {
        door_needs(other, x, y) and not is_sheltered(room.outline, other.span.frame, x, y)
      }
    }
  } by {
    comes_out_at(room.outline, door.span, other.span, x, y)
  }
}

// The way through a partition ends on a square that touches its other face.
proof fn comes_out_at(outline: Outline, span: Span, other: Span, x: Int, y: Int) {
  require is_just_through(outline, span, x, y), are_opposite(outline, span, other)
  require is_boundary(outline.walls, other.frame, other.width)
  claim is_in_front_of(other, 1, x, y) and not is_sheltered(outline, other.frame, x, y)

  beyond = other.frame.forward_to(x, y)
  prove outline.covers(x - other.frame.facing.dx * beyond, y - other.frame.facing.dy * beyond)
}
