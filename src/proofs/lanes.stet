// Why the lanes end just where the sheltered floor begins.
part of lanes

// The line to a square starts in the room, so it leaves the room just if it crosses a wall.
proof fn shelter_is_a_wall(
  outline: Outline,
  frame: Frame,
  width: Length,
  depth: Length,
  x: Int,
  y: Int,
) {
  require is_boundary(outline.walls, frame, width) and starts_at_coordinates(frame)
  require 0 <= frame.across_to(x, y) < width and 0 <= frame.forward_to(x, y) < depth
  claim is_sheltered(outline, frame, x, y) == any wall in outline.walls {
    lane_up_to(wall, frame) is some(lane)
      and lane.ends_before(frame.across_to(x, y), frame.forward_to(x, y))
  }

  (across, forward) = (frame.across_to(x, y), frame.forward_to(x, y))
  line = frame.rect(across, 0, 1, forward + 1)
  first = frame.rect(across, 0, 1, 1)
  prove line.covers(first.left, first.bottom) and outline.covers(first.left, first.bottom)
  leaves_through_wall(outline, line)
  prove is_sheltered(outline, frame, x, y) == outline.walls.any(wall => wall.cuts(line))
  prove every wall in outline.walls {
    wall.cuts(line) == (lane_up_to(wall, frame) is some(lane) and lane.ends_before(across, forward))
  }
}
