// Why a rectangle that no wall cuts is all inside the room or all outside it, and why there's no
// floor beyond the bounds.
part of outline

// A rectangle that starts in the room can only leave it through a wall.
pub proof fn leaves_through_wall(outline: Outline, rect: Rect) {
  require any x: Int, y: Int { rect.covers(x, y) and outline.covers(x, y) }
  claim outline.walls.any(wall => wall.cuts(rect))
    == any x: Int, y: Int { rect.covers(x, y) and not outline.covers(x, y) }

  cut_has_both_sides(outline, rect)
  prove side_of(outline.walls, rect) is not :outside
}

// A wall that cuts a rectangle has one of its squares on each side.
proof fn cut_has_both_sides(outline: Outline, rect: Rect) {
  require not rect.is_empty()
  claim if outline.walls.any(wall => wall.cuts(rect)) {
    (any x: Int, y: Int { rect.covers(x, y) and outline.covers(x, y) })
      and any x: Int, y: Int { rect.covers(x, y) and not outline.covers(x, y) }
  }

  claim rect.covers(rect.left, rect.bottom)

  if outline.walls.first_where(wall => wall.cuts(rect)) is some(wall) {
    x = max(wall.line().left, rect.left)
    y = max(wall.line().bottom, rect.bottom)
    prove rect.covers(x, y)
    if wall.start.x == wall.end.x {
      prove rect.covers(x - 1, y) and outline.covers(x - 1, y) != outline.covers(x, y)
    } else {
      prove rect.covers(x, y - 1) and outline.covers(x, y - 1) != outline.covers(x, y)
    }
  }
}

// Compares the ways out from two squares of a rectangle that no wall cuts: its first, and the one
// at x, y. A wall is crossed by just one of them if it enters or leaves the band between them, and
// a loop leaves that band as often as it enters.
proof fn crossings_agree(walls: [Wall], rect: Rect, x: Int, y: Int, count: Int) {
  require 1 <= count <= walls.size, rect.covers(x, y)
  require every i in 1..walls.size { walls[i - 1].end == walls[i].start }
  require every wall in walls { not wall.cuts(rect) }
  claim (walls[..count].count(wall => wall.is_left_of(x, y)) % 2
      == walls[..count].count(wall => wall.is_left_of(rect.left, rect.bottom)) % 2)
    == (is_in_band(walls[0].start, rect, y) == is_in_band(walls[count - 1].end, rect, y))

  if count > 1 { crossings_agree(walls, rect, x, y, count - 1) }
}

spec fn is_in_band(corner: Point, rect: Rect, y: Int) -> Bool {
  corner.x <= rect.left and rect.bottom < corner.y <= y
}

// The way out from a square that's beyond all the walls crosses none of them, unless it's to their
// right. Then it crosses each wall that passes its level, and a loop does that both ways.
proof fn crossings_beyond(walls: [Wall], bounds: Rect, x: Int, y: Int, count: Int) {
  require 1 <= count <= walls.size, not bounds.covers(x, y)
  require every i in 1..walls.size { walls[i - 1].end == walls[i].start }
  require every wall in walls {
    is_within(bounds, wall.start) and is_within(bounds, wall.end)
  }

  claim (walls[..count].count(wall => wall.is_left_of(x, y)) % 2 == 1)
    == (x >= bounds.right and (walls[0].start.y <= y) != (walls[count - 1].end.y <= y))

  if count > 1 { crossings_beyond(walls, bounds, x, y, count - 1) }
}

spec fn is_within(bounds: Rect, corner: Point) -> Bool {
  bounds.left <= corner.x <= bounds.right and bounds.bottom <= corner.y <= bounds.top
}
