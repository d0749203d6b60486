fn outline_of(corners: [(Int, Int)]) -> Outline { Outline(corners.map(((x, y)) => Point { x, y })) }

// The top right quarter is missing.
const l_shape: List<(Int, Int)> = [(0, 0), (4, 0), (4, 2), (2, 2), (2, 4), (0, 4)]

test "every wall faces into the room, whichever way the corners go round" {
  outline = outline_of(if each(true, false) { l_shape.reversed() } else { l_shape })
  expect outline.area() == 12
  expect outline.bounds() == Rect { left: 0, bottom: 0, right: 4, top: 4 }
  for wall in outline.walls {
    expect outline.contains(wall.frame().rect(0, 0, wall.length(), 1))
    expect not outline.contains(wall.frame().rect(0, -1, wall.length(), 1))
  }
}

test "an L-shaped room contains just the rectangles that miss its cut corner" {
  outline = outline_of(l_shape)
  for left in -1..5 {
    for bottom in -1..5 {
      for right in left + 1..=5 {
        for top in bottom + 1..=5 {
          is_inside = left >= 0 and bottom >= 0 and max(right, top) <= 4 and min(right, top) <= 2
          expect outline.contains(Rect { left, bottom, right, top }) == is_inside
        }
      }
    }
  }
}

test "a rectangle with every corner in a U-shaped room can still be outside it" {
  outline = outline_of([(0, 0), (6, 0), (6, 4), (4, 4), (4, 2), (2, 2), (2, 4), (0, 4)])
  expect not outline.contains(Rect { left: 1, bottom: 1, right: 5, top: 3 })
  expect not outline.contains(Rect { left: 2, bottom: 2, right: 4, top: 4 })
  expect outline.contains(Rect { left: 0, bottom: 0, right: 6, top: 2 })
}

test "repeated corners, and corners along a straight wall, are dropped" {
  outline = outline_of([(1, 0), (2, 0), (4, 0), (4, 3), (4, 3), (0, 3), (0, 0), (1, 0)])
  expect outline.walls.map(wall => wall.length()) == [4, 3, 4, 3]
}

test "an outline that isn't a simple right-angled loop is refused" {
  expect outline_of([]) fails :too_few_corners
  expect outline_of([(1, 1)]) fails :too_few_corners
  expect outline_of([(0, 0), (4, 0)]) fails :too_few_corners
  expect outline_of([(0, 0), (4, 0), (4, 3), (1, 3)]) fails :slanted(_, _)

  crossing = [(0, 0), (2, 0), (2, 4), (4, 4), (4, 2), (0, 2)]
  pinched = [(0, 0), (2, 0), (2, 2), (4, 2), (4, 4), (2, 4), (2, 2), (0, 2)]
  spike = [(0, 0), (6, 0), (4, 0), (4, 3), (0, 3)]
  for corners in [crossing[..], pinched[..], spike[..]] {
    expect outline_of(corners) fails :touches_itself(_, _)
  }
}

type Small = Int where 0 <= it <= 4

test "any right-angled path is refused, or encloses the area that it reports" (
  stops: List<(Small, Small)>,
) {
  var corners = List<(Int, Int)>()
  for i, (x, y) in stops { corners.extend([(x, y), (stops[(i + 1) % stops.size].0, y)]) }
  outline = outline_of(corners) catch _ { return }
  var squares = 0
  for x in -1..6 {
    for y in -1..6 {
      if outline.covers(x, y) { squares += 1 }
    }
  }

  expect squares == outline.area() and squares > 0
}

// Most generated paths are refused, so this tries them all.
test "every loop of up to eight corners on a small grid is refused, or has its walls facing in" {
  var accepted = 0
  for code in 0..65_536 {
    stops = List.filled_by(4, i => ((code >> (4 * i)) & 3, (code >> (4 * i + 2)) & 3))
    var corners = List<(Int, Int)>()
    for i, (x, y) in stops { corners.extend([(x, y), (stops[(i + 1) % 4].0, y)]) }
    outline = outline_of(corners) catch _ { continue }
    accepted += 1
    expect outline.area() > 0
    expect outline.walls.all(wall => outline.contains(wall.frame().rect(0, 0, wall.length(), 1)))
  }

  expect accepted >= 1000
}
