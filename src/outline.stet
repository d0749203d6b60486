// The walls of a room, and what lies inside them.
part proofs/outline

import ./geometry { Coordinate, Direction, Frame, Point, Rect }

// The room is on your left as you walk from `start` to `end`.
pub data Wall { start: Point, end: Point } where (start.x == end.x) != (start.y == end.y)

pub fn Wall.direction(self) -> Direction {
  if @start.x == @end.x {
    if @start.y < @end.y { :up } else { :down }
  } else {
    if @start.x < @end.x { :right } else { :left }
  }
}

pub fn Wall.length(self) -> Int { @start.distance_to(@end, @direction()) }

pub spec fn Wall.exact_length(self) -> Int { (@end.x - @start.x).abs() + (@end.y - @start.y).abs() }

// This frame runs along the wall from its start, and faces into the room.
pub fn Wall.frame(self) -> Frame {
  Frame { origin: @start, facing: @direction().anticlockwise() }
}

// The millimetre just behind it.
pub fn Wall.backing(self) -> Rect { @frame().rect(0, -1, @length(), 1) }

pub fn Wall.has(self, point: Point) -> Bool {
  line = @line()
  line.left <= point.x <= line.right and line.bottom <= point.y <= line.top
}

fn Wall.ends_are_coordinates(self) -> Bool {
  [@start.x, @start.y, @end.x, @end.y].all(number => Coordinate.of(number) is not none)
}

fn Wall.line(self) -> Rect { Rect.between(@start, @end) }

fn Wall.touches(self, other: Wall) -> Bool {
  common = @line().intersection(other.line())
  common.left <= common.right and common.bottom <= common.top
}

// A wall that only runs along the rectangle's edge doesn't cut it.
pub fn Wall.cuts(self, rect: Rect) -> Bool {
  line = @line()
  line.left < rect.right
    and rect.left < line.right
    and line.bottom < rect.top
    and rect.bottom < line.top
}

// Whether you'd cross this wall by going straight left from the square millimetre at x, y.
fn Wall.is_left_of(self, x: Int, y: Int) -> Bool {
  @start.x <= x and (@start.y <= y) != (@end.y <= y)
}

pub type Outline { pub readonly walls: List<Wall> }
  where is_loop(walls), walls.all(wall => wall.ends_are_coordinates())
  claim every wall in @walls { is_boundary(@walls, wall.frame(), wall.exact_length()) }

// All along this stretch, the room is in front of the frame and isn't behind it.
pub spec fn is_boundary(walls: [Wall], frame: Frame, width: Int) -> Bool {
  every x: Int, y: Int {
    if 0 <= frame.across_to(x, y) < width and -1 <= frame.forward_to(x, y) <= 0 {
      encloses(walls, x, y) == (frame.forward_to(x, y) == 0)
    }
  }
}

fn is_loop(walls: [Wall]) -> Bool {
  walls.size > 0
    and walls[walls.size - 1].end == walls[0].start
    and every i in 1..walls.size { walls[i - 1].end == walls[i].start }
}

pub type OutlineError = too_few_corners | slanted(Point, Point) | touches_itself(Wall, Wall)

pub OutlineError is Shown {
  fn text(self) -> Text {
    match self {
      :too_few_corners => "the outline needs at least four corners"
      :slanted(start, end) => "the wall from {start} to {end} is slanted, and must run along x or y"
      :touches_itself(a, b) =>
        "the wall from {a.start} to {a.end} runs into the wall from {b.start} to {b.end}"
    }
  }
}

// The corners may go round either way. One that's repeated, or that lies part of the way along a
// straight wall, is dropped.
pub fn Outline.new(corners: [Point]) -> Outline {
  var walls = straight_walls(corners)
  if walls.size < 4 { fail OutlineError.too_few_corners }
  for i, wall in walls {
    for j in i + 1..walls.size {
      are_neighbours = j == i + 1 or (i == 0 and j == walls.size - 1)
      doubles_back = wall.direction() == walls[j].direction().opposite()
      if wall.touches(walls[j]) and (doubles_back or not are_neighbours) {
        fail OutlineError.touches_itself(wall, walls[j])
      }
    }
  }

  if signed_area(walls) < 0 {
    walls = walls.reversed().map(wall => Wall { start: wall.end, end: wall.start })
  }

  // Any loop that keeps clear of itself passes this. It's checked since that isn't proved.
  if not (is_loop(walls) and walls.all(wall => faces_in(walls, wall))) {
    panic("a wall faces out of the room")
  }

  Outline { walls }
}

fn faces_in(walls: [Wall], wall: Wall) -> Bool {
  proved require is_loop(walls)
  claim if result { is_boundary(walls, wall.frame(), wall.exact_length()) }

  side_of(walls, wall.frame().rect(0, 0, wall.length(), 1)) is :inside
    and side_of(walls, wall.backing()) is :outside
}

fn straight_walls(corners: [Point]) -> List<Wall> {
  var walls = List<Wall>()
  for i, start in corners {
    end = corners[(i + 1) % corners.size]
    if start == end { continue }
    direction = start.direction_to(end) else fail OutlineError.slanted(start, end)
    if walls.last() is some(last) and last.direction() == direction {
      walls[walls.size - 1] = Wall { start: last.start, end }
    } else {
      walls.push(Wall { start, end })
    }
  }

  // The list of corners may have begun part of the way along a wall.
  if walls.last() is some(last) and last.direction() == walls[0].direction() {
    walls[0] = Wall { start: last.start, end: walls[0].end }
    walls.truncate(walls.size - 1)
  }

  walls
}

// This is positive if the walls go round anticlockwise.
fn signed_area(walls: [Wall]) -> Int {
  walls.sum(wall => wall.start.x * (wall.end.y - wall.start.y))
}

// In square millimetres.
pub fn Outline.area(self) -> Int { signed_area(@walls) }

pub fn Outline.bounds(self) -> Rect {
  claim every x: Int, y: Int {
    if @covers(x, y) { result.covers(x, y) }
  }

  var bounds = @walls[0].line()
  for wall in @walls { bounds = bounds.including(wall.end) }

  // Each wall starts where the one before it ends, so the bounds hold the starts too.
  prove every i, wall in @walls {
    is_within(bounds, wall.start) and is_within(bounds, wall.end)
  } by {
    prove i == 0 or @walls[i - 1].end == wall.start
  }

  prove every x: Int, y: Int {
    if not bounds.covers(x, y) { not @covers(x, y) }
  } by {
    crossings_beyond(@walls, bounds, x, y, @walls.size)
  }

  bounds
}

pub fn Outline.covers(self, x: Int, y: Int) -> Bool { encloses(@walls, x, y) }

// A square millimetre is inside if the way out to its left crosses an odd number of walls.
fn encloses(walls: [Wall], x: Int, y: Int) -> Bool {
  walls.count(wall => wall.is_left_of(x, y)) % 2 == 1
}

pub fn Outline.contains(self, rect: Rect) -> Bool {
  claim result == every x: Int, y: Int {
    if rect.covers(x, y) { @covers(x, y) }
  }

  if rect.is_empty() { return true }
  proof cut_has_both_sides(self, rect)
  side_of(@walls, rect) is :inside
}

pub fn Outline.excludes(self, rect: Rect) -> Bool {
  claim result == every x: Int, y: Int {
    if rect.covers(x, y) { not @covers(x, y) }
  }

  if rect.is_empty() { return true }
  proof cut_has_both_sides(self, rect)
  side_of(@walls, rect) is :outside
}

type Side = inside | outside | cut

fn side_of(walls: [Wall], rect: Rect) -> Side {
  proved require is_loop(walls) and not rect.is_empty()
  claim (result is :cut) == walls.any(wall => wall.cuts(rect))
  claim result is :cut or every x: Int, y: Int {
    if rect.covers(x, y) { encloses(walls, x, y) == (result is :inside) }
  }

  if walls.any(wall => wall.cuts(rect)) { return :cut }
  prove every x: Int, y: Int {
    if rect.covers(x, y) {
      encloses(walls, x, y) == encloses(walls, rect.left, rect.bottom)
    }
  } by {
    crossings_agree(walls, rect, x, y, walls.size)
  }

  if encloses(walls, rect.left, rect.bottom) { :inside } else { :outside }
}
