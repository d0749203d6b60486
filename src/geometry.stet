// Points and rectangles on a floor plan, in whole millimetres. x runs to the right, and y runs up.

// A kilometre is far beyond any room, and keeps areas and squared distances within an Int.
const max_millimetres = 1_000_000

// Any two coordinates are within a Length of each other.
pub type Coordinate = Int where -max_millimetres / 2 <= it <= max_millimetres / 2
pub type Length = Int where 1 <= it <= max_millimetres
pub type Gap = Int where 0 <= it <= max_millimetres

pub table Direction | dx: Int | dy: Int {
  up                | 0       | 1
  right             | 1       | 0
  down              | 0       | -1
  left              | -1      | 0
}

pub table Direction.clockwise(self) -> Direction {
  :up    => :right
  :right => :down
  :down  => :left
  :left  => :up
}

pub fn Direction.opposite(self) -> Direction { @clockwise().clockwise() }

pub fn Direction.anticlockwise(self) -> Direction { @opposite().clockwise() }

pub fn Direction.is_horizontal(self) -> Bool { self is :left | :right }

pub data Point { x: Int, y: Int }

pub Point is Shown {
  fn text(self) -> Text { "[{@x}, {@y}]" }
}

// Returns none for the same point, and for one that's off at a slant.
pub fn Point.direction_to(self, other: Point) -> Direction? {
  if (@x == other.x) == (@y == other.y) { return none }
  Direction.all.first_where(direction => @distance_to(other, direction) > 0)
}

pub fn Point.moved(self, direction: Direction, distance: Int) -> Point {
  match direction {
    :up => Point { x: @x, y: @y + distance }
    :right => Point { x: @x + distance, y: @y }
    :down => Point { x: @x, y: @y - distance }
    :left => Point { x: @x - distance, y: @y }
  }
}

// How far `other` is beyond this point in a direction. It's negative if `other` is behind.
pub fn Point.distance_to(self, other: Point, direction: Direction) -> Int {
  match direction {
    :up => other.y - @y
    :right => other.x - @x
    :down => @y - other.y
    :left => @x - other.x
  }
}

// A rectangle whose sides have met or crossed is empty, and overlaps nothing.
pub data Rect { left: Int, bottom: Int, right: Int, top: Int }

pub fn Rect.between(a: Point, b: Point) -> Rect {
  Rect { left: min(a.x, b.x), bottom: min(a.y, b.y), right: max(a.x, b.x), top: max(a.y, b.y) }
}

// Claims speak of the floor one square millimetre at a time, each named by its lower left corner.
pub spec fn Rect.covers(self, x: Int, y: Int) -> Bool {
  @left <= x < @right and @bottom <= y < @top
}

pub fn Rect.has(self, point: Point) -> Bool {
  @left <= point.x < @right and @bottom <= point.y < @top
}

pub fn Rect.width(self) -> Int { @right - @left }

pub fn Rect.height(self) -> Int { @top - @bottom }

pub fn Rect.is_empty(self) -> Bool { @left >= @right or @bottom >= @top }

pub fn Rect.centre(self) -> Point {
  Point { x: @left + @width() / 2, y: @bottom + @height() / 2 }
}

pub fn Rect.area(self) -> Int {
  if @is_empty() { 0 } else { @width() * @height() }
}

pub fn Rect.moved(self, direction: Direction, distance: Int) -> Rect {
  low = Point { x: @left, y: @bottom }.moved(direction, distance)
  high = Point { x: @right, y: @top }.moved(direction, distance)
  Rect { left: low.x, bottom: low.y, right: high.x, top: high.y }
}

pub fn Rect.grown(self, margin: Int) -> Rect {
  Rect {
    left: @left - margin,
    bottom: @bottom - margin,
    right: @right + margin,
    top: @top + margin,
  }
}

pub fn Rect.including(self, point: Point) -> Rect {
  Rect {
    left: min(@left, point.x),
    bottom: min(@bottom, point.y),
    right: max(@right, point.x),
    top: max(@top, point.y),
  }
}

// The smallest rectangle that holds both.
pub fn Rect.spanning(self, other: Rect) -> Rect {
  Rect {
    left: min(@left, other.left),
    bottom: min(@bottom, other.bottom),
    right: max(@right, other.right),
    top: max(@top, other.top),
  }
}

pub fn Rect.intersection(self, other: Rect) -> Rect {
  Rect {
    left: max(@left, other.left),
    bottom: max(@bottom, other.bottom),
    right: min(@right, other.right),
    top: min(@top, other.top),
  }
}

// Rectangles that only touch don't overlap.
pub fn Rect.overlaps(self, other: Rect) -> Bool {
  claim result == any x: Int, y: Int { @covers(x, y) and other.covers(x, y) }

  common = @intersection(other)
  prove common.is_empty()
    or (@covers(common.left, common.bottom) and other.covers(common.left, common.bottom))

  not common.is_empty()
}

// They overlap, or share some of an edge. Meeting at a corner isn't enough.
pub fn Rect.adjoins(self, other: Rect) -> Bool {
  claim result == @is_close_to(other)

  common = @intersection(other)
  min(common.width(), common.height()) >= 0 and max(common.width(), common.height()) > 0
}

pub spec fn Rect.is_close_to(self, other: Rect) -> Bool {
  width = min(@right, other.right) - max(@left, other.left)
  height = min(@top, other.top) - max(@bottom, other.bottom)
  min(width, height) >= 0 and max(width, height) > 0
}

// One stands on the other, and together they make a rectangle.
pub fn Rect.is_stacked_with(self, other: Rect) -> Bool {
  @left == other.left and @right == other.right and (@top == other.bottom or @bottom == other.top)
}

// What's below, above and to each side of a hole that overlaps it. Some of those may be empty.
pub fn Rect.around(self, hole: Rect) -> [Rect; 4] {
  claim every x: Int, y: Int {
    if @covers(x, y) and not hole.covers(x, y) {
      any part in result { part.covers(x, y) }
    }
  }

  common = @intersection(hole)
  [
    Rect { ..self, top: common.bottom },
    Rect { ..self, bottom: common.top },
    Rect { ..common, left: @left, right: common.left },
    Rect { ..common, left: common.right, right: @right },
  ]
}

// Of the points that it has, the nearest to this one.
pub fn Rect.nearest(self, point: Point) -> Point {
  require not @is_empty()

  Point { x: point.x.clamp(@left, @right - 1), y: point.y.clamp(@bottom, @top - 1) }
}

// Where something stands, and which way it's turned. Its own measurements start at `origin`, which
// is one of its back corners, and run across its back and forward from it.
pub data Frame { origin: Point, facing: Direction, is_mirrored: Bool = false }

pub fn Frame.across(self) -> Direction {
  if @is_mirrored { @facing.anticlockwise() } else { @facing.clockwise() }
}

pub fn Frame.moved(self, direction: Direction, distance: Int) -> Frame {
  Frame { ..self, origin: @origin.moved(direction, distance) }
}

pub fn Frame.point(self, across: Int, forward: Int) -> Point {
  @origin.moved(@across(), across).moved(@facing, forward)
}

// The rectangle that starts at a point of this frame, and has this width across and depth forward.
pub fn Frame.rect(self, across: Int, forward: Int, width: Int, depth: Int) -> Rect {
  require width >= 0 and depth >= 0
  claim every x: Int, y: Int {
    result.covers(x, y)
      == (across <= @across_to(x, y) < across + width
        and forward <= @forward_to(x, y) < forward + depth)
  }

  Rect.between(@point(across, forward), @point(across + width, forward + depth))
}

// How far across, and how far forward, a square millimetre begins.
pub spec fn Frame.across_to(self, x: Int, y: Int) -> Int { square_offset(@origin, @across(), x, y) }

pub spec fn Frame.forward_to(self, x: Int, y: Int) -> Int { square_offset(@origin, @facing, x, y) }

spec fn square_offset(origin: Point, direction: Direction, x: Int, y: Int) -> Int {
  match direction {
    :up => y - origin.y
    :right => x - origin.x
    :down => origin.y - (y + 1)
    :left => origin.x - (x + 1)
  }
}
