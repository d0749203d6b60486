// Where the room's millimetres fall on the plan's page, and how much of it text takes up. Numbers
// that place things on the page are in pixels.
import unicode
import ../geometry { Direction, Frame, Point, Rect }

pub const plan_size = 680  // The room's longer side is drawn this long.
pub const margin = 30
pub const border = 60  // This surrounds the room, and holds its walls and their measurements.
pub const wall_thickness = 9
pub const font_size = 13
pub const char_width = 8  // This is generous for that font.
pub const digit_height = 10

// A part of the page. `bottom` is the lesser y, as in any Rect. But the page's y runs down, so
// `bottom` is the edge that's seen uppermost, and `top` is the lowest.
pub type PixelRect = Rect

// The room's bounds begin `top` pixels down the page.
pub data Page { bounds: Rect, top: Int }

pub fn Page.pixels(self, millimetres: Int) -> Int { @scale(F64(millimetres)) }

fn Page.scale(self, millimetres: F64) -> Int {
  (@exact(millimetres) + 0.5).floor().to_int() else panic("a room has a size")
}

fn Page.exact(self, millimetres: F64) -> F64 {
  millimetres * F64(plan_size) / F64(max(@bounds.width(), @bounds.height()))
}

pub fn Page.point(self, point: Point) -> Point { @at(F64(point.x), F64(point.y)) }

// The pixel that's nearest to a place in the room.
pub fn Page.at(self, x: F64, y: F64) -> Point {
  Point {
    x: margin + border + @scale(x - F64(@bounds.left)),
    y: @top + @scale(F64(@bounds.top) - y),
  }
}

// As `at`, but not rounded to a pixel.
pub fn Page.exactly_at(self, x: F64, y: F64) -> (F64, F64) {
  (F64(margin + border) + @exact(x - F64(@bounds.left)), F64(@top) + @exact(F64(@bounds.top) - y))
}

// A door's arc may meet a wall part of the way through a millimetre.
pub fn Page.point_in(self, frame: Frame, across: F64, forward: F64) -> Point {
  @at(
    F64(frame.origin.x) + F64(frame.across().dx) * across + F64(frame.facing.dx) * forward,
    F64(frame.origin.y) + F64(frame.across().dy) * across + F64(frame.facing.dy) * forward,
  )
}

// A point on the plan, moved by some pixels in one of the room's directions.
pub fn Page.near(self, point: Point, direction: Direction, pixels: Int) -> Point {
  at = @point(point)
  Point { x: at.x + direction.dx * pixels, y: at.y - direction.dy * pixels }
}

pub fn Page.box(self, rect: Rect) -> PixelRect {
  Rect.between(
    @point(Point { x: rect.left, y: rect.top }),
    @point(Point { x: rect.right, y: rect.bottom }),
  )
}

// The room and its border.
pub fn Page.area(self) -> PixelRect { @box(@bounds).grown(border) }

pub fn text_width(text: Str) -> Int { unicode.display_width(text) * char_width }
