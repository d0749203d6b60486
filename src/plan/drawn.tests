// Reads a saved plan back from its SVG, using none of the code that draws it. All sizes are in
// pixels. The page's y runs down, so a box has its upper edge in `bottom`.
import ../geometry { Point, Rect }
import ../printed { number }

// A wall is drawn this far out from the floor.
pub const wall_thickness = 9

pub data Drawing {
  page: Rect,
  outlines: List<List<Point>> = [],  // The corners of the walls, and those of the floor.
  patches: List<Patch> = [],
  swings: List<Swing> = [],
  route: List<Position> = [],
  dots: List<Dot> = [],
  texts: List<Writing> = [],  // These are all but the measures' numbers.
  measures: List<Measure> = [],
}

// A filled rectangle. Whatever has a higher `layer` is drawn over it.
pub data Patch { box: Rect, paint: Paint, layer: Size }

pub table Paint | fill: Str {
  furniture     | "#e9d8b8"
  standing      | "#d5efd9"
  door          | "#fbe3d3"
  window        | "#dcecfa"
  radiator      | "#f2c4c4"
  background    | "#fdfcf9"
}

// A door's swing has the numbers of each command in its path: a move, and then lines and arcs.
pub data Swing { commands: List<List<Int>>, is_closed: Bool }

// The route isn't rounded to whole pixels.
pub data Position { x: F64, y: F64 }
pub data Dot { centre: Position, radius: Int, layer: Size }

// `at` is the start of its baseline, or the middle if it's centred. `box` is what its letters
// cover.
pub data Writing { words: Text, at: Point, size: Int, is_centred: Bool, box: Rect, layer: Size }

// A line with a tick at each end, and a length written along it. Its colour says what it measures.
pub data Measure { from: Point, to: Point, subject: Subject, number: Writing }

pub table Subject | stroke: Str {
  wall            | "#26303a"
  space           | "#3d8b50"
}

pub fn read(svg: Str) -> Drawing {
  lines = svg.lines().map(line => line.replace("'", "\""))
  header = lines.first_where(line => line.starts_with("<svg")) else panic("it's an SVG file")
  [left, bottom, right, top] = numbers_in(attribute(header, "viewBox")) else panic("it has a size")
  font_size = number(attribute(header, "font-size"))

  var drawing = Drawing { page: Rect { left, bottom, right, top } }
  for layer, line in lines {
    match line.cut(' ').0 {
      "<polygon" => drawing.outlines.push(positions_of(line).map(corner => corner.pixel()))
      "<polyline" => drawing.route.extend(positions_of(line))
      "<circle" => drawing.dots.push(dot_of(line, layer))
      "<text" => drawing.texts.push(writing_of(line, font_size, layer))
      "<g" => drawing.measures.push(measure_of(lines[layer - 1], line, font_size, layer))
      "<rect" if attribute(line, "fill") != "white" => drawing.patches.push(patch_of(line, layer))
      "<path" if attribute(line, "fill") == Paint.door.fill => drawing.swings.push(swing_of(line))
      else => {}
    }
  }

  // No measure's line is without its number.
  expect drawing.measures.size
    == lines.count(line => line.starts_with("<path") and attribute(line, "fill") == "none")
  drawing
}

// The last box of each paint is in the key, and is left out.
pub fn Drawing.boxes(self, paint: Paint) -> List<Rect> {
  require paint is not :background

  boxes = @patches.filter(patch => patch.paint == paint).map(patch => patch.box)
  copy boxes[..boxes.size - 1]
}

// These hide the route where it passes behind a number.
pub fn Drawing.backgrounds(self) -> List<Patch> {
  @patches.filter(patch => patch.paint is :background)
}

pub fn Drawing.words(self) -> List<Text> { @texts.map(text => text.words) }

pub fn Position.pixel(self) -> Point { Point { x: rounded(@x), y: rounded(@y) } }

pub fn Dot.box(self) -> Rect { square_round(@centre.pixel(), @radius) }

pub fn Measure.millimetres(self) -> Int { number(@number.words) }

// What its line covers.
pub fn Measure.line(self) -> Rect { Rect.between(@from, @to).grown(1) }

// What its line and its two ticks cover.
pub fn Measure.strokes(self) -> [Rect; 3] {
  [@line(), square_round(@from, 4), square_round(@to, 4)]
}

fn square_round(centre: Point, reach: Int) -> Rect { Rect.between(centre, centre).grown(reach) }

// They may share an edge.
pub fn is_within(inner: Rect, outer: Rect) -> Bool { outer.intersection(inner) == inner }

pub fn rounded(value: F64) -> Int { (value + 0.5).floor().to_int() else panic("it's finite") }

fn patch_of(line: Str, layer: Size) -> Patch {
  (left, bottom) = (number(attribute(line, "x")), number(attribute(line, "y")))
  (width, height) = (number(attribute(line, "width")), number(attribute(line, "height")))
  paint = Paint.all.first_where(known => known.fill == attribute(line, "fill"))
    else panic("a rectangle has an unknown colour")
  Patch { box: Rect { left, bottom, right: left + width, top: bottom + height }, paint, layer }
}

fn swing_of(line: Str) -> Swing {
  path = attribute(line, "d")
  commands = path.replace("A", "L").split('L').map(command => numbers_in(command))
  Swing { commands, is_closed: path.ends_with("Z") }
}

fn dot_of(line: Str, layer: Size) -> Dot {
  centre = Position { x: decimal(attribute(line, "cx")), y: decimal(attribute(line, "cy")) }
  Dot { centre, radius: number(attribute(line, "r")), layer }
}

fn positions_of(line: Str) -> List<Position> {
  attribute(line, "points").words().map(pair => {
    (x, some(y)) = pair.cut(',') else panic("a point has an x and a y")
    Position { x: decimal(x), y: decimal(y) }
  })
}

fn writing_of(line: Str, default_size: Int, layer: Size) -> Writing {
  words = line.cut_text("</text>").0.cut_last('>').1 else panic("the words follow a tag")
  at = Point { x: number(attribute(line, "x")), y: number(attribute(line, "y")) }
  size = attribute(line, "font-size").to_int() else default_size
  is_centred = attribute(line, "text-anchor") == "middle"
  Writing { words, at, size, is_centred, box: letters_box(words, at, size, is_centred), layer }
}

// The viewer chooses the font, so this is an estimate, rounded outward. A character is 0.7 of the
// font's size high and 0.6 of it wide, except that a W is as wide as the size.
fn letters_box(words: Str, at: Point, size: Int, is_centred: Bool) -> Rect {
  half = (size * (6 * words.char_count() + 4 * words.count("W"))).ceil_div(20)
  left = if is_centred { at.x - half } else { at.x }
  Rect { left, bottom: at.y - (7 * size).ceil_div(10), right: left + 2 * half, top: at.y }
}

// The number is in a group, which moves it, and may turn it to read upward.
fn measure_of(path: Str, group: Str, default_size: Int, layer: Size) -> Measure {
  [x1, y1, x2, y2, ..] = numbers_in(attribute(path, "d")) else panic("a measure has a line")
  subject = Subject.all.first_where(known => known.stroke == attribute(path, "stroke"))
    else panic("a measure has an unknown colour")

  text = writing_of(group, default_size, layer)
  Rect { left, bottom, right, top } = text.box
  box = Rect.between(on_page(group, left, bottom), on_page(group, right, top))
  Measure {
    from: Point { x: x1, y: y1 },
    to: Point { x: x2, y: y2 },
    subject,
    number: Writing { ..text, at: on_page(group, text.at.x, text.at.y), box },
  }
}

fn on_page(group: Str, x: Int, y: Int) -> Point {
  match numbers_in(attribute(group, "transform")) {
    [dx, dy, 0] => Point { x: dx + x, y: dy + y }
    [dx, dy, -90] => Point { x: dx + y, y: dy - x }
    else => panic("a number is level or upright")
  }
}

// It's empty if the line has no such attribute.
fn attribute(line: Str, name: Str) -> Text { (line.cut_text(" {name}=\"").1 else "").cut('"').0 }

const separators = ascii_set(" ,()")

pub fn numbers_in(text: Str) -> List<Int> {
  text.split_in(separators).filter_map(word => word.to_int())
}

fn decimal(text: Str) -> F64 { text.to_float() else panic("expected a decimal") }
