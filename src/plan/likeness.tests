// Checks that a saved plan shows the room as it was listed, and the furniture as it was printed.
import ../geometry { Point, Rect }
import ../model/rules as model_rules
import ../model/world { Stretch, World }
import ../printed { Row, rows_of }
import ./drawn { Drawing, Measure, Position, Swing, numbers_in, rounded, wall_thickness }

const plan_size = 680  // The room's longer side is drawn this long.

// A drawing of a room that has these bounds. Their top left corner is drawn at `top_left`.
pub type Likeness { drawing: Drawing, bounds: Rect, top_left: Point }

pub fn Likeness.new(drawing: Drawing, bounds: Rect) -> Likeness {
  corners = drawing.outlines[0]
  (xs, ys) = (corners.map(at => at.x).sorted(), corners.map(at => at.y).sorted())
  Likeness { drawing, bounds, top_left: Point { x: xs[0], y: ys[0] } }
}

// ---- The scale ----

fn Likeness.longer_side(self) -> Int {
  max(@bounds.right - @bounds.left, @bounds.top - @bounds.bottom)
}

fn Likeness.length(self, millimetres: Int) -> Int {
  rounded(F64(millimetres * plan_size) / F64(@longer_side()))
}

fn Likeness.point(self, at: Point) -> Point {
  Point {
    x: @top_left.x + @length(at.x - @bounds.left),
    y: @top_left.y + @length(@bounds.top - at.y),
  }
}

fn Likeness.box(self, rect: Rect) -> Rect {
  Rect { left, bottom, right, top } = rect
  Rect.between(@point(Point { x: left, y: top }), @point(Point { x: right, y: bottom }))
}

// The place in the room that's drawn here, in half millimetres.
fn Likeness.place(self, at: Position) -> Point {
  halves = [at.x - F64(@top_left.x), at.y - F64(@top_left.y)].map(
    pixels => rounded(pixels * F64(2 * @longer_side()) / F64(plan_size))
  )
  Point { x: 2 * @bounds.left + halves[0], y: 2 * @bounds.top - halves[1] }
}

// Its edges count.
fn is_in_box(box: Rect, at: Point) -> Bool {
  box.left <= at.x <= box.right and box.bottom <= at.y <= box.top
}

// ---- Walls ----

pub fn Likeness.expect_walls(self, walls: [Stretch]) {
  expected = walls.map(wall => (@point(wall.start), @point(wall.end)))
  for corners in @drawing.outlines {
    sides = List.filled_by(corners.size, i => (corners[i], corners[(i + 1) % corners.size]))
    expect sides.size == expected.size and expected.all(wall => sides.has(wall))
  }

  // Each wall's length is either in the drawing or listed under it.
  measures = @drawing.measures.filter(measure => measure.subject is :wall)
  listed = @drawing.words().filter(words => words.starts_with("Wall from"))
  unlisted = walls.filter(
    wall => not listed.has("Wall from {wall.start} to {wall.end}: {wall.length()} long")
  )
  expect measures.size == unlisted.size and listed.size == walls.size - unlisted.size
  expect walls.size > 4 or listed.is_empty()
  for wall in unlisted {
    expect measures.count(measure => @is_length_of(wall, measure, walls)) == 1
  }
}

// The line runs from end to end of the wall, close by, and just outside it if the room is a
// rectangle. No other wall that it runs alongside is nearer.
fn Likeness.is_length_of(self, wall: Stretch, measure: Measure, walls: [Stretch]) -> Bool {
  (ends, (dx, dy)) = ([@point(wall.start), @point(wall.end)], wall.inward)
  offset = (ends[0].x - measure.from.x) * dx + (measure.from.y - ends[0].y) * dy
  moved = ends.map(at => Point { x: at.x - offset * dx, y: at.y + offset * dy })
  if moved != [measure.from, measure.to] or measure.millimetres() != wall.length() { return false }

  is_close = if walls.size == 4 { offset == 32 } else { wall_thickness < offset.abs() <= 40 }
  is_close and walls.all(other => {
    common = Rect.between(measure.from, measure.to).intersection(@box(other.strip(0)))
    (shared, gap) = (max(common.width(), common.height()), -min(common.width(), common.height()))
    shared <= 0 or gap >= offset.abs()
  })
}

// ---- Doors, windows and radiators ----

pub fn Likeness.expect_fixtures(self, world: World) {
  expect @drawing.boxes(:radiator) == world.radiators.map(radiator => @box(world.body_of(radiator)))

  clearances = world.windows.flat_map(window => model_rules.window_rects(world, window))
  panes = world.windows.map(window => @opening(world.stretch(window.site)))
  expect @drawing.boxes(:window) == clearances.map(rect => @box(rect)) + panes

  landings = world.doors
    .filter(door => door.opens is not :inward)
    .flat_map(door => model_rules.door_rects(world, door))
  doorways = world.doors.map(door => @opening(world.stretch(door.site)))
  expect @drawing.boxes(:door) == landings.map(rect => @box(rect)) + doorways

  swinging = world.doors.filter(door => door.opens is :inward)
  expect @drawing.swings.size == swinging.size
  for i, door in swinging {
    @expect_swing(@drawing.swings[i], world.stretch(door.site), model_rules.door_rects(world, door))
  }
}

// The gap in the wall that a door or a window fills.
fn Likeness.opening(self, stretch: Stretch) -> Rect {
  (end, (dx, dy)) = (@point(stretch.end), stretch.inward)
  outside = Point { x: end.x - dx * wall_thickness, y: end.y + dy * wall_thickness }
  Rect.between(@point(stretch.start), outside)
}

// Tries pixels all over the door's square, apart from those that rounding could put on either side
// of an edge. `in_view` is what the walls leave of that square.
fn Likeness.expect_swing(self, swing: Swing, doorway: Stretch, in_view: [Rect]) {
  square = doorway.strip(doorway.length())
  if in_view == [square] { expect swing.commands == @quarter_circle(doorway) }

  (hinge, radius) = (@point(doorway.start), @length(doorway.length()))
  edges = edges_of(swing, hinge, radius)
  boxes = in_view.map(rect => @box(rect))
  Rect { left, bottom, right, top } = @box(square)
  for x in left..right by 9 {
    for y in bottom..top by 9 {
      at = Point { x, y }
      is_on_edge = (distance(hinge, at) - radius).abs() <= 2
        or boxes.any(box => [box.left, box.right].has(x) or [box.bottom, box.top].has(y))
      is_swept = distance(hinge, at) < radius and boxes.any(box => is_in_box(box, at))
      expect is_on_edge or is_filled(edges, hinge, radius, at) == is_swept
    }
  }
}

// The commands of a swing that no wall cuts short. Its arc has to bulge away from the hinge, so it
// runs clockwise if the door shuts that way.
fn Likeness.quarter_circle(self, doorway: Stretch) -> List<List<Int>> {
  Stretch { start, end, inward } = doorway
  width = doorway.length()
  (hinge, shut, radius) = (@point(start), @point(end), @length(width))
  open = @point(Point { x: start.x + inward.0 * width, y: start.y + inward.1 * width })
  sweep = max(turn(hinge, open, shut).sign(), 0)
  [[hinge.x, hinge.y], [open.x, open.y], [radius, radius, 0, 0, sweep, shut.x, shut.y]]
}

// This is positive if the three points go round clockwise on the page.
fn turn(a: Point, b: Point, c: Point) -> Int {
  (b.x - a.x) * (c.y - a.y) - (b.y - a.y) * (c.x - a.x)
}

fn distance(a: Point, b: Point) -> Int { ((a.x - b.x).pow(2) + (a.y - b.y).pow(2)).isqrt() }

data Edge { from: Point, to: Point, is_arc: Bool }

// The path has to start at the hinge and end there, and each of its arcs has to go round it.
fn edges_of(swing: Swing, hinge: Point, radius: Int) -> List<Edge> {
  Swing { commands, is_closed } = swing
  expect commands[0] == [hinge.x, hinge.y] and is_closed
  var edges = List<Edge>(), from = hinge
  for numbers in commands[1..] + [commands[0]] {
    to = Point { x: numbers[numbers.size - 2], y: numbers[numbers.size - 1] }
    is_arc = numbers.size > 2
    if is_arc {
      expect numbers[..5] == [radius, radius, 0, 0, max(turn(hinge, from, to).sign(), 0)]
      expect [from, to].all(end => (distance(hinge, end) - radius).abs() <= 2)
    }

    edges.push(Edge { from, to, is_arc })
    from = to
  }

  edges
}

// A pixel is filled if it's inside the path's corners, or between an arc and its chord.
fn is_filled(edges: [Edge], hinge: Point, radius: Int, at: Point) -> Bool {
  crossings = edges.count(
    edge => (edge.from.y <= at.y) != (edge.to.y <= at.y)
      and (turn(edge.from, edge.to, at) > 0) == (edge.from.y < edge.to.y)
  )
  is_past_chord = edges.any(
    edge => edge.is_arc and turn(edge.from, edge.to, at) * turn(edge.from, edge.to, hinge) <= 0
  )
  crossings % 2 == 1 or (is_past_chord and distance(hinge, at) < radius)
}

// ---- Furniture and standing space ----

pub fn Likeness.expect_furniture(self, rows: [Row]) {
  expect @drawing.boxes(:furniture) == rows.map(row => @box(row.body))
  for row in rows {
    [number, name, size, ..] = row.cells else panic("a row has seven cells")
    label = @drawing.texts.filter(text => text.is_centred and is_in_box(@box(row.body), text.at))
    expect label.size > 0 and label[0].words == number
    expect label[1..].all(line => line.words == name or size.starts_with("{line.words} x"))
  }

  spaces = rows.flat_map(row => row.spaces)
  expect @drawing.boxes(:standing) == spaces.map(space => @box(space.rect))
  measures = @drawing.measures.filter(measure => measure.subject is :space)
  expect measures.size == spaces.size
  for i, space in spaces {
    (box, Measure { from, to, .. }) = (@box(space.rect), measures[i])
    expect measures[i].millimetres() == space.reach and is_in_box(box, from) and is_in_box(box, to)
    expect ((to.x - from.x).abs(), (to.y - from.y).abs())
      == if space.toward.0 == 0 { (0, box.height()) } else { (box.width(), 0) }
  }
}

// ---- The route ----

pub fn Likeness.expect_route(self, world: World, rows: [Row]) {
  centres = @drawing.route.map(stop => @place(stop))
  keys = @drawing.words().filter(words => words.ends_with(" mm route"))
  if rows.is_empty() or world.route_width() is none {
    expect centres.is_empty() and keys.is_empty()
    return
  }

  expect keys == ["{world.route_width() else 0} mm route"]
  spaces = rows.flat_map(row => row.spaces).map(space => space.rect)
  expect model_rules.lets_through(world, centres, rows.map(row => row.body), spaces)
  expect @drawing.dots.size == world.doors.size + spaces.size
  expect @drawing.dots.all(dot => centres.has(@place(dot.centre)))
}

// ---- Words ----

// The heading and the table are the report's.
pub fn Likeness.expect_words(self, report: Str) {
  (texts, rows) = (@drawing.words(), rows_of(report))
  expect texts[0] == report.lines()[0]
  note = texts.find_where(text => text.starts_with("In millimetres.")) else panic("there's a note")
  expect numbers_in(texts[note]) == [@bounds.left, @bounds.bottom]

  // The table is written a column at a time, each under its header.
  cells = texts[note + 1..].filter(text => not text.starts_with("Wall from"))
  columns = cells.chunks(rows.size + 1).map(column => copy column[1..])
  expect columns
    == List.filled_by(rows.first()?.cells.size else 0, i => rows.map(row => row.cells[i]))
}
