import random
import ./assessment { assess }
import ./furniture { Space }
import ./model/bridge { assess_world }
import ./model/generator { Layout, random_world }
import ./model/rules as model_rules
import ./model/world { Stretch, World }
import ./outline { OutlineError }
import ./plan/drawn { is_within }
import ./plan/legibility { expect_legible }
import ./printed { Row, number, rows_of }
import ./room as rooms
import ./samples { back_bedroom, bare_room, bedrooms, box_room, rect, set_of }
import ./search { Limits }

// The longer side is 3400 mm, so a pixel is 5 mm. The room's top left corner is at 90, 110.
const listing = """
  \{
    "name": "Tom & Jo's <room>",
    "outline": [[0, 0], [3400, 0], [3400, 1000], [0, 1000]],
    "doors": [\{"hinge": [3400, 0], "latch": [2600, 0], "opens": "inward"}],
    "windows": [\{"from": [1500, 1000], "to": [2500, 1000], "sill": 900}],
    "radiators": [\{"from": [1500, 0], "to": [2000, 0], "depth": 100}]
  }
  """

const sets = """
  \{"sets": [\{"description": "study", "items": [
    \{"name": "Desk", "width": 1200, "depth": 500, "height": 750, "space": \{"front": 450}}
  ]}]}
  """

fn plan_of(room_json: Str) -> Text {
  draw(assess(rooms.read(room_json), furniture.read(sets), Limits { grid: 50, steps: 100_000 }))
}

test "everything is drawn to scale, where it stands" {
  svg = plan_of(listing)
  drawing = drawn.read(svg)
  expect svg.contains(`points="90,310 770,310 770,110 90,110"`)
  expect drawing.boxes(:furniture).has(rect(90, 210, 330, 310))
  expect drawing.boxes(:standing).has(rect(90, 120, 330, 210))
  expect drawing.boxes(:window).has(rect(390, 110, 590, 230))
  expect drawing.boxes(:radiator).has(rect(390, 290, 490, 310))
  expect svg.contains("M 770 310 L 770 150 A 160 160 0 0 0 610 310 Z")

  sliding = drawn.read(plan_of(listing.replace("inward", "sliding")))
  expect sliding.boxes(:door).has(rect(610, 190, 770, 310))
}

test "the walls, the furniture and the standing space are measured" {
  for text in ["3400", "1000", "1200 x 500", "450", "0 to 1200", "0 to 500"] {
    expect plan_of(listing).contains(">{text}</text>")
  }
}

test "names are escaped" {
  svg = plan_of(listing)
  expect svg.contains("Tom &amp; Jo") and svg.contains("&lt;room&gt;: study")
}

// A plan as it's read back from its SVG. Where the room's bounds are drawn gives the scale.
data Drawing { lines: List<Text>, bounds: Rect, top_left: Point }

fn attribute(line: Str, name: Str) -> Text {
  "{(line.replace("'", "\"").cut_text(" {name}=\"").1 else "").cut('"').0}"
}

fn numbers_in(text: Str) -> List<Int> {
  text.replace(",", " ").words().filter_map(word => word.to_int())
}

fn words_of(line: Str) -> Text { "{line.cut_text("</text>").0.cut_last('>').1 else ""}" }

fn points_of(polygon: Str) -> List<Point> {
  numbers_in(attribute(polygon, "points")).chunks(2).map(pair => Point { x: pair[0], y: pair[1] })
}

fn Drawing.read(svg: Str, bounds: Rect) -> Drawing {
  lines = svg.lines().map(line => "{line}")
  corners = points_of(lines.first_where(line => line.starts_with("<polygon")) else "")
  top_left = Point {
    x: corners.map(at => at.x).sorted()[0],
    y: corners.map(at => at.y).sorted()[0],
  }

  Drawing { lines, bounds, top_left }
}

fn Drawing.length(self, millimetres: Int) -> Int {
  longest = max(@bounds.right - @bounds.left, @bounds.top - @bounds.bottom)
  (F64(millimetres * plan_size) / F64(longest) + 0.5).floor().to_int() else panic("it's finite")
}

fn Drawing.point(self, x: Int, y: Int) -> Point {
  Point { x: @top_left.x + @length(x - @bounds.left), y: @top_left.y + @length(@bounds.top - y) }
}

// A box on the page is its x, y, width and height.
fn Drawing.box(self, rect: Rect) -> List<Int> {
  (first, last) = (@point(rect.left, rect.top), @point(rect.right, rect.bottom))
  [first.x, first.y, last.x - first.x, last.y - first.y]
}

// The gap in the wall that a door or a window fills.
fn Drawing.opening(self, stretch: Stretch) -> List<Int> {
  var box = @box(stretch.strip(0))
  (x, y) = stretch.inward
  box[if x == 0 { 3 } else { 2 }] = wall_thickness
  if x == 1 { box[0] -= wall_thickness }
  if y == -1 { box[1] -= wall_thickness }
  box
}

// The last box of each tint is in the key, and is left out.
fn Drawing.boxes(self, tint: Tint) -> List<List<Int>> {
  rects = @lines.filter(line => line.starts_with("<rect") and attribute(line, "fill") == tint.fill)
  rects[..rects.size - 1].map(
    line => ["x", "y", "width", "height"].map(name => number(attribute(line, name)))
  )
}

// Each measure's two ends, and the length that's written on it.
fn Drawing.measures(self, colour: Str) -> List<(Point, Point, Int)> {
  var measures = List<(Point, Point, Int)>()
  for i, line in @lines {
    if attribute(line, "fill") != "none" or attribute(line, "stroke") != colour { continue }
    [x1, y1, x2, y2, ..] = numbers_in(attribute(line, "d")) else continue
    measures.push((Point { x: x1, y: y1 }, Point { x: x2, y: y2 }, number(words_of(@lines[i + 1]))))
  }

  measures
}

fn Drawing.expect_walls(self, walls: [Stretch]) {
  expected = walls.map(wall => (@point(wall.start.x, wall.start.y), @point(wall.end.x, wall.end.y)))
  for polygon in @lines.filter(line => line.starts_with("<polygon")) {
    corners = points_of(polygon)
    drawn = List.filled_by(corners.size, i => (corners[i], corners[(i + 1) % corners.size]))
    expect drawn.size == expected.size and expected.all(wall => drawn.has(wall))
  }

  // Each wall's length is either in the drawing or listed under it.
  measures = @measures(ink)
  listed = @lines.map(line => words_of(line)).filter(words => words.starts_with("Wall from"))
  drawn = walls.filter(
    wall => not listed.has("Wall from {wall.start} to {wall.end}: {wall.length()} long")
  )
  expect measures.size == drawn.size and listed.size == walls.size - drawn.size
  expect walls.size > 4 or listed.is_empty()
  for wall in drawn {
    expect measures.count(measure => @is_length_of(wall, measure, walls)) == 1
  }
}

// The line runs from end to end of the wall, close by, and just outside it if the room is a
// rectangle. No other wall that it runs alongside is nearer.
fn Drawing.is_length_of(
  self,
  wall: Stretch,
  measure: (Point, Point, Int),
  walls: [Stretch],
) -> Bool {
  ends = [wall.start, wall.end].map(end => @point(end.x, end.y))
  offset = (ends[0].x - measure.0.x) * wall.inward.0 + (measure.0.y - ends[0].y) * wall.inward.1
  moved =
    ends.map(at => Point { x: at.x - offset * wall.inward.0, y: at.y + offset * wall.inward.1 })
  is_close = if walls.size == 4 { offset == 32 } else { wall_thickness < offset.abs() <= 40 }
  measure == (moved[0], moved[1], wall.length()) and is_close and walls.all(other => {
    face = Rect.between(@point(other.start.x, other.start.y), @point(other.end.x, other.end.y))
    common = Rect.between(moved[0], moved[1]).intersection(face)
    (shared, gap) = (max(common.width(), common.height()), -min(common.width(), common.height()))
    shared <= 0 or gap >= offset.abs()
  })
}

// This is positive if the three points go round clockwise on the page.
fn turn(a: Point, b: Point, c: Point) -> Int {
  (b.x - a.x) * (c.y - a.y) - (b.y - a.y) * (c.x - a.x)
}

fn distance(a: Point, b: Point) -> Int { ((a.x - b.x).pow(2) + (a.y - b.y).pow(2)).isqrt() }

// The arc has to bulge away from the hinge, so it runs clockwise if the door shuts that way.
fn Drawing.swing(self, doorway: Stretch) -> List<Int> {
  Stretch { start, end, inward } = doorway
  hinge = @point(start.x, start.y)
  open = @point(start.x + inward.0 * doorway.length(), start.y + inward.1 * doorway.length())
  shut = @point(end.x, end.y)
  sweep = max(turn(hinge, open, shut).sign(), 0)
  radius = @length(doorway.length())
  [hinge.x, hinge.y, open.x, open.y, radius, radius, 0, 0, sweep, shut.x, shut.y]
}

data Edge { from: Point, to: Point, is_arc: Bool }

// The path has to start at the hinge and end there, and each of its arcs has to go round it.
fn edges_of(path: Str, hinge: Point, radius: Int) -> List<Edge> {
  commands = path.replace("A", "L").split('L').map(command => numbers_in(command))
  expect commands[0] == [hinge.x, hinge.y] and path.ends_with("Z")
  var edges = List<Edge>(), from = hinge
  for numbers in commands[1..] + [commands[0]] {
    to = Point { x: numbers[numbers.size - 2], y: numbers[numbers.size - 1] }
    is_arc = numbers.size > 2
    if is_arc {
      expect numbers[..5] == [radius, radius, 0, 0, max(turn(hinge, from, to).sign(), 0)]
      expect [from, to].all(end => (distance(hinge, end) - radius).abs() <= 2)
    }

    edges.push(Edge { from, to, is_arc })
    from = to
  }

  edges
}

// A pixel is filled if it's inside the path's corners, or between an arc and its chord.
fn is_filled(edges: [Edge], hinge: Point, radius: Int, at: Point) -> Bool {
  crossings = edges.count(
    edge => (edge.from.y <= at.y) != (edge.to.y <= at.y)
      and (turn(edge.from, edge.to, at) > 0) == (edge.from.y < edge.to.y)
  )
  is_past_chord = edges.any(
    edge => edge.is_arc and turn(edge.from, edge.to, at) * turn(edge.from, edge.to, hinge) <= 0
  )
  crossings % 2 == 1 or (is_past_chord and distance(hinge, at) < radius)
}

// Tries pixels all over the door's square, apart from those that rounding could put on either side
// of an edge.
fn Drawing.expect_swept(self, doorway: Stretch, open_floor: [Rect], path: Str) {
  (hinge, radius) = (@point(doorway.start.x, doorway.start.y), @length(doorway.length()))
  edges = edges_of(path, hinge, radius)
  in_view = open_floor.map(rect => @box(rect))
  square = @box(doorway.strip(doorway.length()))
  for x in square[0]..square[0] + square[2] by 9 {
    for y in square[1]..square[1] + square[3] by 9 {
      at = Point { x, y }
      is_on_edge = (distance(hinge, at) - radius).abs() <= 2
        or in_view.any(box => [0, box[2]].has(x - box[0]) or [0, box[3]].has(y - box[1]))
      is_swept = distance(hinge, at) < radius and in_view.any(box => is_in_box(box, at))
      expect is_on_edge or is_filled(edges, hinge, radius, at) == is_swept
    }
  }
}

fn Drawing.expect_fixtures(self, world: World) {
  expect @boxes(:radiator) == world.radiators.map(radiator => @box(world.body_of(radiator)))
  expect @boxes(:window)
    == world.windows
        .flat_map(window => model_rules.window_rects(world, window))
        .map(rect => @box(rect))
      + world.windows.map(window => @opening(world.stretch(window.site)))

  landings = world.doors
    .filter(door => door.opens is not :inward)
    .flat_map(door => model_rules.door_rects(world, door))
    .map(rect => @box(rect))
  expect @boxes(:door) == landings + world.doors.map(door => @opening(world.stretch(door.site)))
  arcs =
    @lines.filter(line => line.starts_with("<path") and attribute(line, "fill") == Tint.door.fill)
  swinging = world.doors.filter(door => door.opens is :inward)
  expect arcs.size == swinging.size
  for i, door in swinging {
    path = attribute(arcs[i], "d")
    (doorway, open_floor) = (world.stretch(door.site), model_rules.door_rects(world, door))
    if open_floor == [doorway.strip(doorway.length())] {
      expect numbers_in(path) == @swing(doorway)
    }

    @expect_swept(doorway, open_floor, path)
  }
}

fn is_in_box(box: [Int], at: Point) -> Bool {
  0 <= at.x - box[0] <= box[2] and 0 <= at.y - box[1] <= box[3]
}

fn Drawing.expect_furniture(self, rows: [Row]) {
  expect @boxes(:furniture) == rows.map(row => @box(row.body))
  for row in rows {
    labels = @lines.filter(
      line => line.starts_with("<text") and attribute(line, "text-anchor") == "middle"
    )
    inside = labels.filter(line => is_in_box(@box(row.body), Point {
      x: number(attribute(line, "x")),
      y: number(attribute(line, "y")),
    }))

    expect inside.size > 0 and words_of(inside[0]) == row.cells[0]
    expect inside[1..].all(
      line => words_of(line) == row.cells[1] or row.cells[2].starts_with("{words_of(line)} x")
    )
  }

  spaces = rows.flat_map(row => row.spaces)
  expect @boxes(:standing) == spaces.map(space => @box(space.rect))
  measures = @measures(Tint.standing.stroke)
  expect measures.size == spaces.size
  for i, (from, to, length) in measures {
    box = @box(spaces[i].rect)
    expect length == spaces[i].reach and is_in_box(box, from) and is_in_box(box, to)
    expect ((to.x - from.x).abs(), (to.y - from.y).abs())
      == if spaces[i].toward.0 == 0 { (0, box[3]) } else { (box[2], 0) }
  }
}

// The heading and the table are the report's.
fn Drawing.expect_words(self, report_text: Str, rows: [Row]) {
  texts = @lines.filter(line => line.starts_with("<text")).map(line => words_of(line))
  expect texts[0] == report_text.lines()[0]
  note = texts.find_where(text => text.starts_with("In millimetres.")) else panic("there's a note")
  expect numbers_in(texts[note]) == [@bounds.left, @bounds.bottom]

  // The table is written a column at a time, each under its header.
  cells = texts[note + 1..].filter(text => not text.starts_with("Wall from"))
  columns = cells.chunks(rows.size + 1).map(column => copy column[1..])
  expect columns
    == List.filled_by(rows.first()?.cells.size else 0, i => rows.map(row => row.cells[i]))
}

fn decimal(text: Str) -> F64 { text.to_float() else panic("expected a decimal") }

// The place in the room that's drawn here, in half millimetres.
fn Drawing.place(self, x: Str, y: Str) -> Point {
  longest = max(@bounds.right - @bounds.left, @bounds.top - @bounds.bottom)
  halves = [decimal(x) - F64(@top_left.x), decimal(y) - F64(@top_left.y)].map(
    pixels => (pixels * F64(2 * longest) / F64(plan_size)).round().to_int()
      else panic("it's finite")
  )
  Point { x: 2 * @bounds.left + halves[0], y: 2 * @bounds.top - halves[1] }
}

fn Drawing.route(self) -> List<(Text, Text)> {
  line = @lines.first_where(line => line.starts_with("<polyline")) else return []
  attribute(line, "points").words().map(pair => ("{pair.cut(',').0}", "{pair.cut(',').1 else ""}"))
}

fn Drawing.expect_route(self, world: World, rows: [Row]) {
  centres = @route().map(((x, y)) => @place(x, y))
  keys = @lines.map(line => words_of(line)).filter(words => words.ends_with(" mm route"))
  if rows.is_empty() or world.route_width() is none {
    expect centres.is_empty() and keys.is_empty()
    return
  }

  expect keys == ["{world.route_width() else 0} mm route"]
  spaces = rows.flat_map(row => row.spaces).map(space => space.rect)
  expect model_rules.lets_through(world, centres, rows.map(row => row.body), spaces)

  dots = @lines.filter(line => line.starts_with("<circle"))
  expect dots.size == world.doors.size + spaces.size
  expect dots.all(dot => centres.has(@place(attribute(dot, "cx"), attribute(dot, "cy"))))
}

// main.tests holds the printed measurements against the model, and this holds the plan to them.
test "in random rooms, the plan shows the room as listed and the furniture as printed" {
  set_time_limit(120s)
  (layout, has_route, has_beside) = (each(Layout.all), each(false, true), each(false, true))
  var rng = random.new(each(300..304)), furnished = 0
  for _ in 0..100 {
    world = random_world(edit rng, layout, has_route, has_beside)
    assessment = assess_world(world)
    report_text = report.write(assessment)
    rows = rows_of(report_text)
    svg = draw(assessment)
    expect_legible(drawn.read(svg))
    drawing = Drawing.read(svg, world.bounds())
    drawing.expect_walls(world.walls())
    drawing.expect_fixtures(world)
    drawing.expect_furniture(rows)
    drawing.expect_route(world, rows)
    drawing.expect_words(report_text, rows)
    if rows.size > 1 { furnished += 1 }
  }

  expect furnished >= if has_route { 5 } else { 20 }
}

// The walker has to go along the hall, through the middle of the bench's standing space.
fn plan_of_hall(length: Int) -> Text {
  room = rooms.read("""
    \{"name": "Hall", "outline": [[0, 0], [{length}, 0], [{length}, 1000], [0, 1000]],
     "doors": [\{"hinge": [0, 0], "latch": [0, 1000], "opens": "sliding"},
       \{"hinge": [{length}, 0], "latch": [{length}, 1000], "opens": "sliding"}],
     "windows": [], "radiators": []}
    """)
  bench = Item { name: "Bench", width: 1000, depth: 1, height: 400, space: Space { front: 999 } }
  set = furniture.FurnitureSet { description: "hall", items: [bench], route: 999 }
  draw(assess(room, [set], Limits { grid: 50, steps: 1_000_000 }))
}

test "a number moves out of the route's way, or has a plain background if there's no room to" {
  roomy = plan_of_hall(3400)
  expect roomy.contains("translate(318 190) rotate(-90)")
  expect drawn.read(roomy).backgrounds().is_empty()
  expect drawn.read(plan_of_hall(17_000)).backgrounds().size == 1
}

test "a label is in the middle of its item, even where a millimetre is many pixels" {
  speck = Item { name: "A", width: 1, depth: 1, height: 1 }
  drawing =
    drawn.read(draw(assess(bare_room(8, 4), [set_of([speck])], Limits { grid: 1, steps: 1000 })))
  expect drawing.boxes(:furniture) == [rect(90, 365, 175, 450)]
  expect drawing.texts.any(text => text.at == Point { x: 132, y: 396 })
}

fn plan_of_crates(room_side: Int, crates: [(Int, Int)]) -> Text {
  items = crates.map(((width, depth)) => Item { name: "Crate", width, depth, height: 1 })
  room = bare_room(room_side, room_side)
  draw(assess(room, [set_of(items)], Limits { grid: 1, steps: 10_000_000 }))
}

test "a number shrinks to fit a small item, so that it stays off its neighbour's" {
  // Each crate is 10 pixels square, and two digits are usually 16 wide.
  drawing = drawn.read(plan_of_crates(680, List.filled(11, (10, 10))))
  labels = drawing.texts.filter(text => text.is_centred and text.words is "10" | "11")
  expect labels.map(text => text.size) == [8, 8]
}

test "however small an item is drawn, its number stays within it" {
  var rng = random.new(each(600..604))
  for _ in 0..10 {
    crates = List.filled_by(1 + rng.below(15), _ => (1 + rng.below(100), 1 + rng.below(100)))
    drawing = drawn.read(plan_of_crates(2000 + rng.below(3000), crates))
    bodies = drawing.patches.filter(patch => patch.paint is :furniture)
    for i, body in bodies[..crates.size] {
      label = drawing.texts.first_where(text => text.layer == body.layer + 1)
        else panic("an item's number is drawn straight after it")
      expect label.words == "{i + 1}" and label.size >= 1

      // This allows a pixel for rounding.
      expect is_within(label.box, body.box.grown(1))
    }
  }
}

fn bedroom(outline: Str) -> Text {
  """
    \{"name": "Bedroom", "outline": [{outline}], "windows": [], "radiators": [],
     "doors": [\{"hinge": [100, 0], "latch": [860, 0], "opens": "inward"}]}
    """
}

fn assess_bedroom(room_json: Str, sets_json: Str = bedrooms) -> Assessment {
  assess(rooms.read(room_json), furniture.read(sets_json), Limits { grid: 50, steps: 10_000_000 })
}

// The numbers in the drawing, smallest first.
fn legible_numbers(room_json: Str) -> List<Int> {
  drawing = drawn.read(draw(assess_bedroom(room_json)))
  expect_legible(drawing)
  drawing.measures.map(measure => measure.millimetres()).sorted()
}

test "two standing spaces that share floor are both measured" {
  room_json = """
    \{"name": "Bedroom", "outline": [[0, 0], [3700, 0], [3700, 3500], [0, 3500]],
     "doors": [\{"hinge": [2600, 0], "latch": [3360, 0], "opens": "inward"}],
     "windows": [\{"from": [2200, 3500], "to": [3400, 3500], "sill": 900}],
     "radiators": [\{"from": [0, 1500], "to": [0, 2300], "depth": 80}]}
    """
  expect legible_numbers(room_json) == [700, 700, 750, 750, 750, 800, 3500, 3500, 3700, 3700]
}

test "both walls of a boxed-in corner are measured" {
  outline = "[0, 0], [3400, 0], [3400, 3100], [350, 3100], [350, 2780], [0, 2780]"
  expect legible_numbers(bedroom(outline))
    == [320, 350, 450, 600, 700, 700, 750, 2780, 3050, 3100, 3400]
}

test "the example rooms have all their measurements" {
  expect legible_numbers(back_bedroom)
    == [400, 450, 600, 700, 700, 750, 900, 2200, 3000, 3100, 3400]
  expect legible_numbers(box_room) == [1950, 1950, 2100, 2100]
}

test "a partition's measurements are clear of it, and of the labels beside it" {
  outline =
    "[0, 0], [1300, 0], [1300, 2000], [1400, 2000], [1400, 0], [4500, 0], [4500, 3500], [0, 3500]"
  both_faces = """
    \{"hinge": [1400, 900], "latch": [1400, 1660], "opens": "outward"},
    \{"hinge": [1300, 900], "latch": [1300, 1660], "opens": "inward"}
    """
  expect legible_numbers(bedroom(outline)).has(100)
  expect legible_numbers(bedroom(outline).replace("}]}", "}, {both_faces}]}")).has(100)
}

test "a wall with no clear place for its length is listed under the plan" {
  svg = draw(
    assess_bedroom(
      bedroom("[0, 0], [4000, 0], [4000, 3001], [2000, 3001], [2000, 3000], [0, 3000]")
    )
  )
  expect svg.count(">Wall from") == 1
  expect svg.contains(">Wall from [2000, 3001] to [2000, 3000]: 1 long<")
}

test "a room of any proportions has its numbers on the page" {
  (x, y) = (each(860, 3000, 500_000), each(1, 40, 3000, 500_000))
  expect legible_numbers(bedroom("[0, 0], [{x}, 0], [{x}, {y}], [0, {y}]")).has(max(x, y))
}

test "in a large room, a number leaves its route's dot in view" {
  expect legible_numbers(bedroom("[0, 0], [9000, 0], [9000, 4000], [0, 4000]"))
    == [700, 700, 750, 750, 750, 800, 4000, 4000, 9000, 9000]
}

// It's 3 to 25 m across. Each side may have bays, steps, chimney breasts and partitions, down to a
// millimetre in size.
fn awkward_room(edit rng: random.Rng) -> Text {
  loop {
    largest = [2000, 2000, 7000, 22_000][rng.below(4)]
    sides = [3000 + rng.below(largest), 3000 + rng.below(largest)]
    var corners = List<Point>(), side = Frame { origin: Point { x: 0, y: 0 }, facing: :up }
    for i in 0..4 {
      corners.push(side.origin)
      var from = 860 + rng.below(3000)
      loop {
        to = from + 1 + rng.below([150, 500, 1500][rng.below(3)])
        if to >= sides[i % 2] { break }
        depth = (1 + rng.below([150, 500, 2000][rng.below(3)])) * [1, 1, -1][rng.below(3)]
        corners.extend([
          side.point(from, 0),
          side.point(from, depth),
          side.point(to, depth),
          side.point(to, 0),
        ])
        from = to + 1 + rng.below(sides[i % 2])
      }

      side = Frame { origin: side.point(sides[i % 2], 0), facing: side.facing.anticlockwise() }
    }

    room_json = bedroom(corners.map(corner => "{corner}").join(", "))
    _ = rooms.read(room_json) catch OutlineError(_) { continue }
    return room_json
  }
}

test "in awkward rooms, every measurement can be read" {
  set_time_limit(120s)
  var rng = random.new(each(1300..1304)), furnished = 0
  for i in 0..100 {
    // A name in wide letters spills out of its item.
    sets_json = bedrooms.replace("Wardrobe", if i % 4 == 0 { "WWWWWWWW" } else { "Wardrobe" })
    assessment = assess_bedroom(awkward_room(edit rng), sets_json)
    (svg, report_text) = (draw(assessment), report.write(assessment))
    expect_legible(drawn.read(svg))

    walls = assessment.room.outline.walls.map(wall => {
      facing = wall.frame().facing
      Stretch { start: wall.start, end: wall.end, inward: (facing.dx, facing.dy) }
    })

    drawing = Drawing.read(svg, assessment.room.outline.bounds())
    drawing.expect_walls(walls)
    drawing.expect_words(report_text, rows_of(report_text))
    if assessment.earned() is not none { furnished += 1 }
  }

  expect furnished >= 80
}
