import random
import ./assessment { assess }
import ./furniture { Item, Space }
import ./geometry { Frame }
import ./listings { Pair, door_json, rectangle, room_json }
import ./model/bridge { assess_world }
import ./model/generator { Layout, random_world }
import ./model/world { Stretch }
import ./outline { OutlineError }
import ./plan/drawn { is_within }
import ./plan/legibility { expect_legible }
import ./plan/likeness { Likeness }
import ./printed { rows_of }
import ./room as rooms
import ./samples {
  back_bedroom, bare_room, bedrooms, box_room, divided_outline, dividing_door, entrance,
  large_bedroom, rect, set_of,
}
import ./search { Limits }

// ---- The room and its furniture ----

// The longer side is 3400 mm, so a pixel is 5 mm. The room's top left corner is at 90, 110.
const study = """
  \{
    "name": "Tom & Jo's <room>",
    "outline": [[0, 0], [3400, 0], [3400, 1000], [0, 1000]],
    "doors": [\{"hinge": [3400, 0], "latch": [2600, 0], "opens": "inward"}],
    "windows": [\{"from": [1500, 1000], "to": [2500, 1000], "sill": 900}],
    "radiators": [\{"from": [1500, 0], "to": [2000, 0], "depth": 100}]
  }
  """

const one_desk = """
  \{"sets": [\{"description": "study", "items": [
    \{"name": "Desk", "width": 1200, "depth": 500, "height": 750, "space": \{"front": 450}}
  ]}]}
  """

fn plan_of(listing: Str) -> Text {
  draw(assess(rooms.read(listing), furniture.read(one_desk), Limits { grid: 50, steps: 100_000 }))
}

test "everything is drawn to scale, where it stands" {
  svg = plan_of(study)
  drawing = drawn.read(svg)
  expect svg.contains(`points="90,310 770,310 770,110 90,110"`)
  expect drawing.boxes(:furniture).has(rect(90, 210, 330, 310))
  expect drawing.boxes(:standing).has(rect(90, 120, 330, 210))
  expect drawing.boxes(:window).has(rect(390, 110, 590, 230))
  expect drawing.boxes(:radiator).has(rect(390, 290, 490, 310))
  expect svg.contains("M 770 310 L 770 150 A 160 160 0 0 0 610 310 Z")

  sliding = drawn.read(plan_of(study.replace("inward", "sliding")))
  expect sliding.boxes(:door).has(rect(610, 190, 770, 310))
}

test "the walls, the furniture and the standing space are measured" {
  for text in ["3400", "1000", "1200 x 500", "450", "0 to 1200", "0 to 500"] {
    expect plan_of(study).contains(">{text}</text>")
  }
}

test "names are escaped" {
  svg = plan_of(study)
  expect svg.contains("Tom &amp; Jo") and svg.contains("&lt;room&gt;: study")
}

// ---- Items' labels ----

test "a label is in the middle of its item, even where a millimetre is many pixels" {
  speck = Item { name: "A", width: 1, depth: 1, height: 1 }
  drawing =
    drawn.read(draw(assess(bare_room(8, 4), [set_of([speck])], Limits { grid: 1, steps: 1000 })))
  expect drawing.boxes(:furniture) == [rect(90, 365, 175, 450)]
  expect drawing.texts.any(text => text.at == Point { x: 132, y: 396 })
}

fn plan_of_crates(room_side: Int, crates: [(Int, Int)]) -> Text {
  items = crates.map(((width, depth)) => Item { name: "Crate", width, depth, height: 1 })
  room = bare_room(room_side, room_side)
  draw(assess(room, [set_of(items)], Limits { grid: 1, steps: 10_000_000 }))
}

test "a number shrinks to fit a small item, so that it stays off its neighbour's" {
  // Each crate is 10 pixels square, and two digits are usually 16 wide.
  drawing = drawn.read(plan_of_crates(680, List.filled(11, (10, 10))))
  labels = drawing.texts.filter(text => text.is_centred and text.words is "10" | "11")
  expect labels.map(text => text.size) == [8, 8]
}

test "however small an item is drawn, its number stays within it" {
  var rng = random.new(each(600..604))
  for _ in 0..10 {
    crates = List.filled_by(1 + rng.below(15), _ => (1 + rng.below(100), 1 + rng.below(100)))
    drawing = drawn.read(plan_of_crates(2000 + rng.below(3000), crates))
    bodies = drawing.patches.filter(patch => patch.paint is :furniture)
    for i, body in bodies[..crates.size] {
      label = drawing.texts.first_where(text => text.layer == body.layer + 1)
        else panic("an item's number is drawn straight after it")
      expect label.words == "{i + 1}" and label.size >= 1

      // This allows a pixel for rounding.
      expect is_within(label.box, body.box.grown(1))
    }
  }
}

// ---- Where the measurements go ----

fn bedroom(outline: [Pair]) -> Text { room_json("Bedroom", outline, [entrance]) }

fn assess_bedroom(listing: Str, sets: Str = bedrooms) -> Assessment {
  assess(rooms.read(listing), furniture.read(sets), Limits { grid: 50, steps: 10_000_000 })
}

// The numbers in the drawing, smallest first.
fn legible_numbers(listing: Str) -> List<Int> {
  drawing = drawn.read(draw(assess_bedroom(listing)))
  expect_legible(drawing)
  drawing.measures.map(measure => measure.millimetres()).sorted()
}

test "the example rooms have all their measurements" {
  expect legible_numbers(back_bedroom)
    == [400, 450, 600, 700, 700, 750, 900, 2200, 3000, 3100, 3400]
  expect legible_numbers(box_room) == [1950, 1950, 2100, 2100]
}

test "two standing spaces that share floor are both measured" {
  expect legible_numbers(large_bedroom) == [700, 700, 750, 750, 750, 800, 3500, 3500, 3700, 3700]
}

test "both walls of a boxed-in corner are measured" {
  outline = [(0, 0), (3400, 0), (3400, 3100), (350, 3100), (350, 2780), (0, 2780)]
  expect legible_numbers(bedroom(outline))
    == [320, 350, 450, 600, 700, 700, 750, 2780, 3050, 3100, 3400]
}

test "a partition's measurements are clear of it, and of the labels beside it" {
  doors = [entrance, dividing_door(1400, "outward"), dividing_door(1300, "inward")]
  expect legible_numbers(bedroom(divided_outline(1400))).has(100)
  expect legible_numbers(room_json("Bedroom", divided_outline(1400), doors)).has(100)
}

test "a wall with no clear place for its length is listed under the plan" {
  outline = [(0, 0), (4000, 0), (4000, 3001), (2000, 3001), (2000, 3000), (0, 3000)]
  svg = draw(assess_bedroom(bedroom(outline)))
  expect svg.count(">Wall from") == 1
  expect svg.contains(">Wall from [2000, 3001] to [2000, 3000]: 1 long<")
}

test "a room of any proportions has its numbers on the page" {
  (x, y) = (each(860, 3000, 500_000), each(1, 40, 3000, 500_000))
  expect legible_numbers(bedroom(rectangle(x, y))).has(max(x, y))
}

test "in a large room, a number leaves its route's dot in view" {
  expect legible_numbers(bedroom(rectangle(9000, 4000)))
    == [700, 700, 750, 750, 750, 800, 4000, 4000, 9000, 9000]
}

// The walker has to go along the hall, through the middle of the bench's standing space.
fn plan_of_hall(length: Int) -> Text {
  doors = [0, length].map(x => door_json((x, 0), (x, 1000), "sliding"))
  room = rooms.read(room_json("Hall", rectangle(length, 1000), doors))
  bench = Item { name: "Bench", width: 1000, depth: 1, height: 400, space: Space { front: 999 } }
  draw(assess(room, [set_of([bench], route: 999)], Limits { grid: 50, steps: 1_000_000 }))
}

test "a number moves out of the route's way, or has a plain background if there's no room to" {
  roomy = plan_of_hall(3400)
  expect roomy.contains("translate(318 190) rotate(-90)")
  expect drawn.read(roomy).backgrounds().is_empty()
  expect drawn.read(plan_of_hall(17_000)).backgrounds().size == 1
}

// ---- Random rooms ----

// main.tests holds the printed measurements against the model, and this holds the plan to them.
test "in random rooms, the plan shows the room as listed and the furniture as printed" {
  set_time_limit(120s)
  (layout, has_route, has_beside) = (each(Layout.all), each(false, true), each(false, true))
  var rng = random.new(each(300..304)), furnished = 0
  for _ in 0..100 {
    world = random_world(edit rng, layout, has_route, has_beside)
    assessment = assess_world(world)
    report_text = report.write(assessment)
    rows = rows_of(report_text)
    drawing = drawn.read(draw(assessment))
    expect_legible(drawing)

    likeness = Likeness(drawing, world.bounds())
    likeness.expect_walls(world.walls())
    likeness.expect_fixtures(world)
    likeness.expect_furniture(rows)
    likeness.expect_route(world, rows)
    likeness.expect_words(report_text)
    if rows.size > 1 { furnished += 1 }
  }

  expect furnished >= if has_route { 5 } else { 20 }
}

// It's 3 to 25 m across. Each side may have bays, steps, chimney breasts and partitions, down to a
// millimetre in size.
fn awkward_room(edit rng: random.Rng) -> Text {
  loop {
    largest = [2000, 2000, 7000, 22_000][rng.below(4)]
    sides = [3000 + rng.below(largest), 3000 + rng.below(largest)]
    var corners = List<Point>(), side = Frame { origin: Point { x: 0, y: 0 }, facing: :up }
    for i in 0..4 {
      corners.push(side.origin)
      var from = 860 + rng.below(3000)
      loop {
        to = from + 1 + rng.below([150, 500, 1500][rng.below(3)])
        if to >= sides[i % 2] { break }
        depth = (1 + rng.below([150, 500, 2000][rng.below(3)])) * [1, 1, -1][rng.below(3)]
        corners.extend([
          side.point(from, 0),
          side.point(from, depth),
          side.point(to, depth),
          side.point(to, 0),
        ])
        from = to + 1 + rng.below(sides[i % 2])
      }

      side = Frame { origin: side.point(sides[i % 2], 0), facing: side.facing.anticlockwise() }
    }

    listing = bedroom(corners.map(corner => (corner.x, corner.y)))
    _ = rooms.read(listing) catch OutlineError(_) { continue }
    return listing
  }
}

test "in awkward rooms, every measurement can be read" {
  set_time_limit(120s)
  var rng = random.new(each(1300..1304)), furnished = 0
  for i in 0..100 {
    // A name in wide letters spills out of its item.
    sets = bedrooms.replace("Wardrobe", if i % 4 == 0 { "WWWWWWWW" } else { "Wardrobe" })
    assessment = assess_bedroom(awkward_room(edit rng), sets)
    drawing = drawn.read(draw(assessment))
    expect_legible(drawing)

    walls = assessment.room.outline.walls.map(wall => {
      facing = wall.frame().facing
      Stretch { start: wall.start, end: wall.end, inward: (facing.dx, facing.dy) }
    })

    likeness = Likeness(drawing, assessment.room.outline.bounds())
    likeness.expect_walls(walls)
    likeness.expect_words(report.write(assessment))
    if assessment.earned() is not none { furnished += 1 }
  }

  expect furnished >= 80
}
