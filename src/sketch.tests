import random
import ./furniture { Item, Space }
import ./geometry { Frame }
import ./listings { Pair, radiator_json, rectangle, room_json }
import ./model/bridge { assess_world }
import ./model/generator { Layout, random_world }
import ./model/rules as model_rules
import ./model/world as model { Site, World }
import ./printed { Row, rows_of }
import ./report
import ./room as rooms
import ./samples { bare_room, set_of }

// The items stand side by side along the bottom wall, starting in its left corner.
fn sketch_of_row(room: Room, items: [Item]) -> Text {
  frames = List.filled_by(items.size, i => Frame {
    origin: Point { x: items[..i].sum(item => item.width), y: 0 },
    facing: :up,
  })

  draw(Arrangement.of(room, set_of(items), frames) else panic("the items fit along the wall"))
}

fn sketch_of(width: Int, depth: Int, item: Item) -> Text {
  sketch_of_row(bare_room(width, depth), [item])
}

fn crate(width: Int) -> Item { Item { name: "Crate", width, depth: 2, height: 1 } }

test "an item is a numbered box, with dots for its standing space" {
  item = Item { name: "Chest", width: 5, depth: 6, height: 1, space: Space { front: 2 } }
  expect sketch_of(12, 10, item) == """
     ←─── 12 ───→
    ██████████████
    █            █
    █·····       █
    █┌───┐       █ ↕ 10
    █│ 1 │       █
    █└───┘       █
    ██████████████
    {legend}

    """
}

test "a room of any size or shape fits the terminal, and its smallest item is marked" {
  speck = Item { name: "Speck", width: 1, depth: 1, height: 1 }
  text = sketch_of(each(1, 71, 3333, 500_000), each(1, 65, 2999, 500_000), speck)
  plan = text.lines().filter(line => line.contains("█"))
  expect plan.size <= max_rows + 2
  expect plan.all(line => line.cut_text(" ↕").0.char_count() <= max_columns + 2)
  expect text.lines()[1..].any(line => line.cut_text(" ↕").0.has('1'))
}

test "numbers that would run together are listed under the sketch" {
  expect sketch_of_row(bare_room(12, 2), List.filled(4, crate(1))) == """
     ←─── 12 ───→
    ██████████████
    █1▒3▒        █ ↕ 2
    ██████████████
    {legend}
    There's no room to number these items: 2, 4

    """
}

// A run of digits, which takes up the columns `from..to`.
data Numeral { value: Int, from: Int, to: Int }

fn numerals_in(line: Str) -> List<Numeral> {
  var numerals = List<Numeral>()
  for column, symbol in line.cut_text(" ↕").0.char_list() {
    digit = symbol.to_digit(10) else continue
    if edit numerals.last() is some(last) and last.to == column {
      last = Numeral { ..last, value: 10 * last.value + digit, to: column + 1 }
    } else {
      numerals.push(Numeral { value: digit, from: column, to: column + 1 })
    }
  }

  numerals
}

test "in a crowded row, every number is on its own item, and any that's left out is listed" {
  var rng = random.new(each(500..504))
  most = each(12, 120)
  for _ in 0..50 {
    items = List.filled_by(1 + rng.below(most), _ => crate(1 + rng.below(600)))
    room = bare_room(items.sum(item => item.width) + rng.below(2) * rng.below(5000), 2000)
    scale = scale_for(room.outline.bounds())
    (picture, some(note)) = sketch_of_row(room, items).cut_text(legend) else panic("it has a key")
    numerals = picture.lines()[1..].flat_map(line => numerals_in(line))
    listed = numerals_in(note).map(numeral => numeral.value)
    expect (numerals.map(numeral => numeral.value) + listed).sorted()
      == List.filled_by(items.size, i => i + 1)

    for i, item in items {
      centre = (items[..i].sum(earlier => earlier.width) + item.width / 2) / scale + 1
      if numerals.first_where(numeral => numeral.value == i + 1) is some(own) {
        expect own.from <= centre < own.to
      } else {
        reach = "{i + 1}".size / 2 + 1
        expect numerals.any(other => other.from - reach <= centre < other.to + reach)
      }
    }
  }
}

// A bare room with a partition, which stands out from its left wall or from its top one.
fn divided_room(width: Int, depth: Int, partition: Rect) -> Room {
  Rect { left, bottom, right, top } = partition
  corners: List<Pair> = if left == 0 {
    [(0, depth), (0, top), (right, top), (right, bottom), (0, bottom)]
  } else {
    [(right, depth), (right, bottom), (left, bottom), (left, depth), (0, depth)]
  }

  rooms.read(room_json("Divided", [(0, 0), (width, 0), (width, depth)] + corners))
}

test "a partition is drawn, though it's thinner than a character" {
  room = divided_room(5000, 4000, Rect { left: 0, bottom: 1990, right: 2000, top: 2090 })
  lines = sketch_of_row(room, [crate(900)]).lines().map(line => "{line}")
  expect lines[15].starts_with("{"█".repeat(28)} ")
}

test "a partition of any thickness is drawn without a gap, where it stands" {
  set_time_limit(120s)
  var rng = random.new(each(700..704))
  is_upright = each(false, true)
  for _ in 0..25 {
    (width, depth) = (3000 + rng.below(6000), 3000 + rng.below(6000))
    (at, thickness, length) = (500 + rng.below(2000), 1 + rng.below(200), 500 + rng.below(2000))
    partition = if is_upright {
      Rect { left: at, bottom: depth - length, right: at + thickness, top: depth }
    } else {
      Rect { left: 0, bottom: at, right: length, top: at + thickness }
    }

    room = divided_room(width, depth, partition)
    scale = scale_for(room.outline.bounds())
    rows = sketch_of_row(room, [crate(300)]).lines()[1..].map(line => line.char_list())
    (left, right) = (partition.left / scale + 1, (partition.right - 1) / scale + 1)
    top = (depth - partition.top) / (2 * scale) + 1
    bottom = (depth - partition.bottom - 1) / (2 * scale) + 1

    // It may not reach the centre of the last character along it.
    if is_upright {
      expect rows[top..bottom].all(row => row[left..=right].has('█'))
    } else {
      for column in left..right { expect rows[top..=bottom].any(row => row[column] == '█') }
    }
  }
}

// Each wall has a radiator from end to end, apart from the one behind the crate. The crate stands
// in a corner, or across the room, against the radiators or nearly so.
fn crate_by_radiators(edit rng: random.Rng) -> Arrangement {
  (width, depth) = (1000 + rng.below(8000), 1000 + rng.below(8000))
  walls = bare_room(width, depth).outline.walls
  (back, reach) = (walls[rng.below(4)], 1 + rng.below(120))
  radiators = walls
    .filter(wall => wall != back)
    .map(wall => radiator_json((wall.start.x, wall.start.y), (wall.end.x, wall.end.y), reach))
  room = rooms.read(room_json("Warm", rectangle(width, depth), radiators: radiators))

  gap = reach + rng.below(2) * rng.below(60)
  (widest, deepest) = (back.length() - 2 * gap, width + depth - back.length() - gap)
  sides =
    [widest, deepest].map(most => [most, 1 + rng.below(most), 1 + rng.below(300)][rng.below(3)])
  item = Item { name: "Crate", width: sides[0], depth: sides[1], height: 1 }
  frame = back.frame().moved(back.direction(), gap + rng.below(2) * (widest - item.width))
  Arrangement.of(room, set_of([item]), [frame]) else panic("the crate is clear of the radiators")
}

test "an item's box is whole, and has just the characters of its floor that aren't a radiator's" {
  set_time_limit(120s)
  var rng = random.new(each(1200..1204)), shortened = 0
  for _ in 0..100 {
    evidence = crate_by_radiators(edit rng)
    (room, body) = (evidence.room, evidence.footprints()[0].body)
    sheet = Sheet(room)
    rows = draw(evidence).lines()[1..].map(line => line.char_list())
    number = Cell {
      column: body.centre().x / sheet.scale + 1,
      row: (sheet.bounds.top - body.centre().y) / (2 * sheet.scale) + 1,
    }

    expect rows[number.row][number.column] == '1'

    var own = Set<Cell>(), is_shortened = false
    for row in 0..sheet.rows() {
      for column in 0..sheet.columns() {
        cell = Cell { column, row }
        is_on_item = body.overlaps(sheet.sample(cell))
        if sheet.symbol(cell, [], []) == '░' {
          expect rows[row][column] == '░' or cell == number
          if is_on_item { is_shortened = true }
        } else if is_on_item {
          own.add(cell)
        }
      }
    }

    for cell in own {
      Cell { column, row } = cell
      symbol = box_symbol(
        is_left: not own.has(Cell { column: column - 1, row }),
        is_right: not own.has(Cell { column: column + 1, row }),
        is_top: not own.has(Cell { column, row: row - 1 }),
        is_bottom: not own.has(Cell { column, row: row + 1 }),
      )
      expect cell == number or rows[row][column] == symbol
    }

    if is_shortened { shortened += 1 }
  }

  expect shortened >= 15
}

// What a sketch should show, going by the model's room and the printed measurements.
data Scene { world: World, rows: List<Row>, bounds: Rect, scale: Int }

fn has_square(rect: Rect, x: Int, y: Int) -> Bool {
  rect.left <= x < rect.right and rect.bottom <= y < rect.top
}

fn Scene.is_in_wall(self, site: Site, x: Int, y: Int) -> Bool {
  has_square(@world.stretch(site).strip(-@char_depth(site)), x, y)
}

fn Scene.is_swept(self, door: model.Door, x: Int, y: Int) -> Bool {
  doorway = @world.stretch(door.site)
  (hinge, radius) = (doorway.start, doorway.length())
  (dx, dy) = (max(x - hinge.x, hinge.x - x - 1), max(y - hinge.y, hinge.y - y - 1))
  (door.opens is not :inward or dx * dx + dy * dy < radius * radius)
    and model_rules.door_rects(@world, door).any(rect => has_square(rect, x, y))
}

fn Scene.char_depth(self, site: Site) -> Int {
  if is_level(site) { 2 * @scale } else { @scale }
}

// Whether its wall runs along x.
fn is_level(site: Site) -> Bool { site.axes.forward.0 == 0 }

// Only a wall of 1 mm tiles is thin enough to pass between two centres. A character is then 2 mm
// high, and the wall is in its lower half.
fn Scene.has_thin_wall(self, x: Int, y: Int) -> Bool {
  @scale == 1 and not @world.has_floor_at(x, y - 1) and @world.has_floor_at(x, y - 2)
}

fn Scene.would_cover(self, body: Rect, x: Int, y: Int) -> Bool {
  has_square(body, x, y) and not @has_thin_wall(x, y)
}

fn Scene.is_radiator(self, radiator: model.Radiator, x: Int, y: Int) -> Bool {
  depth = max(radiator.depth * @world.tile_size, @char_depth(radiator.site))
  has_square(@world.stretch(radiator.site).strip(depth), x, y)
}

// An item gives up the whole row or column in which it would cover any of a radiator.
fn Scene.shows(self, body: Rect, x: Int, y: Int) -> Bool {
  @would_cover(body, x, y) and not @world.radiators.any(radiator => {
    (dx, dy) = if is_level(radiator.site) { (@scale, 0) } else { (0, 2 * @scale) }
    any i in -max_columns..max_columns {
      @is_radiator(radiator, x + i * dx, y + i * dy) and @would_cover(body, x + i * dx, y + i * dy)
    }
  })
}

// The characters that may stand for the square millimetre at x, y.
fn Scene.symbols_for(self, x: Int, y: Int) -> Str {
  if not @world.has_floor_at(x, y) { return @wall_symbols_for(x, y) }
  if @rows.first_where(row => @shows(row.body, x, y)) is some(row) {
    is_side = not (@shows(row.body, x - @scale, y) and @shows(row.body, x + @scale, y))
    is_end = not (@shows(row.body, x, y - 2 * @scale) and @shows(row.body, x, y + 2 * @scale))
    return match (is_side, is_end) {
      (true, true) => "┌┐└┘▒"
      (true, false) => "│▒"
      (false, true) => "─▒"
      (false, false) => " "
    }
  }

  if @world.radiators.any(radiator => @is_radiator(radiator, x, y)) { return "░" }
  if @has_thin_wall(x, y) { return "█" }
  if @world.doors.any(door => @is_swept(door, x, y)) { return "/" }
  if @rows.any(row => row.spaces.any(space => has_square(space.rect, x, y))) { "·" } else { " " }
}

fn Scene.wall_symbols_for(self, x: Int, y: Int) -> Str {
  if @world.doors.any(door => @is_in_wall(door.site, x, y)) { return " " }
  if @world.windows.first_where(window => @is_in_wall(window.site, x, y)) is some(window) {
    return if is_level(window.site) { "═" } else { "║" }
  }

  is_by_floor = [-1, 0, 1].any(
    across => [-2, 0, 2].any(up => @world.has_floor_at(x + across * @scale, y + up * @scale))
  )
  if is_by_floor { "█" } else { " " }
}

// Each item's number, by the column and row of its centre. One that would be on or next to an
// earlier number is left out. No random room has ten items.
fn Scene.labels(self) -> Map<(Int, Int), Text> {
  var labels = Map<(Int, Int), Text>()
  for item in @rows {
    column = ((item.body.left + item.body.right).floor_div(2) - @bounds.left) / @scale + 1
    row = (@bounds.top - (item.body.bottom + item.body.top).floor_div(2)) / (2 * @scale) + 1
    if not [-1, 0, 1].any(step => labels.has((column + step, row))) {
      labels[(column, row)] = item.cells[0]
    }
  }

  labels
}

fn Scene.expect_shown_by(self, sketch: Str) {
  [ruler_line, ..] = sketch.lines() else panic("a sketch has a ruler")
  (width, height) = (@bounds.right - @bounds.left, @bounds.top - @bounds.bottom)
  expect ruler_line.contains(" {width} ") and sketch.contains(" ↕ {height}\n")

  (picture, some(note)) = sketch.cut_text(legend) else panic("a sketch has a legend")
  labels = @labels()
  expect numerals_in(note).map(numeral => "{numeral.value}")
    == @rows.map(row => row.cells[0]).filter(number => not labels.values().has(number))

  lines = picture.lines()[1..]
  expect (lines.size - 2) * 2 * @scale >= height
  for row, line in lines {
    symbols = line.cut_text(" ↕").0.char_list()
    for column in 0..max_columns + 2 {
      (left, top) = (@bounds.left + (column - 1) * @scale, @bounds.top - (row - 1) * 2 * @scale)
      allowed: Text =
        labels.get((column, row)) else "{@symbols_for(left + @scale / 2, top - @scale)}"
      expect allowed.contains("{symbols.get(column) else ' '}")
    }
  }
}

test "in random rooms, each character shows what the printed measurements put at its centre" {
  set_time_limit(120s)
  (layout, has_beside) = (each(Layout.all), each(false, true))
  var rng = random.new(each(400..404)), furnished = 0
  for _ in 0..50 {
    world = random_world(edit rng, layout, has_beside: has_beside)
    assessment = assess_world(world)
    evidence = assessment.earned() else continue
    (report_text, sketch) = (report.write(assessment), draw(evidence))
    expect report_text.contains(sketch)

    rows = rows_of(report_text)
    bounds = world.bounds()
    Scene { world, rows, bounds, scale: scale_for(bounds) }.expect_shown_by(sketch)
    if rows.size > 1 { furnished += 1 }
  }

  expect furnished >= 10
}
