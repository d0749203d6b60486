// A rough plan in characters, for the terminal. Each character shows what's at its centre, unless
// that would lose a wall or a radiator.
import ./arrangement { Arrangement }
import ./geometry { Direction, Point, Rect }
import ./room { Radiator, Room, Span }

const max_columns = 70
const max_rows = 32
const legend = "· standing space   / door   ░ radiator   ═ window"

// The place of one character. Rows are counted downward.
data Cell { column: Int, row: Int }

fn Cell.moved(self, right: Int, down: Int) -> Cell {
  Cell { column: @column + right, row: @row + down }
}

fn Cell.next(self, direction: Direction) -> Cell { @moved(direction.dx, -direction.dy) }

// The room's bounds, with one character to spare all round for the walls. A character is about
// twice as high as it's wide, so it stands for `scale` millimetres across and twice that down.
data Sheet { room: read Room, bounds: Rect, scale: Int }

fn Sheet.new(room: Room) -> Sheet {
  bounds = room.outline.bounds()
  Sheet { room, bounds, scale: scale_for(bounds) }
}

fn scale_for(bounds: Rect) -> Int {
  least = max(bounds.width().ceil_div(max_columns), bounds.height().ceil_div(2 * max_rows))
  if least < 25 { least } else { least.round_up(25) }
}

fn Sheet.columns(self) -> Int { @bounds.width().ceil_div(@scale) + 2 }

fn Sheet.rows(self) -> Int { @bounds.height().ceil_div(2 * @scale) + 2 }

// The square millimetre at a character's centre.
fn Sheet.sample(self, cell: Cell) -> Rect {
  left = @bounds.left + (cell.column - 1) * @scale + @scale / 2
  bottom = @bounds.top - (2 * cell.row - 1) * @scale
  Rect { left, bottom, right: left + 1, top: bottom + 1 }
}

// All that a character stands for.
fn Sheet.extent(self, cell: Cell) -> Rect {
  left = @bounds.left + (cell.column - 1) * @scale
  bottom = @bounds.top - 2 * cell.row * @scale
  Rect { left, bottom, right: left + @scale, top: bottom + 2 * @scale }
}

fn Sheet.is_on_floor(self, cell: Cell) -> Bool { @room.outline.contains(@sample(cell)) }

// How many millimetres a character reaches at right angles to this stretch of wall.
fn Sheet.thickness(self, span: Span) -> Int {
  if span.frame.facing.is_horizontal() { @scale } else { 2 * @scale }
}

pub fn draw(evidence: Arrangement) -> Text {
  sheet = Sheet(evidence.room)
  footprints = evidence.footprints()
  boxes = footprints.map(footprint => sheet.box_for(footprint.body))
  spaces = footprints.flat_map(footprint => footprint.spaces.filter(space => not space.is_empty()))
  var rows = List.filled_by(sheet.rows(), row => {
    List.filled_by(sheet.columns(), column => sheet.symbol(Cell { column, row }, boxes, spaces))
  })

  var unnumbered = List<Text>()
  for i, footprint in footprints {
    number: Text = "{i + 1}"
    if not sheet.label(edit rows, footprint.body.centre(), number) { unnumbered.push(number) }
  }

  var text = " {ruler(sheet.bounds.width(), sheet.columns() - 2)}\n"
  for i, row in rows {
    line = row.map(symbol => "{symbol}").join("")
    text += if i == rows.size / 2 { "{line} ↕ {sheet.bounds.height()}" } else { line.trim_end() }
    text += "\n"
  }

  text += legend + "\n"
  if not unnumbered.is_empty() {
    text += "There's no room to number these items: {unnumbered.join(", ")}\n"
  }

  text
}

fn ruler(millimetres: Int, columns: Int) -> Text {
  label = " {millimetres} "
  dashes = max(columns - label.size - 2, 0)
  "←{"─".repeat(dashes / 2)}{label}{"─".repeat(dashes - dashes / 2)}→"
}

// `boxes` are where the items are drawn, and `spaces` are their standing spaces.
fn Sheet.symbol(self, cell: Cell, boxes: [Rect], spaces: [Rect]) -> Char {
  if not @is_on_floor(cell) { return @wall_symbol(cell) }
  if boxes.first_where(box => @shows(cell, box)) is some(box) {
    return box_symbol(
      is_left: not @shows(cell.next(:left), box),
      is_right: not @shows(cell.next(:right), box),
      is_top: not @shows(cell.next(:up), box),
      is_bottom: not @shows(cell.next(:down), box),
    )
  }

  spot = @sample(cell)
  if @room.radiators.any(radiator => @radiator_area(radiator).overlaps(spot)) { return '░' }
  if @has_thin_wall(cell) { return '█' }
  if @room.doors.any(door => door.is_obstructed_by(spot)) { return '/' }
  if spaces.any(space => space.overlaps(spot)) { '·' } else { ' ' }
}

// A radiator may be too shallow to reach any character's centre, so it's drawn at least one deep.
fn Sheet.radiator_area(self, radiator: Radiator) -> Rect {
  radiator.span.strip(max(radiator.depth, @thickness(radiator.span)))
}

// An item is drawn a row or a column shorter on each side where it would cover some of a radiator.
fn Sheet.box_for(self, body: Rect) -> Rect {
  var box = body
  for radiator in @room.radiators {
    common = body.intersection(@radiator_area(radiator))
    is_covered = not common.is_empty() and any row in 0..@rows() {
      any column in 0..@columns() { @shows(Cell { column, row }, common) }
    }

    if is_covered {
      box = box.intersection(body.moved(radiator.span.frame.facing, @thickness(radiator.span)))
    }
  }

  box
}

fn Sheet.shows(self, cell: Cell, box: Rect) -> Bool {
  box.overlaps(@sample(cell)) and not @has_thin_wall(cell)
}

// For a character whose centre is on the floor: whether a partition crosses it, on the way to a
// neighbour whose centre is on the floor too.
fn Sheet.has_thin_wall(self, cell: Cell) -> Bool {
  Direction.all.any(direction => {
    next = @sample(cell.next(direction))
    way = @sample(cell).spanning(next).intersection(@extent(cell))
    @room.outline.contains(next) and not @room.outline.contains(way)
  })
}

// The character for a part of a box, by which of the box's edges it's on.
table box_symbol(is_left: Bool, is_right: Bool, is_top: Bool, is_bottom: Bool) -> Char {
  true  | true  | _     | _     => '▒'
  _     | _     | true  | true  => '▒'
  true  | _     | true  | _     => '┌'
  _     | true  | true  | _     => '┐'
  true  | _     | _     | true  => '└'
  _     | true  | _     | true  => '┘'
  false | false | false | false => ' '
  false | false | _     | _     => '─'
  _     | _     | _     | _     => '│'
}

fn Sheet.wall_symbol(self, cell: Cell) -> Char {
  spot = @sample(cell)
  if @room.doors.any(door => @is_in_wall(door.span, spot)) { return ' ' }
  if @room.windows.first_where(window => @is_in_wall(window.span, spot)) is some(window) {
    return if window.span.frame.facing.is_horizontal() { '║' } else { '═' }
  }

  is_by_floor =
    [-1, 0, 1].any(right => [-1, 0, 1].any(down => @is_on_floor(cell.moved(right, down))))
  if is_by_floor { '█' } else { ' ' }
}

fn Sheet.is_in_wall(self, span: Span, spot: Rect) -> Bool {
  span.behind(@thickness(span)).overlaps(spot)
}

// Returns false, and writes nothing, if the number would be cut off or would touch another.
fn Sheet.label(self, edit rows: List<List<Char>>, centre: Point, number: Str) -> Bool {
  edit row = rows[(@bounds.top - centre.y) / (2 * @scale) + 1]
  start = (centre.x - @bounds.left) / @scale + 1 - number.size / 2
  end = start + number.size
  if start < 0 or end > row.size { return false }
  if row[max(start - 1, 0)..min(end + 1, row.size)].any(symbol => symbol.is_digit()) {
    return false
  }

  for i, digit in number.char_list() { row[start + i] = digit }
  true
}
