// Reads the table of measurements back from a report, as someone with a tape measure would.
import ./geometry { Rect }
import ./model/tiles { Tile }

const headings: Map<Text, Tile> = Map.of_pairs([
  ("up", (0, 1)),
  ("right", (1, 0)),
  ("down", (0, -1)),
  ("left", (-1, 0)),
  ("above", (0, 1)),
  ("to the right", (1, 0)),
  ("below", (0, -1)),
  ("to the left", (-1, 0)),
])

pub data Row { cells: List<Text>, body: Rect, facing: Tile, spaces: List<Space> }
pub data Space { rect: Rect, toward: Tile, reach: Int }

pub fn number(text: Str) -> Int { text.to_int() else panic("expected a number") }

pub fn cells_of(line: Str) -> List<Text> {
  line.split_text("  ").filter(cell => not cell.is_blank()).map(cell => "{cell.trim()}")
}

// This is given only the report, so whatever that leaves out is missed here too. There are no rows
// if the room earned nothing.
pub fn rows_of(report: Str) -> List<Row> {
  lines = report.lines()
  header = lines.find_where(line => line.starts_with("No.")) else return []
  lines[header + 1..].map(line => read_row(cells_of(line)))
}

fn read_row(cells: [Text]) -> Row {
  [_, _, _, xs, ys, faces, kept_free] = cells else panic("a row has seven cells")
  [left, _, right] = xs.words().list() else panic("x is a range")
  [bottom, _, top] = ys.words().list() else panic("y is a range")
  body = Rect { left: number(left), bottom: number(bottom), right: number(right), top: number(top) }
  facing = headings[faces]
  (reaches, alongside) = kept_free.trim_suffix(")").cut_text(" (alongside ")
  flanked = if alongside is some(range) { part_of(body, range) } else { body }
  spaces = reaches.split_text(", ").filter(phrase => phrase != "-").map(phrase => {
    (digits, some(side)) = phrase.cut(' ') else panic("a space has a size and a side")
    (toward, reach) = (headings[side], number(digits))
    beside = if toward == facing { body } else { flanked }
    Space { rect: beyond(beside, toward, reach), toward, reach }
  })

  Row { cells: copy cells, body, facing, spaces }
}

fn part_of(body: Rect, range: Str) -> Rect {
  match range.words().list() {
    ["x", from, "to", to] => Rect { ..body, left: number(from), right: number(to) }
    ["y", from, "to", to] => Rect { ..body, bottom: number(from), top: number(to) }
    else => panic("expected a range of x or y")
  }
}

fn beyond(rect: Rect, toward: Tile, reach: Int) -> Rect {
  match toward {
    (0, 1) => Rect { ..rect, bottom: rect.top, top: rect.top + reach }
    (1, 0) => Rect { ..rect, left: rect.right, right: rect.right + reach }
    (0, -1) => Rect { ..rect, top: rect.bottom, bottom: rect.bottom - reach }
    else => Rect { ..rect, right: rect.left, left: rect.left - reach }
  }
}
