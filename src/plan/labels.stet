// What the plan writes on each item, and where.
import ../furniture { Item }
import ../geometry { Point, Rect }
import ./page { Page, PixelRect, char_width, digit_height, font_size, text_width }

// A label's baselines are this far apart.
const line_height = 16

// `at` is the middle of its baseline.
pub data LabelLine { at: Point, text: Text, size: Int }

// The number is always shown, and the name and the size if there's room for them.
pub fn label(page: Page, body: Rect, number: Int, item: Item) -> List<LabelLine> {
  var lines: List<Text> = ["{number}"]
  for line in [item.name, "{item.width} x {item.depth}"] {
    is_narrow_enough = text_width(line) <= page.pixels(body.width())
    if is_narrow_enough and (lines.size + 1) * line_height <= page.pixels(body.height()) {
      lines.push(line)
    }
  }

  box = page.box(body)
  size = size_to_fit(lines[0], box)
  Point { x, y } = box.centre()

  // A lone number is centred on its item, and each further line raises it by half a line.
  baseline = y + digit_height * size / (2 * font_size) - (lines.size - 1) * line_height / 2
  List.filled_by(lines.size, i => LabelLine {
    at: Point { x, y: baseline + i * line_height },
    text: lines[i],
    size,
  })
}

// A number that spilled out of a small item would run into its neighbour's, or be hidden under it.
fn size_to_fit(number: Str, box: PixelRect) -> Int {
  widest = box.width() * font_size / text_width(number)
  tallest = box.height() * font_size / digit_height
  min(widest, tallest).clamp(1, font_size)
}

// All that it could cover. Wide letters may spill out of their item, and tails hang below the line.
pub fn LabelLine.box(self) -> PixelRect {
  wide = @text.char_list().count(c => may_be_wide(c))
  half = ((text_width(@text) + wide * (font_size - char_width)) * @size).ceil_div(2 * font_size)
  tail = @size / 4
  Rect { left: @at.x - half, bottom: @at.y - @size, right: @at.x + half, top: @at.y + tail }
}

// Spaces, digits and most small letters fit in `char_width`. Anything else, such as a capital, is
// allowed the font's whole size.
table may_be_wide(c: Char) -> Bool {
  'm' or 'w'                    => true
  ' ' or '0'..='9' or 'a'..='z' => false
  _                             => true
}
