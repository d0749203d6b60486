// The plan's measurements, and where on the page each can be read.
part of plan

// A line keeps this far from another that runs the same way, and from that one's number. Any
// closer, and it wouldn't be plain which number is whose.
const line_spacing = 9

// A level or upright line with a tick at each end, and the length written along it. The number is
// `shift` pixels right of the middle, or below it. Unless it's flipped, it's above a level line,
// and to the left of an upright one.
data Measure { from: Point, to: Point, millimetres: Int, shift: Int = 0, is_flipped: Bool = false }

fn Measure.line(self) -> Rect { Rect.between(@from, @to) }

fn Measure.is_level(self) -> Bool { @from.y == @to.y }

// The number is written just above this point, or just to its left.
fn Measure.anchor(self) -> Point {
  Point { x, y } = @line().centre()
  across = if @is_flipped { digit_height + 10 } else { 0 }
  if @is_level() {
    Point { x: x + @shift, y: y + across }
  } else {
    Point { x: x + across, y: y + @shift }
  }
}

fn Measure.number_box(self) -> Rect {
  Point { x, y } = @anchor()
  (half, near, far) = (text_width("{@millimetres}") / 2 + 2, 2, digit_height + 8)
  if @is_level() {
    Rect { left: x - half, bottom: y - far, right: x + half, top: y - near }
  } else {
    Rect { left: x - far, bottom: y - half, right: x - near, top: y + half }
  }
}

fn Measure.runs_into(self, boxes: [Rect]) -> Bool {
  number = @number_box()
  boxes.any(box => box.overlaps(number))
}

// What its ticks cover, and all that's within this distance of its line.
fn Measure.strokes(self, distance: Int = 2) -> [Rect; 3] {
  [@beside_line(distance), Rect.between(@from, @from).grown(5), Rect.between(@to, @to).grown(5)]
}

// The parts of the page that its line denies to another's number.
fn Measure.boxes_for(self, other: Measure) -> [Rect; 3] {
  if @is_level() == other.is_level() { @strokes(line_spacing) } else { @strokes() }
}

fn Measure.beside_line(self, distance: Int) -> Rect {
  across: Direction = if @is_level() { :up } else { :right }
  @line().moved(across, -distance).spanning(@line().moved(across, distance))
}

// Whether its line is too near the other's number, or runs along its line. Two lines may cross, or
// meet end to end.
fn Measure.crowds(self, other: Measure) -> Bool {
  other.runs_into(@boxes_for(other))
    or (@is_level() == other.is_level()
      and @beside_line(line_spacing).overlaps(other.beside_line(1)))
}

// How far the number may shift each way. Of it and the line, the shorter stays within the longer.
fn Measure.slack(self) -> Int {
  (@line().width() + @line().height() - text_width("{@millimetres}")).abs() / 2
}

// All that the number could cover, wherever it's shifted to.
fn Measure.number_range(self) -> Rect {
  Measure { ..self, shift: -@slack() }.number_box()
    .spanning(Measure { ..self, shift: @slack() }.number_box())
}

// Moves the number from the middle of the line, as little as clears these boxes.
fn Measure.avoiding(self, boxes: [Rect]) -> Measure? {
  for distance in 0..=@slack() by 2 {
    for shift in [-distance, distance] {
      moved = Measure { ..self, shift }
      if not moved.runs_into(boxes) { return moved }
    }
  }

  none
}

// What's on the page so far.
data Clutter {
  area: Rect,               // Every number is inside this.
  solids: List<Rect>,       // No number is on these.
  labels: List<Rect> = [],  // No number or line is on these.
  route: List<Rect> = [],   // A number keeps off these if it can.
  measures: List<Measure> = [],
}

// Each measurement comes as the lines that it could have, best first. It gets none if no line has a
// clear place for its number.
fn Clutter.place(edit self, choices: [List<Measure>]) -> List<Measure?> {
  // At first, each leaves room for the best lines of those that come after it.
  var placed = List<Measure?>()
  for i, lines in choices { placed.push(@add_one_of(lines, choices[i + 1..])) }
  for i, lines in choices {
    if placed[i] is none {
      placed[i] = @add_one_of(lines + lines.map(line => Measure { ..line, is_flipped: true }), [])
    }
  }

  placed
}

fn Clutter.add_one_of(edit self, lines: [Measure], waiting: [List<Measure>]) -> Measure? {
  for line in lines {
    measure = @fit(line, waiting) else continue
    @measures.push(measure)
    return measure
  }

  none
}

// Finds a place for the number, if the line itself can be drawn.
fn Clutter.fit(self, line: Measure, waiting: [List<Measure>]) -> Measure? {
  if line.from == line.to or @measures.any(other => line.crowds(other)) { return none }
  if line.strokes().any(stroke => @labels.any(label => label.overlaps(stroke))) { return none }

  range = line.number_range()
  var taken = overlapping(range, @solids) + overlapping(range, @labels)
  taken.extend(range.spanning(@area).around(@area))
  for other in @measures {
    taken.extend(overlapping(range, other.boxes_for(line)))
    if other.number_box().overlaps(range) { taken.push(other.number_box()) }
  }

  for lines in waiting {
    if lines.first() is some(best) { taken.extend(overlapping(range, best.boxes_for(line))) }
  }

  line.avoiding(taken + overlapping(range, @route)) else line.avoiding(taken)
}

fn overlapping(range: Rect, boxes: [Rect]) -> List<Rect> {
  boxes.filter(box => box.overlaps(range))
}

fn Measure.draw(self, colour: Str) -> Html {
  Measure { from, to, millimetres, .. } = self
  ticks = [from, to].map(at => "M {at.x - 4} {at.y + 4} l 8 -8").join(" ")
  Point { x, y } = @anchor()
  place = "translate({x} {y}) rotate({if @is_level() { 0 } else { -90 }})"
  """
    <path d="M {from.x} {from.y} L {to.x} {to.y} {ticks}" fill="none" stroke="{colour}"/>
    <g transform="{place}">{draw_centred(Point { x: 0, y: -5 }, "{millimetres}", colour)}</g>

    """
}

fn Measure.draw_background(self) -> Html {
  box = @number_box()
  """
    <rect x="{box.left}" y="{box.bottom}" width="{box.width()}" height="{box.height()}" fill="{floor_colour}"/>

    """
}
