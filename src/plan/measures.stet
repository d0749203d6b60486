// The plan's measurements, and where on the page each can be read.
import ../arrangement { Arrangement }
import ../furniture { space_directions }
import ../geometry { Direction, Point, Rect }
import ../outline { Outline, Wall }
import ../room { Room }
import ./labels { label }
import ./page { Page, PixelRect, digit_height, text_width, wall_thickness }
import ./route { Route }

// How far behind a wall its measurement's line may be, best first. The negative ones are in the
// room.
const wall_offsets = [32, 28, 36, 24, 40, 20, 16, -12, -16, -20, -24, -28, -32]

// The lines that are tried across a standing space are this far apart.
const line_step = 4

// A line keeps this far from another that runs the same way, and from that one's number. Any
// closer, and it wouldn't be plain which number is whose.
const line_spacing = 9

// `reaches` say how far standing spaces reach from their items, and `lengths` how long walls are. A
// space with no clear place for its measure is left out, and such a wall is in `unmeasured`.
pub data Measures {
  reaches: List<Measure> = [],
  lengths: List<Measure> = [],
  unmeasured: List<Wall> = [],
}

pub fn Measures.place(page: Page, room: Room, evidence: Arrangement?, route: Route?) -> Measures {
  // The standing spaces go first, and so have the first choice of places.
  var requests = evidence.map(arrangement => space_requests(page, arrangement)) else []
  for wall in room.outline.walls {
    requests.push(Request { subject: :wall(wall), lines: lines_along(page, wall, room.outline) })
  }

  var clutter = Clutter(page, room, evidence, route), measures = Measures {}
  clutter.place(edit requests)
  for request in requests {
    match (request.subject, request.placed) {
      (:space, some(reach)) => measures.reaches.push(reach)
      (:space, none) => {}
      (:wall(_), some(length)) => measures.lengths.push(length)
      (:wall(wall), none) => measures.unmeasured.push(wall)
    }
  }

  measures
}

// ---- The lines that could measure each thing ----

// Something to measure, the lines that it could have, best first, and the one that it was given.
data Request { subject: Subject, lines: List<Measure>, placed: Measure? = none }
type Subject = space | wall(Wall)

fn space_requests(page: Page, evidence: Arrangement) -> List<Request> {
  var requests = List<Request>()
  for i, footprint in evidence.footprints() {
    directions = space_directions(evidence.frames[i])
    for j, space in footprint.spaces {
      if space.is_empty() { continue }
      requests.push(Request { subject: :space, lines: lines_across(page, space, directions[j]) })
    }
  }

  requests
}

// The lines that cross the space in this direction, from its middle outward.
fn lines_across(page: Page, space: Rect, direction: Direction) -> List<Measure> {
  (box, Point { x, y }) = (page.box(space), page.point(space.centre()))
  if direction.is_horizontal() {
    outward_from(y, box.bottom, box.top).map(at => Measure {
      from: Point { x: box.left, y: at },
      to: Point { x: box.right, y: at },
      millimetres: space.width(),
    })
  } else {
    outward_from(x, box.left, box.right).map(at => Measure {
      from: Point { x: at, y: box.top },
      to: Point { x: at, y: box.bottom },
      millimetres: space.height(),
    })
  }
}

// These stop short of both edges, where a line could be taken for the next space's.
fn outward_from(middle: Int, low: Int, high: Int) -> List<Int> {
  var places: List<Int> = [middle]
  for distance in line_step..high - low by line_step {
    either_side = [middle + distance, middle - distance]
    places.extend(either_side.filter(at => low + line_step <= at <= high - line_step))
  }

  places
}

// The lines that could measure a wall. None is nearer to a wall that's straight across from this
// one, or it would seem to measure that.
fn lines_along(page: Page, wall: Wall, outline: Outline) -> List<Measure> {
  frame = wall.frame()
  longest = max(page.bounds.width(), page.bounds.height())
  band = frame.rect(0, -longest - 1, wall.length(), 2 * longest + 2)
  var behind = longest, ahead = longest
  for other in outline.walls {
    if not other.cuts(band) { continue }
    gap = wall.start.distance_to(other.start, frame.facing)
    if gap < 0 { behind = min(behind, -gap) } else if gap > 0 { ahead = min(ahead, gap) }
  }

  offsets = wall_offsets.filter(offset => -page.pixels(ahead) < 2 * offset < page.pixels(behind))
  offsets.map(offset => Measure {
    from: page.near(wall.start, frame.facing, -offset),
    to: page.near(wall.end, frame.facing, -offset),
    millimetres: wall.length(),
  })
}

// ---- One measure ----

// A level or upright line with a tick at each end, and the length written along it. The number is
// `shift` pixels right of the middle, or below it. Unless it's flipped, it's above a level line,
// and to the left of an upright one.
pub data Measure {
  from: Point,
  to: Point,
  millimetres: Int,
  shift: Int = 0,
  is_flipped: Bool = false,
}

fn Measure.line(self) -> PixelRect { Rect.between(@from, @to) }

pub fn Measure.is_level(self) -> Bool { @from.y == @to.y }

// The number is written just above this point, or just to its left.
pub fn Measure.anchor(self) -> Point {
  Point { x, y } = @line().centre()
  across = if @is_flipped { digit_height + 10 } else { 0 }
  if @is_level() {
    Point { x: x + @shift, y: y + across }
  } else {
    Point { x: x + across, y: y + @shift }
  }
}

pub fn Measure.number_box(self) -> PixelRect {
  Point { x, y } = @anchor()
  (half, near, far) = (text_width("{@millimetres}") / 2 + 2, 2, digit_height + 8)
  if @is_level() {
    Rect { left: x - half, bottom: y - far, right: x + half, top: y - near }
  } else {
    Rect { left: x - far, bottom: y - half, right: x - near, top: y + half }
  }
}

pub fn Measure.runs_into(self, boxes: [PixelRect]) -> Bool {
  number = @number_box()
  boxes.any(box => box.overlaps(number))
}

// What its ticks cover, and all that's within this distance of its line.
fn Measure.strokes(self, distance: Int = 2) -> [PixelRect; 3] {
  [@beside_line(distance), Rect.between(@from, @from).grown(5), Rect.between(@to, @to).grown(5)]
}

// The parts of the page that its line denies to another's number.
fn Measure.boxes_for(self, other: Measure) -> [PixelRect; 3] {
  if @is_level() == other.is_level() { @strokes(line_spacing) } else { @strokes() }
}

fn Measure.beside_line(self, distance: Int) -> PixelRect {
  across: Direction = if @is_level() { :up } else { :right }
  @line().moved(across, -distance).spanning(@line().moved(across, distance))
}

// Whether its line is too near the other's number, or runs along its line. Two lines may cross, or
// meet end to end.
fn Measure.crowds(self, other: Measure) -> Bool {
  other.runs_into(@boxes_for(other))
    or (@is_level() == other.is_level()
      and @beside_line(line_spacing).overlaps(other.beside_line(1)))
}

// How far the number may shift each way. Of it and the line, the shorter stays within the longer.
fn Measure.slack(self) -> Int {
  (@line().width() + @line().height() - text_width("{@millimetres}")).abs() / 2
}

// All that the number could cover, wherever it's shifted to.
fn Measure.number_range(self) -> PixelRect {
  Measure { ..self, shift: -@slack() }.number_box()
    .spanning(Measure { ..self, shift: @slack() }.number_box())
}

// Moves the number from the middle of the line, as little as clears these boxes.
fn Measure.avoiding(self, boxes: [PixelRect]) -> Measure? {
  for distance in 0..=@slack() by 2 {
    for shift in [-distance, distance] {
      moved = Measure { ..self, shift }
      if not moved.runs_into(boxes) { return moved }
    }
  }

  none
}

// ---- Finding clear places ----

// What's on the page so far.
data Clutter {
  area: PixelRect,               // Every number is inside this.
  solids: List<PixelRect>,       // No number is on these.
  labels: List<PixelRect> = [],  // No number or line is on these.
  route: List<PixelRect> = [],   // A number keeps off these if it can.
  measures: List<Measure> = [],
}

fn Clutter.new(page: Page, room: Room, evidence: Arrangement?, route: Route?) -> Clutter {
  var clutter = Clutter {
    area: page.area(),
    solids: room.outline.walls.map(wall => wall_box(page, wall))
      + room.radiators.map(radiator => page.box(radiator.body())),
  }

  if evidence is some(arrangement) {
    for i, footprint in arrangement.footprints() {
      clutter.solids.push(page.box(footprint.body))
      for line in label(page, footprint.body, i + 1, arrangement.set.items[i]) {
        clutter.labels.push(line.box())
      }
    }
  }

  if route is some(walked) {
    clutter.solids.extend(walked.dot_boxes(page))
    clutter.route = walked.boxes(page)
  }

  clutter
}

// What a wall may cover, along with the corner at each end.
fn wall_box(page: Page, wall: Wall) -> PixelRect {
  outward = wall.frame().facing.opposite()
  faces = [0, wall_thickness].map(
    depth => Rect.between(
      page.near(wall.start, outward, depth),
      page.near(wall.end, outward, depth),
    )
  )
  faces[0].grown(wall_thickness).intersection(faces[1].grown(wall_thickness))
}

// A request stays unplaced if none of its lines has a clear place for its number.
fn Clutter.place(edit self, edit requests: List<Request>) {
  // At first, each leaves room for the best lines of those that come after it.
  best_lines: List<Measure?> = requests.map(request => request.lines.first())
  for i, edit request in requests {
    request.placed = @add_one_of(request.lines, best_lines[i + 1..])
  }

  for edit request in requests {
    if request.placed is none {
      flipped = request.lines.map(line => Measure { ..line, is_flipped: true })
      request.placed = @add_one_of(request.lines + flipped, [])
    }
  }
}

fn Clutter.add_one_of(edit self, lines: [Measure], waiting: [Measure?]) -> Measure? {
  for line in lines {
    measure = @fit(line, waiting) else continue
    @measures.push(measure)
    return measure
  }

  none
}

// Finds a place for the number, if the line itself can be drawn.
fn Clutter.fit(self, line: Measure, waiting: [Measure?]) -> Measure? {
  if line.from == line.to or @measures.any(other => line.crowds(other)) { return none }
  if line.strokes().any(stroke => @labels.any(box => box.overlaps(stroke))) { return none }

  range = line.number_range()
  var taken = overlapping(range, @solids) + overlapping(range, @labels)
  taken.extend(range.spanning(@area).around(@area))
  for other in @measures {
    taken.extend(overlapping(range, other.boxes_for(line)))
    if other.number_box().overlaps(range) { taken.push(other.number_box()) }
  }

  for later in waiting {
    if later is some(best) { taken.extend(overlapping(range, best.boxes_for(line))) }
  }

  line.avoiding(taken + overlapping(range, @route)) else line.avoiding(taken)
}

fn overlapping(range: PixelRect, boxes: [PixelRect]) -> List<PixelRect> {
  boxes.filter(box => box.overlaps(range))
}
