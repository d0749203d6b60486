// A plan to scale, as an SVG file. Numbers that place things on the page are in pixels.
part measures

import markup
import unicode
import ./arrangement { Arrangement }
import ./assessment { Assessment }
import ./furniture { Footprint, Item }
import ./geometry { Direction, Frame, Length, Point, Rect }
import ./lanes { Lane }
import ./outline { Outline, Wall }
import ./report
import ./room { Door, Room, Span }
import ./walker { Walker }

const plan_size = 680  // The room's longer side is drawn this long.
const margin = 30
const border = 60  // This surrounds the room, and holds its walls and their measurements.
const wall_thickness = 9
const line_height = 20
const font_size = 13
const char_width = 8  // This is generous for that font.
const digit_height = 10
const route_thickness = 3
const dot_radius = 5

// How far behind a wall its measurement's line may be, best first. The negative ones are in the
// room.
const wall_offsets = [32, 28, 36, 24, 40, 20, 16, -12, -16, -20, -24, -28, -32]

const ink = "#26303a"
const route_colour = "#7a3fc4"
const floor_colour = "#fdfcf9"

table Tint  | fill: Str | stroke: Str | title: Str {
  furniture | "#e9d8b8" | "#6b5633"   | "Furniture"
  standing  | "#d5efd9" | "#3d8b50"   | "Standing space"
  door      | "#fbe3d3" | "#c2621d"   | "Door"
  window    | "#dcecfa" | "#2f76b5"   | "Window, with no tall items"
  radiator  | "#f2c4c4" | "#b03a3a"   | "Radiator"
}

// Maps millimetres to pixels. The room's bounds begin `top` pixels down the page.
data Page { bounds: Rect, top: Int }

fn Page.pixels(self, millimetres: Int) -> Int { @scale(F64(millimetres)) }

fn Page.scale(self, millimetres: F64) -> Int {
  (@exact(millimetres) + 0.5).floor().to_int() else panic("a room has a size")
}

fn Page.exact(self, millimetres: F64) -> F64 {
  millimetres * F64(plan_size) / F64(max(@bounds.width(), @bounds.height()))
}

fn Page.point(self, point: Point) -> Point { @at(F64(point.x), F64(point.y)) }

fn Page.at(self, x: F64, y: F64) -> Point {
  Point {
    x: margin + border + @scale(x - F64(@bounds.left)),
    y: @top + @scale(F64(@bounds.top) - y),
  }
}

// A door's arc may meet a wall part of the way through a millimetre.
fn Page.point_in(self, frame: Frame, across: F64, forward: F64) -> Point {
  @at(
    F64(frame.origin.x) + F64(frame.across().dx) * across + F64(frame.facing.dx) * forward,
    F64(frame.origin.y) + F64(frame.across().dy) * across + F64(frame.facing.dy) * forward,
  )
}

fn Page.box(self, rect: Rect) -> Rect {
  Rect.between(
    @point(Point { x: rect.left, y: rect.top }),
    @point(Point { x: rect.right, y: rect.bottom }),
  )
}

// A point on the plan, moved by some pixels. The page's y runs down.
fn Page.near(self, point: Point, direction: Direction, pixels: Int) -> Point {
  at = @point(point)
  Point { x: at.x + direction.dx * pixels, y: at.y - direction.dy * pixels }
}

// If the room earned nothing, it's drawn empty, so that an older plan isn't left as evidence.
pub fn draw(assessment: Assessment) -> Text {
  room = assessment.room
  evidence = assessment.earned()
  heading = report.verdict(assessment)
  page = Page { bounds: room.outline.bounds(), top: margin + heading.size * line_height + border }
  key_y = page.top + page.pixels(page.bounds.height()) + border + line_height

  var parts: List<Html> = [draw_heading(heading), page.draw_floor(room)]
  if evidence is some(arrangement) { parts.extend(page.draw_spaces(arrangement)) }

  (reaches, lengths) = page.measure(room, evidence)
  drawn_lengths = lengths.filter_map(length => length)

  // A route runs over the swings, and under all the writing.
  parts.extend(room.doors.map(door => page.draw_door_swing(door)))
  if evidence is some(arrangement) and arrangement.set.route is some(route) {
    parts.extend(page.draw_route(arrangement, route))
    parts.extend(page.draw_backgrounds(arrangement, reaches + drawn_lengths))
  }

  parts.extend(reaches.map(reach => reach.draw(Tint.standing.stroke)))
  if evidence is some(arrangement) { parts.extend(page.draw_furniture(arrangement)) }
  parts.extend(page.draw_fixtures(room) + drawn_lengths.map(length => length.draw(ink)))
  parts.push(draw_key(page.bounds, evidence?.set.route, key_y))

  rows = evidence.map(arrangement => report.measurements(arrangement)) else []
  (schedule, schedule_width) = draw_table(rows, key_y + 3 * line_height)
  parts.extend(schedule)

  var bottom = key_y + (rows.size + 2) * line_height
  if lengths.has(none) { bottom += line_height }
  for i, wall in room.outline.walls {
    if lengths[i] is not none { continue }
    bottom += line_height
    parts.push(
      draw_text(margin, bottom, "Wall from {wall.start} to {wall.end}: {wall.length()} long")
    )
  }

  heading_width = (heading.map(line => text_width(line)).max() else 0) * 3 / 2
  width = 2 * margin + max(plan_size + 2 * border, max(schedule_width, heading_width))
  height = bottom + margin
  svg: Html = """
    <svg xmlns="http://www.w3.org/2000/svg" width="{width}" height="{height}" viewBox="0 0 {width} {height}" font-family="sans-serif" font-size="{font_size}">
    <rect width="{width}" height="{height}" fill="white"/>
    {parts}</svg>

    """
  svg.xml()
}

fn draw_heading(lines: [Text]) -> Html {
  var parts = List<Html>()
  for i, line in lines {
    size = if i == 0 { 20 } else { font_size }
    y = margin + 10 + i * line_height
    parts.push("<text x='{margin}' y='{y}' font-size='{size}' fill='{ink}'>{line}</text>\n")
  }

  "{parts}"
}

// The walls are a thick line, of which the floor hides the inner half.
fn Page.draw_floor(self, room: Room) -> Html {
  points = room.outline.walls.map(wall => @point(wall.start)).map(at => "{at.x},{at.y}").join(" ")
  clearances = room.windows.map(window => @draw_lanes(window.lanes, window.span, :window))
  """
    <polygon points="{points}" fill="none" stroke="{ink}" stroke-width="{2 * wall_thickness}"/>
    <polygon points="{points}" fill="{floor_colour}"/>
    {clearances}
    """
}

fn Page.draw_spaces(self, evidence: Arrangement) -> List<Html> {
  spaces = evidence.footprints()
    .flat_map(footprint => footprint.spaces.filter(space => not space.is_empty()))
  spaces.map(space => @draw_rect(space, :standing))
}

// Returns the standing spaces' measurements that have a clear place, and each wall's if it has one.
fn Page.measure(self, room: Room, evidence: Arrangement?) -> (List<Measure>, List<Measure?>) {
  var clutter = Clutter {
    area: @box(@bounds).grown(border),
    solids: room.outline.walls.map(wall => @wall_box(wall))
      + room.radiators.map(radiator => @box(radiator.body())),
  }

  var reaches = List<List<Measure>>()
  if evidence is some(arrangement) {
    for i, footprint in arrangement.footprints() {
      clutter.solids.push(@box(footprint.body))
      for line in @label(footprint, i + 1, arrangement.set.items[i]) {
        clutter.labels.push(line.box())
      }
    }

    clutter.solids.extend(@dot_boxes(arrangement))
    clutter.route = @route_boxes(arrangement)
    reaches = @reaches(arrangement)
  }

  placed = clutter.place(reaches + room.outline.walls.map(wall => @wall_length(wall, room.outline)))
  (placed[..reaches.size].filter_map(reach => reach), copy placed[reaches.size..])
}

// Each standing space is marked with how far it reaches from its item.
fn Page.reaches(self, evidence: Arrangement) -> List<List<Measure>> {
  var choices = List<List<Measure>>()
  for i, footprint in evidence.footprints() {
    frame = evidence.frames[i]
    for side, space in footprint.spaces {
      if space.is_empty() { continue }
      choices.push(@reach(space, if side == 0 { frame.facing } else { frame.across() }))
    }
  }

  choices
}

// The lines that cross the space in this direction, from its middle outward.
fn Page.reach(self, space: Rect, direction: Direction) -> List<Measure> {
  (box, Point { x, y }) = (@box(space), @point(space.centre()))
  if direction.is_horizontal() {
    outward_from(y, box.bottom, box.top).map(at => Measure {
      from: Point { x: box.left, y: at },
      to: Point { x: box.right, y: at },
      millimetres: space.width(),
    })
  } else {
    outward_from(x, box.left, box.right).map(at => Measure {
      from: Point { x: at, y: box.top },
      to: Point { x: at, y: box.bottom },
      millimetres: space.height(),
    })
  }
}

// These stop short of both edges, where a line could be taken for the next space's.
fn outward_from(middle: Int, low: Int, high: Int) -> List<Int> {
  var places: List<Int> = [middle]
  for distance in 4..high - low by 4 {
    places.extend([middle + distance, middle - distance].filter(at => low + 4 <= at <= high - 4))
  }

  places
}

// The line that the walker's centre follows, with a dot where it reaches each door and standing
// space.
fn Page.draw_route(self, evidence: Arrangement, width: Length) -> List<Html> {
  points = evidence.walk.map(stop => @centre_at(stop, width)).map(((x, y)) => "{x},{y}").join(" ")
  line: Html = """
    <polyline points="{points}" fill="none" stroke="{route_colour}" stroke-width="{route_thickness}" stroke-linejoin="round"/>

    """
  var parts: List<Html> = [line]
  for stop in dotted_stops(evidence, width) {
    (x, y) = @centre_at(stop, width)
    parts.push("<circle cx='{x}' cy='{y}' r='{dot_radius}' fill='{route_colour}'/>\n")
  }

  parts
}

fn dotted_stops(evidence: Arrangement, width: Length) -> List<Point> {
  walker = Walker { width }
  goals = evidence.room.doors.map(door => walker.goal_at(door))
    + evidence.footprints().flat_map(footprint => walker.goals_by(footprint))
  goals.map(
    goal => evidence.walk.first_where(stop => goal.has(stop)) else panic("the walk was checked")
  )
}

// This isn't rounded to a pixel, since a walker may not have a millimetre to spare.
fn Page.centre_at(self, stop: Point, width: Length) -> (Text, Text) {
  x = F64(margin + border) + @exact(F64(stop.x - @bounds.left) + F64(width) / 2.0)
  y = F64(@top) + @exact(F64(@bounds.top - stop.y) - F64(width) / 2.0)
  (x.to_fixed(4), y.to_fixed(4))
}

// What a dot would cover at this stop.
fn Page.dot_box(self, stop: Point, width: Length) -> Rect {
  centre = @at(F64(stop.x) + F64(width) / 2.0, F64(stop.y) + F64(width) / 2.0)
  Rect.between(centre, centre).grown(dot_radius + 1)
}

fn Page.dot_boxes(self, evidence: Arrangement) -> List<Rect> {
  width = evidence.set.route else return []
  dotted_stops(evidence, width).map(stop => @dot_box(stop, width))
}

// The parts of the page that the route's line and its dots may cover.
fn Page.route_boxes(self, evidence: Arrangement) -> List<Rect> {
  width = evidence.set.route else return []
  stops = evidence.walk.map(stop => @dot_box(stop, width))
  List.filled_by(stops.size, i => stops[max(i - 1, 0)].spanning(stops[i]))
}

// The route passes behind any number that's still in its way.
fn Page.draw_backgrounds(self, evidence: Arrangement, measures: [Measure]) -> List<Html> {
  route = @route_boxes(evidence)
  measures.filter(measure => measure.runs_into(route)).map(measure => measure.draw_background())
}

fn Page.draw_lanes(self, found: [Lane], span: Span, tint: Tint) -> Html {
  "{found.map(lane => @draw_rect(lane.rect(span.frame), tint))}"
}

// The swing's far edge follows the arc, except along the walls that are inside it.
fn Page.draw_door_swing(self, door: Door) -> Html {
  if door.opens is not :inward { return @draw_lanes(door.lanes, door.span, :door) }
  Span { frame, width } = door.span
  hinge = @point(frame.origin)
  var path: Text = "M {hinge.x} {hinge.y}", across = 0.0
  for lane in door.lanes {
    (from, depth) = (F64(lane.from), F64(lane.depth))
    to = min(F64(lane.to), reach_of_arc(width, depth))
    if to <= from { continue }
    if across < from { path += @arc(door.span, across, from) }
    (start, end) = (@point_in(frame, from, depth), @point_in(frame, to, depth))
    path += " L {start.x} {start.y} L {end.x} {end.y}"
    across = to
  }

  path += @arc(door.span, across, F64(width))
  "<path d='{path} Z' fill='{Tint.door.fill}' fill-opacity='0.6' stroke='{Tint.door.stroke}'/>\n"
}

// Continues a path along a door's arc, between two distances across from its hinge.
fn Page.arc(self, span: Span, from: F64, to: F64) -> Text {
  start = @point_in(span.frame, from, reach_of_arc(span.width, from))
  end = @point_in(span.frame, to, reach_of_arc(span.width, to))
  radius = @pixels(span.width)
  sweep = if span.frame.is_mirrored { 0 } else { 1 }
  " L {start.x} {start.y} A {radius} {radius} 0 0 {sweep} {end.x} {end.y}"
}

// How far forward a quarter circle reaches at this distance across, or the other way round.
fn reach_of_arc(radius: Int, distance: F64) -> F64 {
  (F64(radius * radius) - distance * distance).sqrt()
}

fn Page.draw_furniture(self, evidence: Arrangement) -> List<Html> {
  var parts = List<Html>()
  for i, footprint in evidence.footprints() {
    parts.push(@draw_rect(footprint.body, :furniture))
    for line in @label(footprint, i + 1, evidence.set.items[i]) {
      parts.push(draw_centred(line.at, line.text, ink, line.size))
    }
  }

  parts
}

// `at` is the middle of its baseline.
data LabelLine { at: Point, text: Text, size: Int }

// This allows for wide letters, which may spill out of their item.
fn LabelLine.box(self) -> Rect {
  wide = @text.char_list().count(c => c is not ' ' | '0'..='9' | 'a'..='l' | 'n'..='v' | 'x'..='z')
  half = ((text_width(@text) + wide * (font_size - char_width)) * @size).ceil_div(2 * font_size)
  Rect { left: @at.x - half, bottom: @at.y - @size, right: @at.x + half, top: @at.y + @size / 4 }
}

// The number is always shown, and the name and the size if there's room for them.
fn Page.label(self, footprint: Footprint, number: Int, item: Item) -> List<LabelLine> {
  var lines: List<Text> = ["{number}"]
  for line in [item.name, "{item.width} x {item.depth}"] {
    is_narrow_enough = text_width(line) <= @pixels(footprint.body.width())
    if is_narrow_enough and (lines.size + 1) * 16 <= @pixels(footprint.body.height()) {
      lines.push(line)
    }
  }

  box = @box(footprint.body)
  size = size_to_fit(lines[0], box)
  Point { x, y } = box.centre()
  baseline = y + digit_height * size / (2 * font_size) - 8 * (lines.size - 1)
  List.filled_by(lines.size, i => LabelLine {
    at: Point { x, y: baseline + 16 * i },
    text: lines[i],
    size,
  })
}

// A number that spilled out of a small item would run into its neighbour's, or be hidden under it.
fn size_to_fit(number: Str, box: Rect) -> Int {
  widest = box.width() * font_size / text_width(number)
  tallest = box.height() * font_size / digit_height
  min(widest, tallest).clamp(1, font_size)
}

fn Page.draw_fixtures(self, room: Room) -> List<Html> {
  room.radiators.map(radiator => @draw_rect(radiator.body(), :radiator))
    + room.windows.map(window => @draw_opening(window.span, :window))
    + room.doors.map(door => @draw_opening(door.span, :door))
}

fn Page.draw_opening(self, span: Span, tint: Tint) -> Html {
  outside = @near(span.end(), span.frame.facing.opposite(), wall_thickness)
  draw_box(Rect.between(@point(span.frame.origin), outside), tint, "1")
}

// What a wall may cover, along with the corner at each end.
fn Page.wall_box(self, wall: Wall) -> Rect {
  outward = wall.frame().facing.opposite()
  faces = [0, wall_thickness].map(
    depth => Rect.between(@near(wall.start, outward, depth), @near(wall.end, outward, depth))
  )
  faces[0].grown(wall_thickness).intersection(faces[1].grown(wall_thickness))
}

// The lines that could measure a wall. None is nearer to a wall that's straight across from this
// one, or it would seem to measure that.
fn Page.wall_length(self, wall: Wall, outline: Outline) -> List<Measure> {
  frame = wall.frame()
  longest = max(@bounds.width(), @bounds.height())
  band = frame.rect(0, -longest - 1, wall.length(), 2 * longest + 2)
  var behind = longest, ahead = longest
  for other in outline.walls {
    if not other.cuts(band) { continue }
    gap = wall.start.distance_to(other.start, frame.facing)
    if gap < 0 { behind = min(behind, -gap) } else if gap > 0 { ahead = min(ahead, gap) }
  }

  offsets = wall_offsets.filter(offset => -@pixels(ahead) < 2 * offset < @pixels(behind))
  offsets.map(offset => Measure {
    from: @near(wall.start, frame.facing, -offset),
    to: @near(wall.end, frame.facing, -offset),
    millimetres: wall.length(),
  })
}

// Anything that's only kept clear is see-through, since such areas may overlap.
fn Page.draw_rect(self, rect: Rect, tint: Tint) -> Html {
  draw_box(@box(rect), tint, if tint is :furniture | :radiator { "1" } else { "0.6" })
}

fn draw_box(box: Rect, tint: Tint, opacity: Str) -> Html {
  """
    <rect x="{box.left}" y="{box.bottom}" width="{box.width()}" height="{box.height()}" fill="{tint.fill}" fill-opacity="{opacity}" stroke="{tint.stroke}"/>

    """
}

fn draw_centred(at: Point, text: Str, colour: Str, size: Int = font_size) -> Html {
  "<text x='{at.x}' y='{at.y}' text-anchor='middle' font-size='{size}' fill='{colour}'>{text}</text>\n"
}

fn draw_text(x: Int, y: Int, text: Str) -> Html {
  "<text x='{x}' y='{y}' fill='{ink}'>{text}</text>\n"
}

fn text_width(text: Str) -> Int { unicode.display_width(text) * char_width }

fn draw_key(bounds: Rect, route: Length?, y: Int) -> Html {
  var parts = List<Html>(), x = margin
  for tint in Tint.all {
    parts.push(draw_box(Rect { left: x, bottom: y - 12, right: x + 14, top: y + 2 }, tint, "1"))
    parts.push(draw_text(x + 20, y, tint.title))
    x += 36 + text_width(tint.title)
  }

  if route is some(width) {
    parts.push(
      "<path d='M {x} {y - 5} h 14' stroke='{route_colour}' stroke-width='{route_thickness}'/>\n"
    )
    parts.push(draw_text(x + 20, y, "{width} mm route"))
  }

  note = "In millimetres. x runs right from {bounds.left} at the leftmost wall, "
    + "and y runs up from {bounds.bottom} at the lowest."
  "{parts}{draw_text(margin, y + line_height + 4, note)}"
}

// Also returns the table's width.
fn draw_table(rows: [List<Text>], y: Int) -> (List<Html>, Int) {
  var cells = List<Html>(), width = 0
  header = rows.first() else return (cells, width)
  for column in 0..header.size {
    var widest = 0
    for i, row in rows {
      cells.push(draw_text(margin + width, y + i * line_height, row[column]))
      widest = max(widest, text_width(row[column]))
    }

    width += widest + char_width
  }

  (cells, width)
}
