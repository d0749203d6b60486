// Writes a plan to scale, as an SVG file. The modules in plan/ work out where its labels, its route
// and its measurements go. Numbers that place things on the page are in pixels.
import markup
import ./arrangement { Arrangement }
import ./assessment { Assessment }
import ./geometry { Length, Point, Rect }
import ./lanes { Lane }
import ./outline { Wall }
import ./plan/labels { label }
import ./plan/measures { Measure, Measures }
import ./plan/page {
  Page, PixelRect, border, char_width, font_size, margin, plan_size, text_width, wall_thickness,
}
import ./plan/route { Centre, Route, dot_radius }
import ./report
import ./room { Door, Room, Span }

const line_height = 20
const route_thickness = 3

const ink = "#26303a"
const route_colour = "#7a3fc4"
const floor_colour = "#fdfcf9"

table Tint  | fill: Str | stroke: Str | title: Str {
  furniture | "#e9d8b8" | "#6b5633"   | "Furniture"
  standing  | "#d5efd9" | "#3d8b50"   | "Standing space"
  door      | "#fbe3d3" | "#c2621d"   | "Door"
  window    | "#dcecfa" | "#2f76b5"   | "Window, with no tall items"
  radiator  | "#f2c4c4" | "#b03a3a"   | "Radiator"
}

// The page is a stack of these. Each ends `end` pixels down it, and needs this width between the
// margins. One that's always narrower than the picture needn't give a width.
data Section { parts: List<Html>, end: Int, width: Int = 0 }

// If the room earned nothing, it's drawn empty, so that an older plan isn't left as evidence.
pub fn draw(assessment: Assessment) -> Text {
  room = assessment.room
  evidence = assessment.earned()
  route = evidence.map(arrangement => Route.of(arrangement)) else none
  rows = evidence.map(arrangement => report.measurements(arrangement)) else []

  heading = draw_heading(report.verdict(assessment))
  page = Page { bounds: room.outline.bounds(), top: heading.end + border }
  measures = Measures.place(page, room, evidence, route)
  picture = draw_picture(page, room, evidence, route, measures)
  key = draw_key(page.bounds, route?.width, picture.end)
  schedule = draw_table(rows, key.end)
  walls = draw_wall_list(measures.unmeasured, schedule.end)
  svg_of([heading, picture, key, schedule, walls])
}

fn svg_of(sections: [Section]) -> Text {
  var width = 0, height = 0
  for section in sections {
    width = max(width, section.width + 2 * margin)
    height = section.end + margin
  }

  parts: List<Html> = sections.map(section => "{section.parts}")
  svg: Html = """
    <svg xmlns="http://www.w3.org/2000/svg" width="{width}" height="{height}" viewBox="0 0 {width} {height}" font-family="sans-serif" font-size="{font_size}">
    <rect width="{width}" height="{height}" fill="white"/>
    {parts}</svg>

    """
  svg.xml()
}

// ---- The picture of the room ----

// Later parts are drawn over earlier ones. A route runs over the swings, and under all the writing.
fn draw_picture(
  page: Page,
  room: Room,
  evidence: Arrangement?,
  route: Route?,
  measures: Measures,
) -> Section {
  var parts: List<Html> = [draw_floor(page, room)]
  if evidence is some(arrangement) { parts.extend(draw_spaces(page, arrangement)) }
  parts.extend(room.doors.map(door => draw_door_swing(page, door)))
  if route is some(walked) {
    parts.extend(draw_route(page, walked))
    parts.extend(draw_backgrounds(page, walked, measures.reaches + measures.lengths))
  }

  parts.extend(measures.reaches.map(reach => draw_measure(reach, Tint.standing.stroke)))
  if evidence is some(arrangement) { parts.extend(draw_furniture(page, arrangement)) }
  parts.extend(draw_fixtures(page, room))
  parts.extend(measures.lengths.map(length => draw_measure(length, ink)))

  end = page.top + page.pixels(page.bounds.height()) + border
  Section { parts, end, width: plan_size + 2 * border }
}

// The walls are a thick line, of which the floor hides the inner half.
fn draw_floor(page: Page, room: Room) -> Html {
  points =
    room.outline.walls.map(wall => page.point(wall.start)).map(at => "{at.x},{at.y}").join(" ")
  clearances = room.windows.map(window => draw_lanes(page, window.lanes, window.span, :window))
  """
    <polygon points="{points}" fill="none" stroke="{ink}" stroke-width="{2 * wall_thickness}"/>
    <polygon points="{points}" fill="{floor_colour}"/>
    {clearances}
    """
}

fn draw_lanes(page: Page, found: [Lane], span: Span, tint: Tint) -> Html {
  "{found.map(lane => draw_rect(page, lane.rect(span.frame), tint))}"
}

// The swing's far edge follows the arc, except along the walls that are inside it.
fn draw_door_swing(page: Page, door: Door) -> Html {
  if door.opens is not :inward { return draw_lanes(page, door.lanes, door.span, :door) }
  Span { frame, width } = door.span
  hinge = page.point(frame.origin)
  var path: Text = "M {hinge.x} {hinge.y}", across = 0.0
  for lane in door.lanes {
    (from, depth) = (F64(lane.from), F64(lane.depth))
    to = min(F64(lane.to), reach_of_arc(width, depth))
    if to <= from { continue }
    if across < from { path += arc(page, door.span, across, from) }
    (start, end) = (page.point_in(frame, from, depth), page.point_in(frame, to, depth))
    path += " L {start.x} {start.y} L {end.x} {end.y}"
    across = to
  }

  path += arc(page, door.span, across, F64(width))
  "<path d='{path} Z' fill='{Tint.door.fill}' fill-opacity='0.6' stroke='{Tint.door.stroke}'/>\n"
}

// Continues a path along a door's arc, between two distances across from its hinge.
fn arc(page: Page, span: Span, from: F64, to: F64) -> Text {
  start = page.point_in(span.frame, from, reach_of_arc(span.width, from))
  end = page.point_in(span.frame, to, reach_of_arc(span.width, to))
  radius = page.pixels(span.width)
  sweep = if span.frame.is_mirrored { 0 } else { 1 }
  " L {start.x} {start.y} A {radius} {radius} 0 0 {sweep} {end.x} {end.y}"
}

// How far forward a quarter circle reaches at this distance across, or the other way round.
fn reach_of_arc(radius: Int, distance: F64) -> F64 {
  (F64(radius * radius) - distance * distance).sqrt()
}

fn draw_fixtures(page: Page, room: Room) -> List<Html> {
  room.radiators.map(radiator => draw_rect(page, radiator.body(), :radiator))
    + room.windows.map(window => draw_opening(page, window.span, :window))
    + room.doors.map(door => draw_opening(page, door.span, :door))
}

fn draw_opening(page: Page, span: Span, tint: Tint) -> Html {
  outside = page.near(span.end(), span.frame.facing.opposite(), wall_thickness)
  draw_box(Rect.between(page.point(span.frame.origin), outside), tint, "1")
}

fn draw_spaces(page: Page, evidence: Arrangement) -> List<Html> {
  spaces = evidence.footprints()
    .flat_map(footprint => footprint.spaces.filter(space => not space.is_empty()))
  spaces.map(space => draw_rect(page, space, :standing))
}

fn draw_furniture(page: Page, evidence: Arrangement) -> List<Html> {
  var parts = List<Html>()
  for i, footprint in evidence.footprints() {
    parts.push(draw_rect(page, footprint.body, :furniture))
    for line in label(page, footprint.body, i + 1, evidence.set.items[i]) {
      parts.push(draw_centred(line.at, line.text, ink, line.size))
    }
  }

  parts
}

fn draw_route(page: Page, route: Route) -> List<Html> {
  points = route.line.map(centre => coordinates(page, centre)).map(((x, y)) => "{x},{y}").join(" ")
  line: Html = """
    <polyline points="{points}" fill="none" stroke="{route_colour}" stroke-width="{route_thickness}" stroke-linejoin="round"/>

    """
  var parts: List<Html> = [line]
  for dot in route.dots {
    (x, y) = coordinates(page, dot)
    parts.push("<circle cx='{x}' cy='{y}' r='{dot_radius}' fill='{route_colour}'/>\n")
  }

  parts
}

// These aren't rounded to a pixel, since a walker may not have a millimetre to spare.
fn coordinates(page: Page, centre: Centre) -> (Text, Text) {
  (x, y) = page.exactly_at(centre.x, centre.y)
  (x.to_fixed(4), y.to_fixed(4))
}

// The route passes behind any number that's still in its way.
fn draw_backgrounds(page: Page, route: Route, measures: [Measure]) -> List<Html> {
  boxes = route.boxes(page)
  measures
    .filter(measure => measure.runs_into(boxes))
    .map(measure => draw_background(measure.number_box()))
}

fn draw_background(box: PixelRect) -> Html {
  """
    <rect x="{box.left}" y="{box.bottom}" width="{box.width()}" height="{box.height()}" fill="{floor_colour}"/>

    """
}

fn draw_measure(measure: Measure, colour: Str) -> Html {
  Measure { from, to, millimetres, .. } = measure
  ticks = [from, to].map(at => "M {at.x - 4} {at.y + 4} l 8 -8").join(" ")
  Point { x, y } = measure.anchor()
  place = "translate({x} {y}) rotate({if measure.is_level() { 0 } else { -90 }})"
  """
    <path d="M {from.x} {from.y} L {to.x} {to.y} {ticks}" fill="none" stroke="{colour}"/>
    <g transform="{place}">{draw_centred(Point { x: 0, y: -5 }, "{millimetres}", colour)}</g>

    """
}

// ---- The words above it and below it ----

fn draw_heading(lines: [Text]) -> Section {
  var parts = List<Html>()
  for i, line in lines {
    size = if i == 0 { 20 } else { font_size }
    y = margin + 10 + i * line_height
    parts.push("<text x='{margin}' y='{y}' font-size='{size}' fill='{ink}'>{line}</text>\n")
  }

  // The headline is about half as large again as other text.
  width = (lines.map(line => text_width(line)).max() else 0) * 3 / 2
  Section { parts, end: margin + lines.size * line_height, width }
}

fn draw_key(bounds: Rect, route: Length?, start: Int) -> Section {
  y = start + line_height
  var parts = List<Html>(), x = margin
  for tint in Tint.all {
    parts.push(draw_box(Rect { left: x, bottom: y - 12, right: x + 14, top: y + 2 }, tint, "1"))
    parts.push(draw_text(x + 20, y, tint.title))
    x += 36 + text_width(tint.title)
  }

  if route is some(width) {
    parts.push(
      "<path d='M {x} {y - 5} h 14' stroke='{route_colour}' stroke-width='{route_thickness}'/>\n"
    )
    parts.push(draw_text(x + 20, y, "{width} mm route"))
  }

  note = "In millimetres. x runs right from {bounds.left} at the leftmost wall, "
    + "and y runs up from {bounds.bottom} at the lowest."
  parts.push(draw_text(margin, y + line_height + 4, note))
  Section { parts, end: y + 2 * line_height }
}

fn draw_table(rows: [List<Text>], start: Int) -> Section {
  var parts = List<Html>(), width = 0
  header = rows.first() else return Section { parts, end: start }
  for column in 0..header.size {
    var widest = 0
    for i, row in rows {
      parts.push(draw_text(margin + width, start + (i + 1) * line_height, row[column]))
      widest = max(widest, text_width(row[column]))
    }

    width += widest + char_width
  }

  Section { parts, end: start + rows.size * line_height, width }
}

// Lists the walls that have no measurement in the picture, after a blank line.
fn draw_wall_list(walls: [Wall], start: Int) -> Section {
  if walls.is_empty() { return Section { parts: [], end: start } }
  var parts = List<Html>(), y = start + line_height
  for wall in walls {
    y += line_height
    parts.push(draw_text(margin, y, "Wall from {wall.start} to {wall.end}: {wall.length()} long"))
  }

  Section { parts, end: y }
}

// ---- Boxes and text ----

// Anything that's only kept clear is see-through, since such areas may overlap.
fn draw_rect(page: Page, rect: Rect, tint: Tint) -> Html {
  draw_box(page.box(rect), tint, if tint is :furniture | :radiator { "1" } else { "0.6" })
}

fn draw_box(box: PixelRect, tint: Tint, opacity: Str) -> Html {
  """
    <rect x="{box.left}" y="{box.bottom}" width="{box.width()}" height="{box.height()}" fill="{tint.fill}" fill-opacity="{opacity}" stroke="{tint.stroke}"/>

    """
}

fn draw_centred(at: Point, text: Str, colour: Str, size: Int = font_size) -> Html {
  "<text x='{at.x}' y='{at.y}' text-anchor='middle' font-size='{size}' fill='{colour}'>{text}</text>\n"
}

fn draw_text(x: Int, y: Int, text: Str) -> Html {
  "<text x='{x}' y='{y}' fill='{ink}'>{text}</text>\n"
}
