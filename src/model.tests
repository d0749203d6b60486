// A slow, plain model of the spec, for small rooms laid with square tiles. It tries every way to
// place every item, and calls none of the program's code.
import random { Rng }
import ./geometry { Point, Rect }

// On 1 mm tiles, being out by a millimetre changes the answer.
const tile_sizes = [1, 1, 75, 200, 300, 600]
const landing_depth = 600
const max_partition = 300
const max_tiles = 8  // No room is wider or deeper than this.

pub type Tile = (Int, Int)
const headings: List<Tile> = [(0, 1), (1, 0), (0, -1), (-1, 0)]

fn step(tile: Tile, heading: Tile, count: Int = 1) -> Tile {
  (tile.0 + heading.0 * count, tile.1 + heading.1 * count)
}

fn beside(heading: Tile) -> [Tile; 2] { [(heading.1, heading.0), (-heading.1, -heading.0)] }

// Tiles counted across and forward from a first tile.
data Axes { first: Tile, across: Tile, forward: Tile }

fn Axes.block(self, across: Int, forward: Int, width: Int, depth: Int) -> List<Tile> {
  var tiles = List<Tile>()
  for u in across..across + width {
    for v in forward..forward + depth { tiles.push(step(step(@first, @across, u), @forward, v)) }
  }

  tiles
}

// The same row of tiles, counted from its other end.
fn Axes.reversed(self, width: Int) -> Axes {
  Axes { ..self, first: step(@first, @across, width - 1), across: step((0, 0), @across, -1) }
}

// These face the other way, from the far side of a wall that's this many tiles thick.
fn Axes.through(self, thickness: Int) -> Axes {
  Axes {
    ..self,
    first: step(@first, @forward, -thickness - 1),
    forward: step((0, 0), @forward, -1),
  }
}

fn tiles_in(left: Int, bottom: Int, width: Int, depth: Int) -> List<Tile> {
  Axes { first: (0, 0), across: (1, 0), forward: (0, 1) }.block(left, bottom, width, depth)
}

// The corner of the first tile that the axes start from. A corner is named after the tile that's
// above it and to its right.
fn Axes.corner(self) -> Tile {
  (@first.0 + (1 - @across.0 - @forward.0) / 2, @first.1 + (1 - @across.1 - @forward.1) / 2)
}

// Every tile corner round the edge of the floor, anticlockwise. It's none unless that's one loop
// that never touches itself.
fn trace_edge(floor: Set<Tile>) -> List<Tile>? {
  var next = Map<Tile, Tile>()
  for first in floor {
    for forward in headings {
      if floor.has(step(first, forward, -1)) { continue }
      axes = Axes { first, across: (forward.1, -forward.0), forward }
      if next.put(axes.corner(), step(axes.corner(), axes.across)) is not none { return none }
    }
  }

  var corners: List<Tile> = [try next.keys().first()]
  while next[corners[corners.size - 1]] != corners[0] {
    corners.push(next[corners[corners.size - 1]])
  }

  if corners.size == next.size { corners } else { none }
}

fn turns_at(edge: [Tile], index: Size) -> Bool {
  (before, after) = (edge[(index + edge.size - 1) % edge.size], edge[(index + 1) % edge.size])
  before.0 != after.0 and before.1 != after.1
}

// A rectangle with up to three bites out of it, which may make an L, a U, a T or a Z.
fn random_floor(edit rng: Rng) -> Set<Tile> {
  width = 4 + rng.below(max_tiles - 3)
  depth = 4 + rng.below(max_tiles - 4)
  var floor = Set.of(tiles_in(0, 0, width, depth))
  for _ in 0..rng.below(4) {
    bite = tiles_in(rng.below(width), rng.below(depth), 1 + rng.below(3), 1 + rng.below(3))
    rest = floor.difference(Set.of(bite))
    if trace_edge(rest) is not none { floor = rest }
  }

  floor
}

// A rectangle with up to three partitions, each a tile thick, that stand out from its walls.
fn partitioned_floor(edit rng: Rng) -> Set<Tile> {
  (width, depth) = (max_tiles - rng.below(3), max_tiles - rng.below(3))
  var floor = Set.of(tiles_in(0, 0, width, depth))
  for _ in 0..=rng.below(3) {
    gap = (1 + rng.below(5)) * (2 * rng.below(2) - 1)
    partition = if rng.below(2) == 0 {
      tiles_in(1 + rng.below(width - 2), gap, 1, depth)
    } else {
      tiles_in(gap, 1 + rng.below(depth - 2), width, 1)
    }

    rest = floor.difference(Set.of(partition))
    if trace_edge(rest) is not none { floor = rest }
  }

  floor
}

// In an open room, a door or a window seldom reaches far enough to have floor behind a wall. These
// sizes are in tiles.
pub table Layout | max_door: Int | max_window: Int | max_clearance: Int {
  open           | 4             | 3               | 3
  partitioned    | 6             | 6               | 7
}

// A wall or a part of one, in millimetres.
pub data Stretch { start: Point, end: Point, inward: Tile }

pub fn Stretch.length(self) -> Int { (@end.x - @start.x).abs() + (@end.y - @start.y).abs() }

// The floor straight in front of it, or behind it if the depth is negative.
pub fn Stretch.strip(self, depth: Int) -> Rect {
  (x, y) = step((@end.x, @end.y), @inward, depth)
  Rect {
    left: min(@start.x, x),
    bottom: min(@start.y, y),
    right: max(@start.x, x),
    top: max(@start.y, y),
  }
}

// A door, a window or a radiator. It keeps `tiles` clear, which reach up to `depth` mm into the
// room. `in_view` is the floor within that depth that no wall hides from a door or a window. If
// that's in a partition, `opposite` is the same stretch of the other face, where there is one.
pub data Fixture {
  stretch: Stretch,
  depth: Int,
  tiles: Set<Tile>,
  in_view: List<Rect> = [],
  is_in_partition: Bool = false,
  opposite: Stretch? = none,
  swings: Bool = false,
  slides: Bool = false,
  sill: Int = 0,
  json: Text,
}

pub data Thing {
  width: Int,
  depth: Int,
  height: Int,
  front: Int,
  sides: (Int, Int),
  setback: Int,
  sideways: Bool,
  host: Size? = none,  // The index of the thing that it should stand beside.
}

// The floor that it and its standing spaces ask for.
pub fn Thing.tile_count(self) -> Int {
  @width * @depth + @width * @front + (@sides.0 + @sides.1) * (@depth - @setback)
}

pub type World {
  pub readonly tile_size: Int,
  origin: (Int, Int),  // Where corner (0, 0) is, in millimetres.
  pub readonly floor: Set<Tile>,
  corners: List<Tile> = [],
  pub readonly doors: List<Fixture> = [],
  pub readonly windows: List<Fixture> = [],
  pub readonly radiators: List<Fixture> = [],
  pub readonly things: List<Thing> = [],
  grid: Int,
  route: Int? = none,  // The walker's width, in tiles.
}

// It has up to three each of doors, windows and radiators. Those in partitions are listed twice.
pub fn random_world(
  edit rng: Rng,
  layout: Layout,
  has_route: Bool = false,
  has_beside: Bool = false,
) -> World {
  var world = World {
    tile_size: tile_sizes[rng.below(tile_sizes.size)],
    origin: (rng.below(2001) - 1000, rng.below(2001) - 1000),
    floor: if layout is :open { random_floor(edit rng) } else { partitioned_floor(edit rng) },
    grid: 1 + rng.below(3),
  }

  world.list_corners(edit rng)
  counts = [0, 0, 0, 1, 1, 1, 2, 3]
  for _ in 0..counts[rng.below(counts.size)] { world.add_door(layout, edit rng) }
  for _ in 0..counts[rng.below(counts.size)] { world.add_window(layout, edit rng) }
  for _ in 0..counts[rng.below(counts.size)] {
    world.add_radiator(2, edit rng)
    added = world.radiators[world.radiators.size - 1]
    if world.is_across_door(added) or world.sticks_out(added) { _ = world.radiators.pop() }
  }

  for _ in 0..=rng.below(5) { world.add_thing(edit rng) }
  if has_route { world.add_route(layout, edit rng) }
  if has_beside { world.things = things_with_hosts(edit rng) }

  world
}

// Every set gets the route, so the room needs a door.
fn World.add_route(edit self, layout: Layout, edit rng: Rng) {
  if @doors.is_empty() { @add_door(layout, edit rng) }
  @clear_doorways()
  @route = [1, 1, 2, 2, 2, 3][rng.below(6)]
}

fn World.clear_doorways(edit self) {
  @radiators = @radiators.filter(radiator => not @is_across_door(radiator))
}

// One or two hosts, each with one or two small things to stand beside it.
fn things_with_hosts(edit rng: Rng) -> List<Thing> {
  var things = List<Thing>()
  for _ in 0..=rng.below(2) {
    host = things.size
    small = small_thing(edit rng)
    things.push(Thing { ..small, depth: 2, setback: 1, sides: (rng.below(3), rng.below(2)) })
    for _ in 0..=rng.below(2) { things.push(Thing { ..small_thing(edit rng), host }) }
  }

  things
}

fn small_thing(edit rng: Rng) -> Thing {
  Thing {
    width: 1 + rng.below(4) / 3,
    depth: 1 + rng.below(4) / 3,
    height: 900 + rng.below(2),
    front: rng.below(2),
    sides: (rng.below(4) / 3, rng.below(8) / 7),
    setback: 0,
    sideways: rng.below(4) == 0,
  }
}

pub fn World.without_beside(self) -> World {
  World { ..self, things: @things.map(thing => Thing { ..thing, host: none }) }
}

pub fn World.route_width(self) -> Int? { @route.map(tiles => tiles * @tile_size) }

pub fn World.grid_size(self) -> Int { @grid * @tile_size }

// The tiles of a rectangle that's given in millimetres, whose sides have to run between tiles.
fn World.tiles_of(self, rect: Rect) -> List<Tile> {
  Rect { left, bottom, right, top } = rect
  lengths = [left - @origin.0, bottom - @origin.1, right - left, top - bottom]
  if lengths.any(length => length % @tile_size != 0) { panic("a rectangle is off the tiles") }
  counts = lengths.map(length => length / @tile_size)
  tiles_in(counts[0], counts[1], counts[2], counts[3])
}

pub fn World.bounds(self) -> Rect {
  xs = @corners.map(corner => @point(corner).x).sorted()
  ys = @corners.map(corner => @point(corner).y).sorted()
  Rect { left: xs[0], bottom: ys[0], right: xs[xs.size - 1], top: ys[ys.size - 1] }
}

// Whether the square millimetre at x, y is in the room.
pub fn World.has_floor_at(self, x: Int, y: Int) -> Bool {
  @floor.has(((x - @origin.0).floor_div(@tile_size), (y - @origin.1).floor_div(@tile_size)))
}

// The list starts anywhere, goes either way, and has some corners along straight walls.
fn World.list_corners(edit self, edit rng: Rng) {
  edge = trace_edge(@floor) else panic("the floor has one edge")
  start = rng.below(edge.size)
  for i in start..start + edge.size {
    if turns_at(edge, i % edge.size) or rng.below(8) == 0 { @corners.push(edge[i % edge.size]) }
  }

  if rng.below(2) == 0 { @corners.reverse() }
}

fn World.point(self, corner: Tile) -> Point {
  Point { x: @origin.0 + corner.0 * @tile_size, y: @origin.1 + corner.1 * @tile_size }
}

// The walls, anticlockwise.
pub fn World.walls(self) -> List<Stretch> {
  edge = trace_edge(@floor) else panic("the floor has one edge")
  turns = List.filled_by(edge.size, i => i).filter(i => turns_at(edge, i)).map(i => edge[i])
  List.filled_by(turns.size, i => {
    (start, end) = (turns[i], turns[(i + 1) % turns.size])
    inward = ((start.1 - end.1).sign(), (end.0 - start.0).sign())
    Stretch { start: @point(start), end: @point(end), inward }
  })
}

fn pair(point: Point) -> Text { "[{point.x}, {point.y}]" }

pub fn World.room_json(self) -> Text {
  """
    \{"name": "Model", "outline": [{@corners.map(corner => pair(@point(corner))).join(", ")}],
     "doors": [{@doors.map(door => door.json).join(", ")}],
     "windows": [{@windows.map(window => window.json).join(", ")}],
     "radiators": [{@radiators.map(radiator => radiator.json).join(", ")}]}
    """
}

fn World.is_by_wall(self, tile: Tile, toward: Tile) -> Bool {
  @floor.has(tile) and not @floor.has(step(tile, toward))
}

fn World.every_axes(self) -> List<Axes> {
  var all = List<Axes>()
  for first in @floor {
    for forward in headings {
      for across in beside(forward) { all.push(Axes { first, across, forward }) }
    }
  }

  all
}

fn World.is_along_wall(self, axes: Axes, width: Int) -> Bool {
  back = step((0, 0), axes.forward, -1)
  @is_by_wall(axes.first, back) and axes.block(0, 0, width, 1).all(tile => @is_by_wall(tile, back))
}

// Returns the axes of a stretch of wall, and its width in tiles.
fn World.pick_wall(self, max_width: Int, edit rng: Rng) -> (Axes, Int) {
  loop {
    width = 1 + rng.below(max_width)
    on_walls = @every_axes().filter(axes => @is_along_wall(axes, width))
    if rng.choice(on_walls) is some(axes) { return (axes, width) }
  }
}

fn World.stretch(self, axes: Axes, width: Int) -> Stretch {
  end = step(axes.corner(), axes.across, width)
  Stretch { start: @point(axes.corner()), end: @point(end), inward: axes.forward }
}

// How many tiles thick the partition is, behind each tile along a wall. It's none if there isn't
// one.
fn World.thicknesses(self, axes: Axes, width: Int) -> List<Size?> {
  reach = min(max_partition / @tile_size + 1, max_tiles)
  List.filled_by(
    width,
    u => axes.through(0).block(u, 0, 1, reach).find_where(tile => @floor.has(tile)),
  )
}

fn World.is_in_partition(self, axes: Axes, width: Int) -> Bool {
  @thicknesses(axes, width).any(thickness => thickness is not none)
}

fn World.other_face(self, axes: Axes, width: Int) -> Axes? {
  thicknesses = @thicknesses(axes, width)
  if thicknesses.any(thickness => thickness != thicknesses[0]) { return none }
  axes.through(try thicknesses[0])
}

// Picks a place for a door or a window. A partition has to have one straight face behind it.
fn World.pick_opening(self, max_width: Int, edit rng: Rng) -> (Axes, Int) {
  loop {
    (axes, width) = @pick_wall(max_width, edit rng)
    if not @is_in_partition(axes, width) or @other_face(axes, width) is not none {
      return (axes, width)
    }
  }
}

// How many tiles you can walk straight forward from a wall, `across` tiles along it.
fn World.clear_run(self, axes: Axes, across: Int) -> Int {
  axes.block(across, 0, 1, max_tiles).find_where(tile => not @floor.has(tile)) else max_tiles
}

// Neighbouring runs that are equally long make one rectangle.
fn World.in_view(self, axes: Axes, width: Int, millimetres: Int) -> List<Rect> {
  runs = List.filled_by(width, u => (u, min(@clear_run(axes, u) * @tile_size, millimetres)))
  runs.chunks_by(run => run.1).map(alike => {
    (u, length) = alike[0]
    start = @point(step(axes.corner(), axes.across, u))
    end = @point(step(axes.corner(), axes.across, u + alike.size))
    Stretch { start, end, inward: axes.forward }.strip(length)
  })
}

fn World.add_door(edit self, layout: Layout, edit rng: Rng) {
  (axes, width) = @pick_opening(layout.max_door, edit rng)
  way = rng.below(4)
  @list_door(axes, width, ["inward", "inward", "outward", "sliding"][way])
  if @other_face(axes, width) is some(other) {
    @list_door(other, width, ["outward", "outward", "inward", "sliding"][way])
  }
}

fn World.list_door(edit self, axes: Axes, width: Int, opens: Str) {
  stretch = @stretch(axes, width)
  var tiles = Set<Tile>()
  for u in 0..width {
    for v in 0..@clear_run(axes, u) {
      is_needed = if opens == "inward" {
        u * u + v * v < width * width
      } else {
        v * @tile_size < landing_depth
      }

      if is_needed { tiles.extend(axes.block(u, v, 1, 1)) }
    }
  }

  depth = if opens == "inward" { stretch.length() } else { landing_depth }
  @doors.push(Fixture {
    stretch,
    depth,
    tiles,
    in_view: @in_view(axes, width, depth),
    is_in_partition: @is_in_partition(axes, width),
    opposite: @other_face(axes, width).map(other => @stretch(other, width)),
    swings: opens == "inward",
    slides: opens == "sliding",
    json: "\{\"hinge\": {pair(stretch.start)}, \"latch\": {pair(stretch.end)}, \"opens\": \"{opens}\"}",
  })
}

fn World.add_window(edit self, layout: Layout, edit rng: Rng) {
  (axes, width) = @pick_opening(layout.max_window, edit rng)
  @list_window(axes, width, layout, edit rng)
  if @other_face(axes, width) is some(other) {
    either_way = if rng.below(2) == 0 { other } else { other.reversed(width) }
    @list_window(either_way, width, layout, edit rng)
  }
}

fn World.list_window(edit self, axes: Axes, width: Int, layout: Layout, edit rng: Rng) {
  stretch = @stretch(axes, width)
  sill = 899 + rng.below(3)
  depth = 1 + rng.below(layout.max_clearance)
  var tiles = Set<Tile>()
  for u in 0..width {
    tiles.extend(axes.block(u, 0, 1, min(depth, @clear_run(axes, u))))
  }

  // The default clearance is left out.
  clearance: Text = if depth * @tile_size == 600 {
    ""
  } else {
    ", \"clearance\": {depth * @tile_size}"
  }

  json =
    "\{\"from\": {pair(stretch.start)}, \"to\": {pair(stretch.end)}, \"sill\": {sill}{clearance}}"
  @windows.push(Fixture {
    stretch,
    depth: depth * @tile_size,
    tiles,
    in_view: @in_view(axes, width, depth * @tile_size),
    is_in_partition: @is_in_partition(axes, width),
    opposite: @other_face(axes, width).map(other => @stretch(other, width)),
    sill,
    json,
  })
}

// Lists a door or a window on any wall, and again on some wall behind that, if there is one. The
// second listing may differ from the right one in any way.
pub fn World.add_careless_listings(edit self, layout: Layout, edit rng: Rng) {
  (axes, width) = @pick_wall(3, edit rng)
  slips = [0, 0, 0, 0, 0, 0, 1, -1]
  shifted = Axes { ..axes, first: step(axes.first, axes.across, slips[rng.below(slips.size)]) }
  other_width = max(width + slips[rng.below(slips.size)], 1)
  behind = List
    .filled_by(max_tiles, thickness => shifted.through(thickness))
    .filter(other => @is_along_wall(other, other_width))
  var faces: List<(Axes, Int)> = [(axes, width)]
  if rng.choice(behind) is some(other) {
    faces.push((if rng.below(3) == 0 { other.reversed(other_width) } else { other }, other_width))
  }

  var is_door = rng.below(3) > 0
  for (face, length) in faces {
    if is_door {
      @list_door(face, length, ["inward", "outward", "sliding"][rng.below(3)])
    } else {
      @list_window(face, length, layout, edit rng)
    }

    if rng.below(8) == 0 { is_door = not is_door }
  }

  @clear_doorways()
}

// The doors and windows that are in partitions, and aren't rightly listed on the other face.
pub fn World.one_sided(self) -> List<(Text, Stretch)> {
  doors = @doors.filter(
    door => door.is_in_partition
      and not @doors.any(
        other => other.stretch == door.opposite
          and other.slides == door.slides
          and (door.slides or other.swings != door.swings)
      )
  )
  windows = @windows.filter(
    window => window.is_in_partition and not @windows.any(other => {
      Stretch { start, end, inward } = other.stretch
      window.opposite == other.stretch
        or window.opposite == Stretch { start: end, end: start, inward }
    })
  )

  doors.map(door => ("door", door.stretch)) + windows.map(window => ("window", window.stretch))
}

// Two stretches of wall that only meet have a single point in common.
pub fn World.is_across_door(self, radiator: Fixture) -> Bool {
  @doors.any(door => {
    (a, b) = (door.stretch.strip(0), radiator.stretch.strip(0))
    xs = min(a.right, b.right) - max(a.left, b.left)
    ys = min(a.top, b.top) - max(a.bottom, b.bottom)
    min(xs, ys) == 0 and max(xs, ys) > 0
  })
}

pub fn World.sticks_out(self, radiator: Fixture) -> Bool { not @floor.has_all(radiator.tiles) }

// It's on a wall, but may be one that can't exist.
pub fn World.add_radiator(edit self, max_side: Int, edit rng: Rng) {
  (axes, width) = @pick_wall(max_side, edit rng)
  stretch = @stretch(axes, width)
  depth = 1 + rng.below(max_side)
  json = "\{\"from\": {pair(stretch.start)}, \"to\": {pair(stretch.end)}, \"depth\": {depth * @tile_size}}"
  @radiators.push(Fixture {
    stretch,
    depth: depth * @tile_size,
    tiles: Set.of(axes.block(0, 0, width, depth)),
    json,
  })
}

// Some things repeat an earlier one, either exactly or with one difference.
fn World.add_thing(edit self, edit rng: Rng) {
  depth = 1 + rng.below(3)
  fresh = Thing {
    width: 1 + rng.below(3),
    depth,
    height: 900 + rng.below(2),
    front: rng.below(3),
    sides: (rng.below(3), rng.below(2)),
    setback: rng.below(depth),
    sideways: rng.below(3) == 0,
  }

  if @things.is_empty() or rng.below(3) > 0 { return @things.push(fresh) }
  earlier = @things[rng.below(@things.size)]
  @things.push(match rng.below(8) {
    0 => Thing { ..earlier, width: fresh.width }
    1 => Thing { ..earlier, height: fresh.height }
    2 => Thing { ..earlier, sides: fresh.sides }
    3 => Thing { ..earlier, sideways: not earlier.sideways }
    else => earlier
  })
}

// One set has the first thing, the next has two, and so on. So the last is the most demanding.
pub fn World.sets_json(self) -> Text {
  items = List.filled_by(@things.size, i => @thing_json(i))
  route: Text = if @route_width() is some(width) { "\"route\": {width}, " } else { "" }
  sets = List.filled_by(items.size, i => """
    \{"description": "room for {i + 1}", {route}"items": [{items[..i + 1].join(", ")}]}
    """)
  "\{\"sets\": [{sets.join(", ")}]}"
}

fn World.thing_json(self, index: Size) -> Text {
  thing = @things[index]
  beside: Text = if thing.host is some(host) { "\"beside\": {host + 1}, " } else { "" }
  """
    \{"name": "Thing {index + 1}", "height": {thing.height}, "sideways": {thing.sideways},
     {beside}"width": {thing.width * @tile_size}, "depth": {thing.depth * @tile_size},
     "space": \{"front": {thing.front * @tile_size}, "setback": {thing.setback * @tile_size},
       "one_side": {thing.sides.0 * @tile_size}, "other_side": {thing.sides.1 * @tile_size}}}
    """
}

// `spaces` has the first and last tile of each standing space, and `space` has all their tiles.
pub data Place { body: Set<Tile>, space: Set<Tile>, spaces: Set<(Tile, Tile)>, facing: Tile }

fn Place.new(body: [Tile], spaces: [List<Tile>], facing: Tile) -> Place {
  Place {
    body: Set.of(body),
    space: Set.of(spaces.flat_map(space => space)),
    spaces: Set.of(spaces.filter_map(space => (try space.min(), try space.max()))),
    facing,
  }
}

// Whether this row of tiles is against a wall, a whole number of grid steps from either end of it.
fn World.is_on_grid(self, edge: [Tile], toward: Tile) -> Bool {
  edge.all(tile => @is_by_wall(tile, toward)) and beside(toward).any(along => {
    var tile = edge[0], gap = 0
    while @is_by_wall(tile, toward) {
      if not edge.has(tile) { gap += 1 }
      tile = step(tile, along)
    }

    gap % @grid == 0
  })
}

// For each thing, every place where it could stand alone.
pub fn World.places(self) -> List<List<Place>> {
  @things.map(thing => @every_axes().filter_map(axes => @place(thing, axes)))
}

fn World.place(self, thing: Thing, axes: Axes) -> Place? {
  Thing { width, depth, front, sides, setback, .. } = thing
  has_back_to_wall = @is_on_grid(axes.block(0, 0, width, 1), step((0, 0), axes.forward, -1))
  has_side_to_wall = thing.sideways
    and (@is_on_grid(axes.block(0, 0, 1, depth), step((0, 0), axes.across, -1))
      or @is_on_grid(axes.block(width - 1, 0, 1, depth), axes.across))
  if not (has_back_to_wall or has_side_to_wall) { return none }

  body = axes.block(0, 0, width, depth)
  spaces = [
    axes.block(0, depth, width, front),
    axes.block(-sides.0, setback, sides.0, depth - setback),
    axes.block(width, setback, sides.1, depth - setback),
  ]
  if (body + spaces.flat_map(space => space)).any(
    tile => not @floor.has(tile) or @radiators.any(radiator => radiator.tiles.has(tile))
  ) {
    return none
  }

  in_the_way = @doors + @windows.filter(window => thing.height > window.sill)
  if in_the_way.any(fixture => body.any(tile => fixture.tiles.has(tile))) { return none }

  Place(body, spaces, axes.forward)
}

// The place that these rectangles describe.
pub fn World.place_of(self, body: Rect, spaces: [Rect], facing: Tile) -> Place {
  Place(@tiles_of(body), spaces.map(space => @tiles_of(space)), facing)
}

// Whether the first things could stand in these places together.
pub fn World.allows(self, placed: [Place]) -> Bool {
  places = @places()
  @has_route(placed) and every i, place in placed {
    places[i].has(place) and placed[..i].all(other => other.can_share_room_with(place))
  }
}

// The last of these tiles that you'd draw level with, going this way.
fn reach(tiles: [Tile], heading: Tile) -> Int {
  tiles.map(tile => tile.0 * heading.0 + tile.1 * heading.1).max() else panic("there's a tile")
}

// Where a thing would be beside its host. It's none if it has no host, or couldn't stand there even
// alone.
fn World.place_beside(self, index: Size, placed: [Place]) -> Place? {
  thing = @things[index]
  host = placed[try thing.host]
  (body, back) = (host.body.keys(), step((0, 0), host.facing, -1))
  sides = beside(host.facing)
    .sorted_by(side => (reach(body, side) - reach(body + host.space.keys(), side), side))
  side = sides[@things[..index].count(other => other.host == thing.host)]
  corner =
    body.max_by(tile => reach([tile], side) + reach([tile], back)) else panic("it has a body")
  axes = Axes {
    first: step(corner, side, thing.width),
    across: step((0, 0), side, -1),
    forward: host.facing,
  }

  World { ..self, grid: 1 }.place(thing, axes)
}

// Tries every choice of which things to move, and gives the first that keeps the rules. Moving an
// earlier thing comes before moving any later ones.
pub fn World.tidied(self, placed: [Place], chosen: [Place] = []) -> List<Place>? {
  if chosen.size == placed.size {
    return if @has_route(chosen) { copy chosen } else { none }
  }

  options: List<Place?> = [@place_beside(chosen.size, placed), placed[chosen.size]]
  for option in options {
    if option is some(place)
        and chosen.all(other => other.can_share_room_with(place))
        and @tidied(placed, chosen + [place]) is some(all) {
      return all
    }
  }

  none
}

fn Place.can_share_room_with(self, other: Place) -> Bool {
  not (@body.has_any(other.body) or @body.has_any(other.space) or @space.has_any(other.body))
}

pub fn can_place_all(places: [List<Place>]) -> Bool {
  first = places.first() else return true
  places.all(options => not options.is_empty())
    and first.any(
      chosen => can_place_all(
        places[1..].map(options => options.filter(place => place.can_share_room_with(chosen)))
      )
    )
}

// Taking a thing away never spoils a route, so this gives up as soon as those placed have none.
pub fn World.can_furnish(self, places: [List<Place>], placed: [Place] = []) -> Bool {
  if not (can_place_all(places) and @has_route(placed)) { return false }
  first = places.first() else return true
  first.any(
    chosen => @can_furnish(
      places[1..].map(options => options.filter(place => place.can_share_room_with(chosen))),
      placed + [chosen],
    )
  )
}

// The walker has as many columns, and as many rows, in common with a block as the smaller one has.
fn overlaps_fully(walker: Tile, width: Int, first: Tile, last: Tile) -> Bool {
  [(walker.0, first.0, last.0), (walker.1, first.1, last.1)].all(
    ((start, low, high)) => min(start + width, high + 1) - max(start, low)
      == min(width, high + 1 - low)
  )
}

// For each door and each standing space, where the walker reaches it. It's named by its first tile.
fn World.goals(self, placed: [Place], width: Int) -> List<List<Tile>> {
  thresholds = @doors.map(door => {
    tiles = @tiles_of(door.stretch.strip(width * @tile_size))
    (tiles[0], tiles[tiles.size - 1])
  })

  (thresholds + placed.flat_map(place => place.spaces.keys())).map(
    ((first, last)) => @floor.keys().filter(tile => overlaps_fully(tile, width, first, last))
  )
}

// The line that a walker's centre follows is in half millimetres. It may end up between tiles, so
// this works in rectangles.
pub fn World.lets_through(self, line: [Point], furniture: [Rect], spaces: [Rect]) -> Bool {
  width = @route_width() else return line.is_empty()
  stops = line.map(centre => ((centre.x - width) / 2, (centre.y - width) / 2))
  solids = furniture + @radiators.map(radiator => radiator.stretch.strip(radiator.depth))
  goals = spaces + @doors.map(door => door.stretch.strip(width))
  line.all(centre => (centre.x - width) % 2 == 0 and (centre.y - width) % 2 == 0)
    and (every i, stop in stops { @can_slide(stops[max(i - 1, 0)], stop, width, solids) })
    and goals.all(
      goal => stops.any(
        stop => overlaps_fully(
          stop,
          width,
          (goal.left, goal.bottom),
          (goal.right - 1, goal.top - 1),
        )
      )
    )
}

fn World.can_slide(self, from: (Int, Int), to: (Int, Int), width: Int, solids: [Rect]) -> Bool {
  (left, right) = (min(from.0, to.0), max(from.0, to.0) + width)
  (bottom, top) = (min(from.1, to.1), max(from.1, to.1) + width)
  for x in left..right + @tile_size by @tile_size {
    for y in bottom..top + @tile_size by @tile_size {
      if not @has_floor_at(min(x, right - 1), min(y, top - 1)) { return false }
    }
  }

  (from.0 == to.0 or from.1 == to.1)
    and solids.all(
      solid => solid.right <= left
        or right <= solid.left
        or solid.top <= bottom
        or top <= solid.bottom
    )
}

// Tries a walker from each place at the first door, and moves it a tile at a time.
pub fn World.has_route(self, placed: [Place]) -> Bool {
  width = @route else return true
  solids = placed.map(place => place.body) + @radiators.map(radiator => radiator.tiles)
  free = @floor.difference(Set.of(solids.flat_map(solid => solid.keys())))
  goals = @goals(placed, width)
  goals[0].any(start => {
    var reached = Set<Tile>(), pending: List<Tile> = [start]
    while pending.pop() is some(at) {
      if reached.has(at) or not tiles_in(at.0, at.1, width, width).all(tile => free.has(tile)) {
        continue
      }

      reached.add(at)
      pending.extend(headings.map(heading => step(at, heading)))
    }

    goals.all(goal => goal.any(tile => reached.has(tile)))
  })
}
