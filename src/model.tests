// A slow, plain model of the spec, for small rooms laid with square tiles. It tries every way to
// place every item, and calls none of the program's code.
import random { Rng }
import ./geometry { Point, Rect }
import ./model/rules { from_other_face, is_across_door, is_in_partition, other_face, sticks_out }
import ./model/tiles {
  Axes, Tile, at_right_angles, headings, opposite, step, tiles_in, trace_edge, turns_at,
}

// On 1 mm tiles, being out by a millimetre changes the answer.
const tile_sizes = [1, 1, 75, 200, 300, 600]
pub const max_tiles = 8  // No room is wider or deeper than this.

// A rectangle with up to three bites out of it, which may make an L, a U, a T or a Z.
fn random_floor(edit rng: Rng) -> Set<Tile> {
  width = 4 + rng.below(max_tiles - 3)
  depth = 4 + rng.below(max_tiles - 4)
  var floor = Set.of(tiles_in(0, 0, width, depth))
  for _ in 0..rng.below(4) {
    bite = tiles_in(rng.below(width), rng.below(depth), 1 + rng.below(3), 1 + rng.below(3))
    rest = floor.difference(Set.of(bite))
    if trace_edge(rest) is not none { floor = rest }
  }

  floor
}

// A rectangle with up to three partitions, each a tile thick, that stand out from its walls.
fn partitioned_floor(edit rng: Rng) -> Set<Tile> {
  (width, depth) = (max_tiles - rng.below(3), max_tiles - rng.below(3))
  var floor = Set.of(tiles_in(0, 0, width, depth))
  for _ in 0..=rng.below(3) {
    gap = (1 + rng.below(5)) * (2 * rng.below(2) - 1)
    partition = if rng.below(2) == 0 {
      tiles_in(1 + rng.below(width - 2), gap, 1, depth)
    } else {
      tiles_in(gap, 1 + rng.below(depth - 2), width, 1)
    }

    rest = floor.difference(Set.of(partition))
    if trace_edge(rest) is not none { floor = rest }
  }

  floor
}

// In an open room, a door or a window seldom reaches far enough to have floor behind a wall. These
// sizes are in tiles.
pub table Layout | max_door: Int | max_window: Int | max_clearance: Int {
  open           | 4             | 3               | 3
  partitioned    | 6             | 6               | 7
}

// A wall or a part of one, in millimetres.
pub data Stretch { start: Point, end: Point, inward: Tile }

pub fn Stretch.length(self) -> Int { (@end.x - @start.x).abs() + (@end.y - @start.y).abs() }

// The floor straight in front of it, or behind it if the depth is negative.
pub fn Stretch.strip(self, depth: Int) -> Rect {
  (x, y) = step((@end.x, @end.y), @inward, depth)
  Rect {
    left: min(@start.x, x),
    bottom: min(@start.y, y),
    right: max(@start.x, x),
    top: max(@start.y, y),
  }
}

// Where a door, a window or a radiator is: the first `width` tiles across these axes, which face
// into the room.
pub data Site { axes: Axes, width: Int }

// Its hinge is at the start of its site.
pub data Door { site: Site, opens: Opening }
pub type Opening = inward | outward | sliding

// The sill is in millimetres, and the clearance and the depth are in tiles.
pub data Window { site: Site, sill: Int, clearance: Int }
pub data Radiator { site: Site, depth: Int }

// The same tiles, counted from the other end.
pub fn Site.reversed(self) -> Site {
  Axes { first, across, forward } = @axes
  Site {
    ..self,
    axes: Axes { first: step(first, across, @width - 1), across: opposite(across), forward },
  }
}

pub fn Radiator.tiles(self) -> List<Tile> { @site.axes.block(0, 0, @site.width, @depth) }

// An item of furniture. Its height is in millimetres, and its other sizes are in tiles.
pub data Thing {
  width: Int,
  depth: Int,
  height: Int,
  front: Int,
  sides: (Int, Int),
  setback: Int,
  sideways: Bool,
  host: Size? = none,  // The index of the thing that it should stand beside.
}

// The floor that it and its standing spaces ask for.
pub fn Thing.tile_count(self) -> Int {
  @width * @depth + @width * @front + (@sides.0 + @sides.1) * (@depth - @setback)
}

// A room, and the things to place in it.
pub data World {
  tile_size: Int,      // In millimetres.
  origin: (Int, Int),  // Where corner (0, 0) is, in millimetres.
  floor: Set<Tile>,
  corners: List<Tile> = [],  // The outline, as it's listed.
  doors: List<Door> = [],
  windows: List<Window> = [],
  radiators: List<Radiator> = [],
  things: List<Thing> = [],
  grid: Int,           // In tiles.
  route: Int? = none,  // The walker's width, in tiles.
}

// It has up to three each of doors, windows and radiators. Those in partitions are listed twice.
pub fn random_world(
  edit rng: Rng,
  layout: Layout,
  has_route: Bool = false,
  has_beside: Bool = false,
) -> World {
  var world = World {
    tile_size: tile_sizes[rng.below(tile_sizes.size)],
    origin: (rng.below(2001) - 1000, rng.below(2001) - 1000),
    floor: if layout is :open { random_floor(edit rng) } else { partitioned_floor(edit rng) },
    grid: 1 + rng.below(3),
  }

  world.list_corners(edit rng)
  counts = [0, 0, 0, 1, 1, 1, 2, 3]
  for _ in 0..counts[rng.below(counts.size)] { world.add_door(layout, edit rng) }
  for _ in 0..counts[rng.below(counts.size)] { world.add_window(layout, edit rng) }
  for _ in 0..counts[rng.below(counts.size)] {
    radiator = world.random_radiator(2, edit rng)
    if is_across_door(world, radiator) or sticks_out(world, radiator) { continue }
    world.radiators.push(radiator)
  }

  for _ in 0..=rng.below(5) { world.add_thing(edit rng) }
  if has_route { world.add_route(layout, edit rng) }
  if has_beside { world.things = things_with_hosts(edit rng) }

  world
}

// Every set gets the route, so the room needs a door.
fn World.add_route(edit self, layout: Layout, edit rng: Rng) {
  if @doors.is_empty() { @add_door(layout, edit rng) }
  @clear_doorways()
  @route = [1, 1, 2, 2, 2, 3][rng.below(6)]
}

fn World.clear_doorways(edit self) {
  @radiators = @radiators.filter(radiator => not is_across_door(self, radiator))
}

// One or two hosts, each with one or two small things to stand beside it.
fn things_with_hosts(edit rng: Rng) -> List<Thing> {
  var things = List<Thing>()
  for _ in 0..=rng.below(2) {
    host = things.size
    small = small_thing(edit rng)
    things.push(Thing { ..small, depth: 2, setback: 1, sides: (rng.below(3), rng.below(2)) })
    for _ in 0..=rng.below(2) { things.push(Thing { ..small_thing(edit rng), host }) }
  }

  things
}

fn small_thing(edit rng: Rng) -> Thing {
  Thing {
    width: 1 + rng.below(4) / 3,
    depth: 1 + rng.below(4) / 3,
    height: 900 + rng.below(2),
    front: rng.below(2),
    sides: (rng.below(4) / 3, rng.below(8) / 7),
    setback: 0,
    sideways: rng.below(4) == 0,
  }
}

pub fn World.without_beside(self) -> World {
  World { ..self, things: @things.map(thing => Thing { ..thing, host: none }) }
}

pub fn World.route_width(self) -> Int? { @route.map(tiles => tiles * @tile_size) }

pub fn World.grid_size(self) -> Int { @grid * @tile_size }

// The tiles of a rectangle that's given in millimetres, whose sides have to run between tiles.
pub fn World.tiles_of(self, rect: Rect) -> List<Tile> {
  Rect { left, bottom, right, top } = rect
  lengths = [left - @origin.0, bottom - @origin.1, right - left, top - bottom]
  if lengths.any(length => length % @tile_size != 0) { panic("a rectangle is off the tiles") }
  counts = lengths.map(length => length / @tile_size)
  tiles_in(counts[0], counts[1], counts[2], counts[3])
}

pub fn World.bounds(self) -> Rect {
  xs = @corners.map(corner => @point(corner).x).sorted()
  ys = @corners.map(corner => @point(corner).y).sorted()
  Rect { left: xs[0], bottom: ys[0], right: xs[xs.size - 1], top: ys[ys.size - 1] }
}

// Whether the square millimetre at x, y is in the room.
pub fn World.has_floor_at(self, x: Int, y: Int) -> Bool {
  @floor.has(((x - @origin.0).floor_div(@tile_size), (y - @origin.1).floor_div(@tile_size)))
}

// The list starts anywhere, goes either way, and has some corners along straight walls.
fn World.list_corners(edit self, edit rng: Rng) {
  edge = trace_edge(@floor) else panic("the floor has one edge")
  start = rng.below(edge.size)
  for i in start..start + edge.size {
    if turns_at(edge, i % edge.size) or rng.below(8) == 0 { @corners.push(edge[i % edge.size]) }
  }

  if rng.below(2) == 0 { @corners.reverse() }
}

pub fn World.point(self, corner: Tile) -> Point {
  Point { x: @origin.0 + corner.0 * @tile_size, y: @origin.1 + corner.1 * @tile_size }
}

// The walls, anticlockwise.
pub fn World.walls(self) -> List<Stretch> {
  edge = trace_edge(@floor) else panic("the floor has one edge")
  turns = List.filled_by(edge.size, i => i).filter(i => turns_at(edge, i)).map(i => edge[i])
  List.filled_by(turns.size, i => {
    (start, end) = (turns[i], turns[(i + 1) % turns.size])
    inward = ((start.1 - end.1).sign(), (end.0 - start.0).sign())
    Stretch { start: @point(start), end: @point(end), inward }
  })
}

pub fn World.is_by_wall(self, tile: Tile, toward: Tile) -> Bool {
  @floor.has(tile) and not @floor.has(step(tile, toward))
}

pub fn World.every_axes(self) -> List<Axes> {
  var all = List<Axes>()
  for first in @floor {
    for forward in headings {
      for across in at_right_angles(forward) { all.push(Axes { first, across, forward }) }
    }
  }

  all
}

fn World.is_along_wall(self, site: Site) -> Bool {
  Axes { first, across, forward } = site.axes
  every u in 0..site.width { @is_by_wall(step(first, across, u), opposite(forward)) }
}

fn World.pick_site(self, max_width: Int, edit rng: Rng) -> Site {
  loop {
    width = 1 + rng.below(max_width)
    on_walls = @every_axes().filter(axes => @is_along_wall(Site { axes, width }))
    if rng.choice(on_walls) is some(axes) { return Site { axes, width } }
  }
}

pub fn World.stretch(self, site: Site) -> Stretch {
  start = site.axes.corner()
  end = step(start, site.axes.across, site.width)
  Stretch { start: @point(start), end: @point(end), inward: site.axes.forward }
}

pub fn World.body_of(self, radiator: Radiator) -> Rect {
  @stretch(radiator.site).strip(radiator.depth * @tile_size)
}

// Picks a site for a door or a window. A partition has to have one straight face behind it.
fn World.pick_opening(self, max_width: Int, edit rng: Rng) -> Site {
  loop {
    site = @pick_site(max_width, edit rng)
    if not is_in_partition(self, site) or other_face(self, site) is not none { return site }
  }
}

fn World.add_door(edit self, layout: Layout, edit rng: Rng) {
  site = @pick_opening(layout.max_door, edit rng)
  opens = [Opening.inward, :inward, :outward, :sliding][rng.below(4)]
  door = Door { site, opens }
  @doors.push(door)
  if from_other_face(self, door) is some(other) { @doors.push(other) }
}

fn World.add_window(edit self, layout: Layout, edit rng: Rng) {
  site = @pick_opening(layout.max_window, edit rng)
  @windows.push(random_window(site, layout, edit rng))
  if other_face(self, site) is some(other) {
    either_way = if rng.below(2) == 0 { other } else { other.reversed() }
    @windows.push(random_window(either_way, layout, edit rng))
  }
}

fn random_window(site: Site, layout: Layout, edit rng: Rng) -> Window {
  Window { site, sill: 899 + rng.below(3), clearance: 1 + rng.below(layout.max_clearance) }
}

// Lists a door or a window on any wall, and again on some wall behind that, if there is one. The
// second listing may differ from the right one in any way.
pub fn World.add_careless_listings(edit self, layout: Layout, edit rng: Rng) {
  first = @pick_site(3, edit rng)
  slips = [0, 0, 0, 0, 0, 0, 1, -1]
  shifted = first.axes.shifted(slips[rng.below(slips.size)])
  width = max(first.width + slips[rng.below(slips.size)], 1)
  behind = List
    .filled_by(max_tiles, thickness => Site { axes: shifted.through(thickness), width })
    .filter(other => @is_along_wall(other))
  var sites: List<Site> = [first]
  if rng.choice(behind) is some(other) {
    sites.push(if rng.below(3) == 0 { other.reversed() } else { other })
  }

  var is_door = rng.below(3) > 0
  for site in sites {
    if is_door {
      @doors.push(Door { site, opens: Opening.all[rng.below(3)] })
    } else {
      @windows.push(random_window(site, layout, edit rng))
    }

    if rng.below(8) == 0 { is_door = not is_door }
  }

  @clear_doorways()
}

// It's on a wall, but may be one that can't exist.
pub fn World.random_radiator(self, max_side: Int, edit rng: Rng) -> Radiator {
  Radiator { site: @pick_site(max_side, edit rng), depth: 1 + rng.below(max_side) }
}

// Some things repeat an earlier one, either exactly or with one difference.
fn World.add_thing(edit self, edit rng: Rng) {
  depth = 1 + rng.below(3)
  fresh = Thing {
    width: 1 + rng.below(3),
    depth,
    height: 900 + rng.below(2),
    front: rng.below(3),
    sides: (rng.below(3), rng.below(2)),
    setback: rng.below(depth),
    sideways: rng.below(3) == 0,
  }

  if @things.is_empty() or rng.below(3) > 0 { return @things.push(fresh) }
  earlier = @things[rng.below(@things.size)]
  @things.push(match rng.below(8) {
    0 => Thing { ..earlier, width: fresh.width }
    1 => Thing { ..earlier, height: fresh.height }
    2 => Thing { ..earlier, sides: fresh.sides }
    3 => Thing { ..earlier, sideways: not earlier.sideways }
    else => earlier
  })
}
