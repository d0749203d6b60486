// A slow, plain model of the spec, for small rooms laid with square tiles. It tries every way to
// place every item, and calls none of the program's code.
import random { Rng }
import ./geometry { Point, Rect }
import ./model/tiles {
  Axes, Block, Tile, at_right_angles, headings, opposite, overlap, step, tiles_in, trace_edge,
  turns_at,
}

// On 1 mm tiles, being out by a millimetre changes the answer.
const tile_sizes = [1, 1, 75, 200, 300, 600]
const landing_depth = 600
const max_partition = 300
const max_tiles = 8  // No room is wider or deeper than this.

// A rectangle with up to three bites out of it, which may make an L, a U, a T or a Z.
fn random_floor(edit rng: Rng) -> Set<Tile> {
  width = 4 + rng.below(max_tiles - 3)
  depth = 4 + rng.below(max_tiles - 4)
  var floor = Set.of(tiles_in(0, 0, width, depth))
  for _ in 0..rng.below(4) {
    bite = tiles_in(rng.below(width), rng.below(depth), 1 + rng.below(3), 1 + rng.below(3))
    rest = floor.difference(Set.of(bite))
    if trace_edge(rest) is not none { floor = rest }
  }

  floor
}

// A rectangle with up to three partitions, each a tile thick, that stand out from its walls.
fn partitioned_floor(edit rng: Rng) -> Set<Tile> {
  (width, depth) = (max_tiles - rng.below(3), max_tiles - rng.below(3))
  var floor = Set.of(tiles_in(0, 0, width, depth))
  for _ in 0..=rng.below(3) {
    gap = (1 + rng.below(5)) * (2 * rng.below(2) - 1)
    partition = if rng.below(2) == 0 {
      tiles_in(1 + rng.below(width - 2), gap, 1, depth)
    } else {
      tiles_in(gap, 1 + rng.below(depth - 2), width, 1)
    }

    rest = floor.difference(Set.of(partition))
    if trace_edge(rest) is not none { floor = rest }
  }

  floor
}

// In an open room, a door or a window seldom reaches far enough to have floor behind a wall. These
// sizes are in tiles.
pub table Layout | max_door: Int | max_window: Int | max_clearance: Int {
  open           | 4             | 3               | 3
  partitioned    | 6             | 6               | 7
}

// A wall or a part of one, in millimetres.
pub data Stretch { start: Point, end: Point, inward: Tile }

pub fn Stretch.length(self) -> Int { (@end.x - @start.x).abs() + (@end.y - @start.y).abs() }

// The floor straight in front of it, or behind it if the depth is negative.
pub fn Stretch.strip(self, depth: Int) -> Rect {
  (x, y) = step((@end.x, @end.y), @inward, depth)
  Rect {
    left: min(@start.x, x),
    bottom: min(@start.y, y),
    right: max(@start.x, x),
    top: max(@start.y, y),
  }
}

// Where a door, a window or a radiator is: the first `width` tiles across these axes, which face
// into the room.
pub data Site { axes: Axes, width: Int }

// Its hinge is at the start of its site.
pub data Door { site: Site, opens: Opening }
pub type Opening = inward | outward | sliding

// The sill is in millimetres, and the clearance and the depth are in tiles.
pub data Window { site: Site, sill: Int, clearance: Int }
pub data Radiator { site: Site, depth: Int }

// The same tiles, counted from the other end.
fn Site.reversed(self) -> Site {
  Axes { first, across, forward } = @axes
  Site {
    ..self,
    axes: Axes { first: step(first, across, @width - 1), across: opposite(across), forward },
  }
}

fn Radiator.tiles(self) -> List<Tile> { @site.axes.block(0, 0, @site.width, @depth) }

// An item of furniture. Its height is in millimetres, and its other sizes are in tiles.
pub data Thing {
  width: Int,
  depth: Int,
  height: Int,
  front: Int,
  sides: (Int, Int),
  setback: Int,
  sideways: Bool,
  host: Size? = none,  // The index of the thing that it should stand beside.
}

// The floor that it and its standing spaces ask for.
pub fn Thing.tile_count(self) -> Int {
  @width * @depth + @width * @front + (@sides.0 + @sides.1) * (@depth - @setback)
}

// A room, and the things to place in it.
pub data World {
  tile_size: Int,      // In millimetres.
  origin: (Int, Int),  // Where corner (0, 0) is, in millimetres.
  floor: Set<Tile>,
  corners: List<Tile> = [],  // The outline, as it's listed.
  doors: List<Door> = [],
  windows: List<Window> = [],
  radiators: List<Radiator> = [],
  things: List<Thing> = [],
  grid: Int,           // In tiles.
  route: Int? = none,  // The walker's width, in tiles.
}

// It has up to three each of doors, windows and radiators. Those in partitions are listed twice.
pub fn random_world(
  edit rng: Rng,
  layout: Layout,
  has_route: Bool = false,
  has_beside: Bool = false,
) -> World {
  var world = World {
    tile_size: tile_sizes[rng.below(tile_sizes.size)],
    origin: (rng.below(2001) - 1000, rng.below(2001) - 1000),
    floor: if layout is :open { random_floor(edit rng) } else { partitioned_floor(edit rng) },
    grid: 1 + rng.below(3),
  }

  world.list_corners(edit rng)
  counts = [0, 0, 0, 1, 1, 1, 2, 3]
  for _ in 0..counts[rng.below(counts.size)] { world.add_door(layout, edit rng) }
  for _ in 0..counts[rng.below(counts.size)] { world.add_window(layout, edit rng) }
  for _ in 0..counts[rng.below(counts.size)] {
    radiator = world.random_radiator(2, edit rng)
    if world.is_across_door(radiator) or world.sticks_out(radiator) { continue }
    world.radiators.push(radiator)
  }

  for _ in 0..=rng.below(5) { world.add_thing(edit rng) }
  if has_route { world.add_route(layout, edit rng) }
  if has_beside { world.things = things_with_hosts(edit rng) }

  world
}

// Every set gets the route, so the room needs a door.
fn World.add_route(edit self, layout: Layout, edit rng: Rng) {
  if @doors.is_empty() { @add_door(layout, edit rng) }
  @clear_doorways()
  @route = [1, 1, 2, 2, 2, 3][rng.below(6)]
}

fn World.clear_doorways(edit self) {
  @radiators = @radiators.filter(radiator => not @is_across_door(radiator))
}

// One or two hosts, each with one or two small things to stand beside it.
fn things_with_hosts(edit rng: Rng) -> List<Thing> {
  var things = List<Thing>()
  for _ in 0..=rng.below(2) {
    host = things.size
    small = small_thing(edit rng)
    things.push(Thing { ..small, depth: 2, setback: 1, sides: (rng.below(3), rng.below(2)) })
    for _ in 0..=rng.below(2) { things.push(Thing { ..small_thing(edit rng), host }) }
  }

  things
}

fn small_thing(edit rng: Rng) -> Thing {
  Thing {
    width: 1 + rng.below(4) / 3,
    depth: 1 + rng.below(4) / 3,
    height: 900 + rng.below(2),
    front: rng.below(2),
    sides: (rng.below(4) / 3, rng.below(8) / 7),
    setback: 0,
    sideways: rng.below(4) == 0,
  }
}

pub fn World.without_beside(self) -> World {
  World { ..self, things: @things.map(thing => Thing { ..thing, host: none }) }
}

pub fn World.route_width(self) -> Int? { @route.map(tiles => tiles * @tile_size) }

pub fn World.grid_size(self) -> Int { @grid * @tile_size }

// The tiles of a rectangle that's given in millimetres, whose sides have to run between tiles.
fn World.tiles_of(self, rect: Rect) -> List<Tile> {
  Rect { left, bottom, right, top } = rect
  lengths = [left - @origin.0, bottom - @origin.1, right - left, top - bottom]
  if lengths.any(length => length % @tile_size != 0) { panic("a rectangle is off the tiles") }
  counts = lengths.map(length => length / @tile_size)
  tiles_in(counts[0], counts[1], counts[2], counts[3])
}

pub fn World.bounds(self) -> Rect {
  xs = @corners.map(corner => @point(corner).x).sorted()
  ys = @corners.map(corner => @point(corner).y).sorted()
  Rect { left: xs[0], bottom: ys[0], right: xs[xs.size - 1], top: ys[ys.size - 1] }
}

// Whether the square millimetre at x, y is in the room.
pub fn World.has_floor_at(self, x: Int, y: Int) -> Bool {
  @floor.has(((x - @origin.0).floor_div(@tile_size), (y - @origin.1).floor_div(@tile_size)))
}

// The list starts anywhere, goes either way, and has some corners along straight walls.
fn World.list_corners(edit self, edit rng: Rng) {
  edge = trace_edge(@floor) else panic("the floor has one edge")
  start = rng.below(edge.size)
  for i in start..start + edge.size {
    if turns_at(edge, i % edge.size) or rng.below(8) == 0 { @corners.push(edge[i % edge.size]) }
  }

  if rng.below(2) == 0 { @corners.reverse() }
}

pub fn World.point(self, corner: Tile) -> Point {
  Point { x: @origin.0 + corner.0 * @tile_size, y: @origin.1 + corner.1 * @tile_size }
}

// The walls, anticlockwise.
pub fn World.walls(self) -> List<Stretch> {
  edge = trace_edge(@floor) else panic("the floor has one edge")
  turns = List.filled_by(edge.size, i => i).filter(i => turns_at(edge, i)).map(i => edge[i])
  List.filled_by(turns.size, i => {
    (start, end) = (turns[i], turns[(i + 1) % turns.size])
    inward = ((start.1 - end.1).sign(), (end.0 - start.0).sign())
    Stretch { start: @point(start), end: @point(end), inward }
  })
}

fn World.is_by_wall(self, tile: Tile, toward: Tile) -> Bool {
  @floor.has(tile) and not @floor.has(step(tile, toward))
}

fn World.every_axes(self) -> List<Axes> {
  var all = List<Axes>()
  for first in @floor {
    for forward in headings {
      for across in at_right_angles(forward) { all.push(Axes { first, across, forward }) }
    }
  }

  all
}

fn World.is_along_wall(self, site: Site) -> Bool {
  Axes { first, across, forward } = site.axes
  every u in 0..site.width { @is_by_wall(step(first, across, u), opposite(forward)) }
}

fn World.pick_site(self, max_width: Int, edit rng: Rng) -> Site {
  loop {
    width = 1 + rng.below(max_width)
    on_walls = @every_axes().filter(axes => @is_along_wall(Site { axes, width }))
    if rng.choice(on_walls) is some(axes) { return Site { axes, width } }
  }
}

pub fn World.stretch(self, site: Site) -> Stretch {
  start = site.axes.corner()
  end = step(start, site.axes.across, site.width)
  Stretch { start: @point(start), end: @point(end), inward: site.axes.forward }
}

pub fn World.body_of(self, radiator: Radiator) -> Rect {
  @stretch(radiator.site).strip(radiator.depth * @tile_size)
}

// How many tiles thick the partition is, behind each tile of a site. It's none if there isn't one.
fn World.thicknesses(self, site: Site) -> List<Size?> {
  depth = min(max_partition / @tile_size + 1, max_tiles)
  behind = site.axes.through(0)
  List.filled_by(site.width, u => behind.block(u, 0, 1, depth).find_where(tile => @floor.has(tile)))
}

pub fn World.is_in_partition(self, site: Site) -> Bool {
  @thicknesses(site).any(thickness => thickness is not none)
}

// The site straight opposite. It's none unless all of this one is in a partition of one thickness.
fn World.other_face(self, site: Site) -> Site? {
  found = @thicknesses(site)
  if found.any(thickness => thickness != found[0]) { return none }
  Site { ..site, axes: site.axes.through(try found[0]) }
}

// Picks a site for a door or a window. A partition has to have one straight face behind it.
fn World.pick_opening(self, max_width: Int, edit rng: Rng) -> Site {
  loop {
    site = @pick_site(max_width, edit rng)
    if not @is_in_partition(site) or @other_face(site) is not none { return site }
  }
}

// How many tiles you can walk straight forward from a site, `across` tiles along it.
fn World.clear_run(self, site: Site, across: Int) -> Int {
  site.axes.block(across, 0, 1, max_tiles).find_where(tile => not @floor.has(tile)) else max_tiles
}

// The tiles in front of a site that no wall hides, chosen by how far across and forward they are.
fn World.tiles_in_view(self, site: Site, is_chosen: fn(Int, Int) -> Bool) -> List<Tile> {
  var tiles = List<Tile>()
  for u in 0..site.width {
    for v in 0..@clear_run(site, u) {
      if is_chosen(u, v) { tiles.extend(site.axes.block(u, v, 1, 1)) }
    }
  }

  tiles
}

// No furniture stands on these.
fn World.door_tiles(self, door: Door) -> List<Tile> {
  radius = door.site.width
  @tiles_in_view(door.site, (across, forward) => match door.opens {
    :inward => across * across + forward * forward < radius * radius
    :outward | :sliding => forward * @tile_size < landing_depth
  })
}

// Nothing higher than the sill stands on these.
fn World.window_tiles(self, window: Window) -> List<Tile> {
  @tiles_in_view(window.site, (_, forward) => forward < window.clearance)
}

// The floor within some millimetres of a site that no wall hides. Neighbouring runs that are
// equally long make one rectangle.
fn World.rects_in_view(self, site: Site, millimetres: Int) -> List<Rect> {
  runs = List.filled_by(site.width, u => (u, min(@clear_run(site, u) * @tile_size, millimetres)))
  runs.chunks_by(run => run.1).map(alike => {
    (u, length) = alike[0]
    @stretch(Site { axes: site.axes.shifted(u), width: alike.size }).strip(length)
  })
}

// What the walls leave of its landing, or of the square that it swings in.
pub fn World.door_rects(self, door: Door) -> List<Rect> {
  depth = if door.opens is :inward { door.site.width * @tile_size } else { landing_depth }
  @rects_in_view(door.site, depth)
}

// What the walls leave of its clearance.
pub fn World.window_rects(self, window: Window) -> List<Rect> {
  @rects_in_view(window.site, window.clearance * @tile_size)
}

fn World.add_door(edit self, layout: Layout, edit rng: Rng) {
  site = @pick_opening(layout.max_door, edit rng)
  opens = [Opening.inward, :inward, :outward, :sliding][rng.below(4)]
  door = Door { site, opens }
  @doors.push(door)
  if @from_other_face(door) is some(other) { @doors.push(other) }
}

// How a door in a partition has to be listed on the other face.
fn World.from_other_face(self, door: Door) -> Door? {
  opens: Opening = match door.opens {
    :inward => :outward
    :outward => :inward
    :sliding => :sliding
  }

  Door { site: try @other_face(door.site), opens }
}

fn World.add_window(edit self, layout: Layout, edit rng: Rng) {
  site = @pick_opening(layout.max_window, edit rng)
  @windows.push(random_window(site, layout, edit rng))
  if @other_face(site) is some(other) {
    either_way = if rng.below(2) == 0 { other } else { other.reversed() }
    @windows.push(random_window(either_way, layout, edit rng))
  }
}

fn random_window(site: Site, layout: Layout, edit rng: Rng) -> Window {
  Window { site, sill: 899 + rng.below(3), clearance: 1 + rng.below(layout.max_clearance) }
}

// Lists a door or a window on any wall, and again on some wall behind that, if there is one. The
// second listing may differ from the right one in any way.
pub fn World.add_careless_listings(edit self, layout: Layout, edit rng: Rng) {
  first = @pick_site(3, edit rng)
  slips = [0, 0, 0, 0, 0, 0, 1, -1]
  shifted = first.axes.shifted(slips[rng.below(slips.size)])
  width = max(first.width + slips[rng.below(slips.size)], 1)
  behind = List
    .filled_by(max_tiles, thickness => Site { axes: shifted.through(thickness), width })
    .filter(other => @is_along_wall(other))
  var sites: List<Site> = [first]
  if rng.choice(behind) is some(other) {
    sites.push(if rng.below(3) == 0 { other.reversed() } else { other })
  }

  var is_door = rng.below(3) > 0
  for site in sites {
    if is_door {
      @doors.push(Door { site, opens: Opening.all[rng.below(3)] })
    } else {
      @windows.push(random_window(site, layout, edit rng))
    }

    if rng.below(8) == 0 { is_door = not is_door }
  }

  @clear_doorways()
}

// The doors and windows that are in partitions, and aren't rightly listed on the other face.
pub fn World.one_sided(self) -> List<(Text, Stretch)> {
  doors = @doors.filter(door => {
    wanted = @from_other_face(door)
    @is_in_partition(door.site) and not @doors.any(other => wanted == other)
  })

  windows = @windows.filter(window => {
    wanted = @other_face(window.site)
    @is_in_partition(window.site)
      and not @windows.any(other => wanted == other.site or wanted == other.site.reversed())
  })

  doors.map(door => ("door", @stretch(door.site)))
    + windows.map(window => ("window", @stretch(window.site)))
}

// Two stretches of wall that only meet have a single point in common.
pub fn World.is_across_door(self, radiator: Radiator) -> Bool {
  @doors.any(door => {
    (a, b) = (@stretch(door.site).strip(0), @stretch(radiator.site).strip(0))
    xs = min(a.right, b.right) - max(a.left, b.left)
    ys = min(a.top, b.top) - max(a.bottom, b.bottom)
    min(xs, ys) == 0 and max(xs, ys) > 0
  })
}

pub fn World.sticks_out(self, radiator: Radiator) -> Bool {
  radiator.tiles().any(tile => not @floor.has(tile))
}

// It's on a wall, but may be one that can't exist.
pub fn World.random_radiator(self, max_side: Int, edit rng: Rng) -> Radiator {
  Radiator { site: @pick_site(max_side, edit rng), depth: 1 + rng.below(max_side) }
}

// Some things repeat an earlier one, either exactly or with one difference.
fn World.add_thing(edit self, edit rng: Rng) {
  depth = 1 + rng.below(3)
  fresh = Thing {
    width: 1 + rng.below(3),
    depth,
    height: 900 + rng.below(2),
    front: rng.below(3),
    sides: (rng.below(3), rng.below(2)),
    setback: rng.below(depth),
    sideways: rng.below(3) == 0,
  }

  if @things.is_empty() or rng.below(3) > 0 { return @things.push(fresh) }
  earlier = @things[rng.below(@things.size)]
  @things.push(match rng.below(8) {
    0 => Thing { ..earlier, width: fresh.width }
    1 => Thing { ..earlier, height: fresh.height }
    2 => Thing { ..earlier, sides: fresh.sides }
    3 => Thing { ..earlier, sideways: not earlier.sideways }
    else => earlier
  })
}

// Where a thing stands, and where its standing spaces then are.
pub data Place { body: Set<Tile>, spaces: Set<Block>, facing: Tile }

fn Place.new(body: [Tile], spaces: [List<Tile>], facing: Tile) -> Place {
  Place { body: Set.of(body), spaces: Set.of(spaces.filter_map(space => Block.of(space))), facing }
}

// Whether this row of tiles is against a wall, a whole number of grid steps from either end of it.
fn World.is_on_grid(self, edge: [Tile], toward: Tile) -> Bool {
  edge.all(tile => @is_by_wall(tile, toward)) and at_right_angles(toward).any(along => {
    var tile = edge[0], gap = 0
    while @is_by_wall(tile, toward) {
      if not edge.has(tile) { gap += 1 }
      tile = step(tile, along)
    }

    gap % @grid == 0
  })
}

// For each thing, every place where it could stand alone.
pub fn World.places(self) -> List<List<Place>> {
  @things.map(thing => @every_axes().filter_map(axes => @place_alone(thing, axes)))
}

// It's none if the thing couldn't stand here even with the room to itself.
fn World.place_alone(self, thing: Thing, axes: Axes) -> Place? {
  Thing { width, depth, front, sides, setback, .. } = thing
  has_back_to_wall = @is_on_grid(axes.block(0, 0, width, 1), opposite(axes.forward))
  has_side_to_wall = thing.sideways
    and (@is_on_grid(axes.block(0, 0, 1, depth), opposite(axes.across))
      or @is_on_grid(axes.block(width - 1, 0, 1, depth), axes.across))
  if not (has_back_to_wall or has_side_to_wall) { return none }

  body = axes.block(0, 0, width, depth)
  spaces = [
    axes.block(0, depth, width, front),
    axes.block(-sides.0, setback, sides.0, depth - setback),
    axes.block(width, setback, sides.1, depth - setback),
  ]
  taken = body + spaces.flat_map(space => space)
  if taken.any(tile => not @floor.has(tile)) { return none }
  if @radiators.any(radiator => overlap(taken, radiator.tiles())) { return none }
  if @doors.any(door => overlap(body, @door_tiles(door))) { return none }
  if @windows.any(window => thing.height > window.sill and overlap(body, @window_tiles(window))) {
    return none
  }

  Place(body, spaces, axes.forward)
}

// The place that these rectangles describe.
pub fn World.place_of(self, body: Rect, spaces: [Rect], facing: Tile) -> Place {
  Place(@tiles_of(body), spaces.map(space => @tiles_of(space)), facing)
}

// Whether the first things could stand in these places together.
pub fn World.allows(self, placed: [Place]) -> Bool {
  places = @places()
  @has_route(placed) and every i, place in placed {
    places[i].has(place) and placed[..i].all(other => can_share_room(other, place))
  }
}

// The last of these tiles that you'd draw level with, going this way.
fn reach(tiles: [Tile], heading: Tile) -> Int {
  tiles.map(tile => tile.0 * heading.0 + tile.1 * heading.1).max() else panic("there's a tile")
}

// Where a thing would be beside its host. It's none if it has no host, or couldn't stand there even
// alone.
fn World.place_beside(self, index: Size, placed: [Place]) -> Place? {
  thing = @things[index]
  host = placed[try thing.host]
  (body, back) = (host.body.keys(), opposite(host.facing))
  taken = body + host.spaces.keys().flat_map(space => space.tiles())
  sides =
    at_right_angles(host.facing).sorted_by(side => (reach(body, side) - reach(taken, side), side))
  side = sides[@things[..index].count(other => other.host == thing.host)]
  corner =
    body.max_by(tile => reach([tile], side) + reach([tile], back)) else panic("it has a body")
  axes = Axes {
    first: step(corner, side, thing.width),
    across: opposite(side),
    forward: host.facing,
  }

  World { ..self, grid: 1 }.place_alone(thing, axes)
}

// Tries every choice of which things to move, and gives the first that keeps the rules. Moving an
// earlier thing comes before moving any later ones.
pub fn World.tidied(self, placed: [Place], chosen: [Place] = []) -> List<Place>? {
  if chosen.size == placed.size {
    return if @has_route(chosen) { copy chosen } else { none }
  }

  options: List<Place?> = [@place_beside(chosen.size, placed), placed[chosen.size]]
  for option in options {
    if option is some(place)
        and chosen.all(other => can_share_room(other, place))
        and @tidied(placed, chosen + [place]) is some(all) {
      return all
    }
  }

  none
}

// Two standing spaces may share floor, but nothing else may.
fn can_share_room(place: Place, other: Place) -> Bool {
  keeps_off(place, other) and keeps_off(other, place)
}

fn keeps_off(place: Place, other: Place) -> Bool {
  not place.body.any(tile => other.body.has(tile) or other.spaces.any(space => space.has(tile)))
}

pub fn can_place_all(places: [List<Place>]) -> Bool {
  first = places.first() else return true
  places.all(options => not options.is_empty())
    and first.any(
      chosen => can_place_all(
        places[1..].map(options => options.filter(place => can_share_room(place, chosen)))
      )
    )
}

// Taking a thing away never spoils a route, so this gives up as soon as those placed have none.
pub fn World.can_furnish(self, places: [List<Place>], placed: [Place] = []) -> Bool {
  if not (can_place_all(places) and @has_route(placed)) { return false }
  first = places.first() else return true
  first.any(
    chosen => @can_furnish(
      places[1..].map(options => options.filter(place => can_share_room(place, chosen))),
      placed + [chosen],
    )
  )
}

// The walker has as many columns, and as many rows, in common with a block as the smaller one has.
fn overlaps_fully(walker: Tile, width: Int, block: Block) -> Bool {
  Block { first, last } = block
  [(walker.0, first.0, last.0), (walker.1, first.1, last.1)].all(
    ((start, low, high)) => min(start + width, high + 1) - max(start, low)
      == min(width, high + 1 - low)
  )
}

// For each door and each standing space, where the walker reaches it. It's named by its first tile.
fn World.goals(self, placed: [Place], width: Int) -> List<List<Tile>> {
  thresholds =
    @doors.filter_map(door => Block.of(door.site.axes.block(0, 0, door.site.width, width)))
  blocks = thresholds + placed.flat_map(place => place.spaces.keys())
  blocks.map(block => @floor.keys().filter(tile => overlaps_fully(tile, width, block)))
}

// The line that a walker's centre follows is in half millimetres. It may end up between tiles, so
// this works in millimetres.
pub fn World.lets_through(self, line: [Point], furniture: [Rect], spaces: [Rect]) -> Bool {
  width = @route_width() else return line.is_empty()
  stops = line.map(centre => ((centre.x - width) / 2, (centre.y - width) / 2))
  solids = furniture + @radiators.map(radiator => @body_of(radiator))
  goals = (spaces + @doors.map(door => @stretch(door.site).strip(width))).map(goal => Block {
    first: (goal.left, goal.bottom),
    last: (goal.right - 1, goal.top - 1),
  })

  line.all(centre => (centre.x - width) % 2 == 0 and (centre.y - width) % 2 == 0)
    and (every i, stop in stops { @can_slide(stops[max(i - 1, 0)], stop, width, solids) })
    and goals.all(goal => stops.any(stop => overlaps_fully(stop, width, goal)))
}

fn World.can_slide(self, from: (Int, Int), to: (Int, Int), width: Int, solids: [Rect]) -> Bool {
  (left, right) = (min(from.0, to.0), max(from.0, to.0) + width)
  (bottom, top) = (min(from.1, to.1), max(from.1, to.1) + width)
  for x in left..right + @tile_size by @tile_size {
    for y in bottom..top + @tile_size by @tile_size {
      if not @has_floor_at(min(x, right - 1), min(y, top - 1)) { return false }
    }
  }

  (from.0 == to.0 or from.1 == to.1)
    and solids.all(
      solid => solid.right <= left
        or right <= solid.left
        or solid.top <= bottom
        or top <= solid.bottom
    )
}

// Tries a walker from each place at the first door, and moves it a tile at a time.
pub fn World.has_route(self, placed: [Place]) -> Bool {
  width = @route else return true
  solid =
    placed.flat_map(place => place.body.keys()) + @radiators.flat_map(radiator => radiator.tiles())
  free = @floor.difference(Set.of(solid))
  goals = @goals(placed, width)
  goals[0].any(start => {
    var reached = Set<Tile>(), pending: List<Tile> = [start]
    while pending.pop() is some(at) {
      if reached.has(at) or not tiles_in(at.0, at.1, width, width).all(tile => free.has(tile)) {
        continue
      }

      reached.add(at)
      pending.extend(headings.map(heading => step(at, heading)))
    }

    goals.all(goal => goal.any(tile => reached.has(tile)))
  })
}
