// The spec's rules, stated slowly and plainly for small rooms laid with square tiles. This tries
// every way to place every thing, and calls none of the program's code.
import ../geometry { Point, Rect }
import ./tiles { Axes, Block, Tile, at_right_angles, headings, opposite, overlap, step, tiles_in }
import ./world { Door, Opening, Radiator, Site, Stretch, Thing, Window, World, max_tiles }

const landing_depth = 600
const max_partition = 300

// ---- The floor that doors and windows keep clear ----

// No furniture stands on these.
fn door_tiles(world: World, door: Door) -> List<Tile> {
  radius = door.site.width
  tiles_in_view(world, door.site, (across, forward) => match door.opens {
    :inward => across * across + forward * forward < radius * radius
    :outward | :sliding => forward * world.tile_size < landing_depth
  })
}

// Nothing higher than the sill stands on these.
fn window_tiles(world: World, window: Window) -> List<Tile> {
  tiles_in_view(world, window.site, (_, forward) => forward < window.clearance)
}

// The tiles in front of a site that no wall hides, chosen by how far across and forward they are.
fn tiles_in_view(world: World, site: Site, is_chosen: fn(Int, Int) -> Bool) -> List<Tile> {
  var tiles = List<Tile>()
  for u in 0..site.width {
    for v in 0..clear_run(world, site, u) {
      if is_chosen(u, v) { tiles.extend(site.axes.block(u, v, 1, 1)) }
    }
  }

  tiles
}

// How many tiles you can walk straight forward from a site, `across` tiles along it.
fn clear_run(world: World, site: Site, across: Int) -> Int {
  site.axes.block(across, 0, 1, max_tiles).find_where(tile => not world.floor.has(tile))
    else max_tiles
}

// What the walls leave of its landing, or of the square that it swings in.
pub fn door_rects(world: World, door: Door) -> List<Rect> {
  depth = if door.opens is :inward { door.site.width * world.tile_size } else { landing_depth }
  rects_in_view(world, door.site, depth)
}

// What the walls leave of its clearance.
pub fn window_rects(world: World, window: Window) -> List<Rect> {
  rects_in_view(world, window.site, window.clearance * world.tile_size)
}

// The floor within some millimetres of a site that no wall hides. Neighbouring runs that are
// equally long make one rectangle.
fn rects_in_view(world: World, site: Site, millimetres: Int) -> List<Rect> {
  runs = List.filled_by(
    site.width,
    u => (u, min(clear_run(world, site, u) * world.tile_size, millimetres)),
  )
  runs.chunks_by(run => run.1).map(alike => {
    (u, length) = alike[0]
    world.stretch(Site { axes: site.axes.shifted(u), width: alike.size }).strip(length)
  })
}

// ---- Rooms that are refused ----

// Two stretches of wall that only meet have a single point in common.
pub fn is_across_door(world: World, radiator: Radiator) -> Bool {
  world.doors.any(door => {
    (a, b) = (world.stretch(door.site).strip(0), world.stretch(radiator.site).strip(0))
    xs = min(a.right, b.right) - max(a.left, b.left)
    ys = min(a.top, b.top) - max(a.bottom, b.bottom)
    min(xs, ys) == 0 and max(xs, ys) > 0
  })
}

pub fn sticks_out(world: World, radiator: Radiator) -> Bool {
  radiator.tiles().any(tile => not world.floor.has(tile))
}

// The doors and windows that are in partitions, and aren't rightly listed on the other face.
pub fn one_sided(world: World) -> List<(Text, Stretch)> {
  doors = world.doors.filter(door => {
    wanted = from_other_face(world, door)
    is_in_partition(world, door.site) and not world.doors.any(other => wanted == other)
  })

  windows = world.windows.filter(window => {
    wanted = other_face(world, window.site)
    is_in_partition(world, window.site)
      and not world.windows.any(other => wanted == other.site or wanted == other.site.reversed())
  })

  doors.map(door => ("door", world.stretch(door.site)))
    + windows.map(window => ("window", world.stretch(window.site)))
}

pub fn is_in_partition(world: World, site: Site) -> Bool {
  thicknesses(world, site).any(thickness => thickness is not none)
}

// How a door in a partition has to be listed on the other face.
pub fn from_other_face(world: World, door: Door) -> Door? {
  opens: Opening = match door.opens {
    :inward => :outward
    :outward => :inward
    :sliding => :sliding
  }

  Door { site: try other_face(world, door.site), opens }
}

// The site straight opposite. It's none unless all of this one is in a partition of one thickness.
pub fn other_face(world: World, site: Site) -> Site? {
  found = thicknesses(world, site)
  if found.any(thickness => thickness != found[0]) { return none }
  Site { ..site, axes: site.axes.through(try found[0]) }
}

// How many tiles thick the partition is, behind each tile of a site. It's none if there isn't one.
fn thicknesses(world: World, site: Site) -> List<Size?> {
  depth = min(max_partition / world.tile_size + 1, max_tiles)
  behind = site.axes.through(0)
  List.filled_by(
    site.width,
    u => behind.block(u, 0, 1, depth).find_where(tile => world.floor.has(tile)),
  )
}

// ---- Where one thing may stand ----

// Where a thing stands, and where its standing spaces then are.
pub data Place { body: Set<Tile>, spaces: Set<Block>, facing: Tile }

fn Place.new(body: [Tile], spaces: [List<Tile>], facing: Tile) -> Place {
  Place { body: Set.of(body), spaces: Set.of(spaces.filter_map(space => Block.of(space))), facing }
}

// The place that these rectangles describe.
pub fn place_at(world: World, body: Rect, spaces: [Rect], facing: Tile) -> Place {
  Place(world.tiles_of(body), spaces.map(space => world.tiles_of(space)), facing)
}

// For each thing, every place where it could stand alone.
pub fn every_place(world: World) -> List<List<Place>> {
  world.things.map(thing => world.every_axes().filter_map(axes => place_alone(world, thing, axes)))
}

// It's none if the thing couldn't stand here even with the room to itself.
fn place_alone(world: World, thing: Thing, axes: Axes) -> Place? {
  Thing { width, depth, front, sides, setback, .. } = thing
  has_back_to_wall = is_on_grid(world, axes.block(0, 0, width, 1), opposite(axes.forward))
  has_side_to_wall = thing.sideways
    and (is_on_grid(world, axes.block(0, 0, 1, depth), opposite(axes.across))
      or is_on_grid(world, axes.block(width - 1, 0, 1, depth), axes.across))
  if not (has_back_to_wall or has_side_to_wall) { return none }

  body = axes.block(0, 0, width, depth)
  spaces = [
    axes.block(0, depth, width, front),
    axes.block(-sides.0, setback, sides.0, depth - setback),
    axes.block(width, setback, sides.1, depth - setback),
  ]
  taken = body + spaces.flat_map(space => space)
  if taken.any(tile => not world.floor.has(tile)) { return none }
  if world.radiators.any(radiator => overlap(taken, radiator.tiles())) { return none }
  if world.doors.any(door => overlap(body, door_tiles(world, door))) { return none }
  if world.windows.any(
    window => thing.height > window.sill and overlap(body, window_tiles(world, window))
  ) {
    return none
  }

  Place(body, spaces, axes.forward)
}

// Whether this row of tiles is against a wall, a whole number of grid steps from either end of it.
fn is_on_grid(world: World, edge: [Tile], toward: Tile) -> Bool {
  edge.all(tile => world.is_by_wall(tile, toward)) and at_right_angles(toward).any(along => {
    var tile = edge[0], gap = 0
    while world.is_by_wall(tile, toward) {
      if not edge.has(tile) { gap += 1 }
      tile = step(tile, along)
    }

    gap % world.grid == 0
  })
}

// ---- Arrangements ----

// Whether the first things could stand in these places together.
pub fn allows(world: World, placed: [Place]) -> Bool {
  places = every_place(world)
  has_route(world, placed) and every i, place in placed {
    places[i].has(place) and placed[..i].all(other => can_share_room(other, place))
  }
}

// Two standing spaces may share floor, but nothing else may.
fn can_share_room(place: Place, other: Place) -> Bool {
  keeps_off(place, other) and keeps_off(other, place)
}

fn keeps_off(place: Place, other: Place) -> Bool {
  not place.body.any(tile => other.body.has(tile) or other.spaces.any(space => space.has(tile)))
}

pub fn can_place_all(places: [List<Place>]) -> Bool {
  first = places.first() else return true
  places.all(options => not options.is_empty())
    and first.any(
      chosen => can_place_all(
        places[1..].map(options => options.filter(place => can_share_room(place, chosen)))
      )
    )
}

// Taking a thing away never spoils a route, so this gives up as soon as those placed have none.
pub fn can_furnish(world: World, places: [List<Place>], placed: [Place] = []) -> Bool {
  if not (can_place_all(places) and has_route(world, placed)) { return false }
  first = places.first() else return true
  first.any(
    chosen => can_furnish(
      world,
      places[1..].map(options => options.filter(place => can_share_room(place, chosen))),
      placed + [chosen],
    )
  )
}

// ---- Walking routes ----

// Tries a walker from each place at the first door, and moves it a tile at a time.
pub fn has_route(world: World, placed: [Place]) -> Bool {
  width = world.route else return true
  solid = placed.flat_map(place => place.body.keys())
    + world.radiators.flat_map(radiator => radiator.tiles())
  free = world.floor.difference(Set.of(solid))
  goals = goals_in(world, placed, width)
  goals[0].any(start => {
    var reached = Set<Tile>(), pending: List<Tile> = [start]
    while pending.pop() is some(at) {
      if reached.has(at) or not tiles_in(at.0, at.1, width, width).all(tile => free.has(tile)) {
        continue
      }

      reached.add(at)
      pending.extend(headings.map(heading => step(at, heading)))
    }

    goals.all(goal => goal.any(tile => reached.has(tile)))
  })
}

// For each door and each standing space, where the walker reaches it. It's named by its first tile.
fn goals_in(world: World, placed: [Place], width: Int) -> List<List<Tile>> {
  thresholds =
    world.doors.filter_map(door => Block.of(door.site.axes.block(0, 0, door.site.width, width)))
  blocks = thresholds + placed.flat_map(place => place.spaces.keys())
  blocks.map(block => world.floor.keys().filter(tile => overlaps_fully(tile, width, block)))
}

// The walker has as many columns, and as many rows, in common with a block as the smaller one has.
fn overlaps_fully(walker: Tile, width: Int, block: Block) -> Bool {
  Block { first, last } = block
  [(walker.0, first.0, last.0), (walker.1, first.1, last.1)].all(
    ((start, low, high)) => min(start + width, high + 1) - max(start, low)
      == min(width, high + 1 - low)
  )
}

// The line that a walker's centre follows is in half millimetres. It may end up between tiles, so
// this works in millimetres.
pub fn lets_through(world: World, line: [Point], furniture: [Rect], spaces: [Rect]) -> Bool {
  width = world.route_width() else return line.is_empty()
  stops = line.map(centre => ((centre.x - width) / 2, (centre.y - width) / 2))
  solids = furniture + world.radiators.map(radiator => world.body_of(radiator))
  goals = (spaces + world.doors.map(door => world.stretch(door.site).strip(width))).map(
    goal => Block { first: (goal.left, goal.bottom), last: (goal.right - 1, goal.top - 1) }
  )

  line.all(centre => (centre.x - width) % 2 == 0 and (centre.y - width) % 2 == 0)
    and (every i, stop in stops { can_slide(world, stops[max(i - 1, 0)], stop, width, solids) })
    and goals.all(goal => stops.any(stop => overlaps_fully(stop, width, goal)))
}

fn can_slide(world: World, from: (Int, Int), to: (Int, Int), width: Int, solids: [Rect]) -> Bool {
  (left, right) = (min(from.0, to.0), max(from.0, to.0) + width)
  (bottom, top) = (min(from.1, to.1), max(from.1, to.1) + width)
  for x in left..right + world.tile_size by world.tile_size {
    for y in bottom..top + world.tile_size by world.tile_size {
      if not world.has_floor_at(min(x, right - 1), min(y, top - 1)) { return false }
    }
  }

  (from.0 == to.0 or from.1 == to.1)
    and solids.all(
      solid => solid.right <= left
        or right <= solid.left
        or solid.top <= bottom
        or top <= solid.bottom
    )
}

// ---- Things that stand together ----

// Tries every choice of which things to move, and gives the first that keeps the rules. Moving an
// earlier thing comes before moving any later ones.
pub fn tidied(world: World, placed: [Place], chosen: [Place] = []) -> List<Place>? {
  if chosen.size == placed.size {
    return if has_route(world, chosen) { copy chosen } else { none }
  }

  options: List<Place?> = [place_beside(world, chosen.size, placed), placed[chosen.size]]
  for option in options {
    if option is some(place)
        and chosen.all(other => can_share_room(other, place))
        and tidied(world, placed, chosen + [place]) is some(all) {
      return all
    }
  }

  none
}

// Where a thing would be beside its host. It's none if it has no host, or couldn't stand there even
// alone.
fn place_beside(world: World, index: Size, placed: [Place]) -> Place? {
  thing = world.things[index]
  host = placed[try thing.host]
  (body, back) = (host.body.keys(), opposite(host.facing))
  taken = body + host.spaces.keys().flat_map(space => space.tiles())
  sides =
    at_right_angles(host.facing).sorted_by(side => (reach(body, side) - reach(taken, side), side))
  side = sides[world.things[..index].count(other => other.host == thing.host)]
  corner =
    body.max_by(tile => reach([tile], side) + reach([tile], back)) else panic("it has a body")
  axes = Axes {
    first: step(corner, side, thing.width),
    across: opposite(side),
    forward: host.facing,
  }

  place_alone(World { ..world, grid: 1 }, thing, axes)
}

// The last of these tiles that you'd draw level with, going this way.
fn reach(tiles: [Tile], heading: Tile) -> Int {
  tiles.map(tile => tile.0 * heading.0 + tile.1 * heading.1).max() else panic("there's a tile")
}
