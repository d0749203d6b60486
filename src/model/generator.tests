// Makes the random worlds in which the program is held against the rules.
import random { Rng }
import ./rules { from_other_face, is_across_door, is_in_partition, other_face, sticks_out }
import ./tiles { Axes, Tile, opposite, step, tiles_in, trace_edge, turns_at }
import ./world { Door, Opening, Radiator, Site, Thing, Window, World, max_tiles }

// On 1 mm tiles, being out by a millimetre changes the answer.
const tile_sizes = [1, 1, 75, 200, 300, 600]

// In an open room, a door or a window seldom reaches far enough to have floor behind a wall. These
// sizes are in tiles.
pub table Layout | max_door: Int | max_window: Int | max_clearance: Int {
  open           | 4             | 3               | 3
  partitioned    | 6             | 6               | 7
}

// It has up to three each of doors, windows and radiators. Those in partitions are listed twice.
pub fn random_world(
  edit rng: Rng,
  layout: Layout,
  has_route: Bool = false,
  has_beside: Bool = false,
) -> World {
  var world = World {
    tile_size: tile_sizes[rng.below(tile_sizes.size)],
    origin: (rng.below(2001) - 1000, rng.below(2001) - 1000),
    floor: if layout is :open { random_floor(edit rng) } else { partitioned_floor(edit rng) },
    grid: 1 + rng.below(3),
  }

  list_corners(edit world, edit rng)
  counts = [0, 0, 0, 1, 1, 1, 2, 3]
  for _ in 0..counts[rng.below(counts.size)] { add_door(edit world, layout, edit rng) }
  for _ in 0..counts[rng.below(counts.size)] { add_window(edit world, layout, edit rng) }
  for _ in 0..counts[rng.below(counts.size)] {
    radiator = random_radiator(world, 2, edit rng)
    if is_across_door(world, radiator) or sticks_out(world, radiator) { continue }
    world.radiators.push(radiator)
  }

  for _ in 0..=rng.below(5) { add_thing(edit world, edit rng) }
  if has_route { add_route(edit world, layout, edit rng) }
  if has_beside { world.things = things_with_hosts(edit rng) }

  world
}

// Every set gets the route, so the room needs a door.
fn add_route(edit world: World, layout: Layout, edit rng: Rng) {
  if world.doors.is_empty() { add_door(edit world, layout, edit rng) }
  clear_doorways(edit world)
  world.route = [1, 1, 2, 2, 2, 3][rng.below(6)]
}

// ---- The floor ----

// A rectangle with up to three bites out of it, which may make an L, a U, a T or a Z.
fn random_floor(edit rng: Rng) -> Set<Tile> {
  width = 4 + rng.below(max_tiles - 3)
  depth = 4 + rng.below(max_tiles - 4)
  var floor = Set.of(tiles_in(0, 0, width, depth))
  for _ in 0..rng.below(4) {
    bite = tiles_in(rng.below(width), rng.below(depth), 1 + rng.below(3), 1 + rng.below(3))
    rest = floor.difference(Set.of(bite))
    if trace_edge(rest) is not none { floor = rest }
  }

  floor
}

// A rectangle with up to three partitions, each a tile thick, that stand out from its walls.
fn partitioned_floor(edit rng: Rng) -> Set<Tile> {
  (width, depth) = (max_tiles - rng.below(3), max_tiles - rng.below(3))
  var floor = Set.of(tiles_in(0, 0, width, depth))
  for _ in 0..=rng.below(3) {
    gap = (1 + rng.below(5)) * (2 * rng.below(2) - 1)
    partition = if rng.below(2) == 0 {
      tiles_in(1 + rng.below(width - 2), gap, 1, depth)
    } else {
      tiles_in(gap, 1 + rng.below(depth - 2), width, 1)
    }

    rest = floor.difference(Set.of(partition))
    if trace_edge(rest) is not none { floor = rest }
  }

  floor
}

// The list starts anywhere, goes either way, and has some corners along straight walls.
fn list_corners(edit world: World, edit rng: Rng) {
  edge = trace_edge(world.floor) else panic("the floor has one edge")
  start = rng.below(edge.size)
  for i in start..start + edge.size {
    if turns_at(edge, i % edge.size) or rng.below(8) == 0 {
      world.corners.push(edge[i % edge.size])
    }
  }

  if rng.below(2) == 0 { world.corners.reverse() }
}

// ---- Doors, windows and radiators ----

fn is_along_wall(world: World, site: Site) -> Bool {
  Axes { first, across, forward } = site.axes
  every u in 0..site.width { world.is_by_wall(step(first, across, u), opposite(forward)) }
}

fn pick_site(world: World, max_width: Int, edit rng: Rng) -> Site {
  loop {
    width = 1 + rng.below(max_width)
    on_walls = world.every_axes().filter(axes => is_along_wall(world, Site { axes, width }))
    if rng.choice(on_walls) is some(axes) { return Site { axes, width } }
  }
}

// Picks a site for a door or a window. A partition has to have one straight face behind it.
fn pick_opening(world: World, max_width: Int, edit rng: Rng) -> Site {
  loop {
    site = pick_site(world, max_width, edit rng)
    if not is_in_partition(world, site) or other_face(world, site) is not none { return site }
  }
}

fn add_door(edit world: World, layout: Layout, edit rng: Rng) {
  site = pick_opening(world, layout.max_door, edit rng)
  opens = [Opening.inward, :inward, :outward, :sliding][rng.below(4)]
  door = Door { site, opens }
  world.doors.push(door)
  if from_other_face(world, door) is some(other) { world.doors.push(other) }
}

fn add_window(edit world: World, layout: Layout, edit rng: Rng) {
  site = pick_opening(world, layout.max_window, edit rng)
  world.windows.push(random_window(site, layout, edit rng))
  if other_face(world, site) is some(other) {
    either_way = if rng.below(2) == 0 { other } else { other.reversed() }
    world.windows.push(random_window(either_way, layout, edit rng))
  }
}

fn random_window(site: Site, layout: Layout, edit rng: Rng) -> Window {
  Window { site, sill: 899 + rng.below(3), clearance: 1 + rng.below(layout.max_clearance) }
}

// Lists a door or a window on any wall, and again on some wall behind that, if there is one. The
// second listing may differ from the right one in any way.
pub fn add_careless_listings(edit world: World, layout: Layout, edit rng: Rng) {
  first = pick_site(world, 3, edit rng)
  slips = [0, 0, 0, 0, 0, 0, 1, -1]
  shifted = first.axes.shifted(slips[rng.below(slips.size)])
  width = max(first.width + slips[rng.below(slips.size)], 1)
  behind = List
    .filled_by(max_tiles, thickness => Site { axes: shifted.through(thickness), width })
    .filter(other => is_along_wall(world, other))
  var sites: List<Site> = [first]
  if rng.choice(behind) is some(other) {
    sites.push(if rng.below(3) == 0 { other.reversed() } else { other })
  }

  var is_door = rng.below(3) > 0
  for site in sites {
    if is_door {
      world.doors.push(Door { site, opens: Opening.all[rng.below(3)] })
    } else {
      world.windows.push(random_window(site, layout, edit rng))
    }

    if rng.below(8) == 0 { is_door = not is_door }
  }

  clear_doorways(edit world)
}

// It's on a wall, but may be one that can't exist.
pub fn random_radiator(world: World, max_side: Int, edit rng: Rng) -> Radiator {
  Radiator { site: pick_site(world, max_side, edit rng), depth: 1 + rng.below(max_side) }
}

fn clear_doorways(edit world: World) {
  world.radiators = world.radiators.filter(radiator => not is_across_door(world, radiator))
}

// ---- Things ----

// Some things repeat an earlier one, either exactly or with one difference.
fn add_thing(edit world: World, edit rng: Rng) {
  depth = 1 + rng.below(3)
  fresh = Thing {
    width: 1 + rng.below(3),
    depth,
    height: 900 + rng.below(2),
    front: rng.below(3),
    sides: (rng.below(3), rng.below(2)),
    setback: rng.below(depth),
    sideways: rng.below(3) == 0,
  }

  if world.things.is_empty() or rng.below(3) > 0 { return world.things.push(fresh) }
  earlier = world.things[rng.below(world.things.size)]
  world.things.push(match rng.below(8) {
    0 => Thing { ..earlier, width: fresh.width }
    1 => Thing { ..earlier, height: fresh.height }
    2 => Thing { ..earlier, sides: fresh.sides }
    3 => Thing { ..earlier, sideways: not earlier.sideways }
    else => earlier
  })
}

// One or two hosts, each with one or two small things to stand beside it.
fn things_with_hosts(edit rng: Rng) -> List<Thing> {
  var things = List<Thing>()
  for _ in 0..=rng.below(2) {
    host = things.size
    small = small_thing(edit rng)
    things.push(Thing { ..small, depth: 2, setback: 1, sides: (rng.below(3), rng.below(2)) })
    for _ in 0..=rng.below(2) { things.push(Thing { ..small_thing(edit rng), host }) }
  }

  things
}

fn small_thing(edit rng: Rng) -> Thing {
  Thing {
    width: 1 + rng.below(4) / 3,
    depth: 1 + rng.below(4) / 3,
    height: 900 + rng.below(2),
    front: rng.below(2),
    sides: (rng.below(4) / 3, rng.below(8) / 7),
    setback: 0,
    sideways: rng.below(4) == 0,
  }
}
