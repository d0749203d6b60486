// A slow, plain model of the spec, for small rooms laid with 300 mm tiles. It tries every way to
// place every item, and calls none of the program's code.
import random { Rng }

pub const tile_size = 300
const landing_tiles = 2

pub type Tile = (Int, Int)
const headings: List<Tile> = [(0, 1), (1, 0), (0, -1), (-1, 0)]

fn step(tile: Tile, heading: Tile, count: Int = 1) -> Tile {
  (tile.0 + heading.0 * count, tile.1 + heading.1 * count)
}

fn beside(heading: Tile) -> [Tile; 2] { [(heading.1, heading.0), (-heading.1, -heading.0)] }

// Tiles counted across and forward from a first tile.
data Axes { first: Tile, across: Tile, forward: Tile }

fn Axes.block(self, across: Int, forward: Int, width: Int, depth: Int) -> List<Tile> {
  var tiles = List<Tile>()
  for u in across..across + width {
    for v in forward..forward + depth { tiles.push(step(step(@first, @across, u), @forward, v)) }
  }

  tiles
}

// The two ends of a fixture on the wall behind the first tile, as the room's file gives them.
fn Axes.ends(self, width: Int) -> (Text, Text) {
  doubled_centre = (2 * @first.0 + 1, 2 * @first.1 + 1)
  start = step(step(doubled_centre, @across, -1), @forward, -1)
  end = step(start, @across, 2 * width)
  half = tile_size / 2
  ("[{start.0 * half}, {start.1 * half}]", "[{end.0 * half}, {end.1 * half}]")
}

data Thing {
  width: Int,
  depth: Int,
  height: Int,
  front: Int,
  sides: (Int, Int),
  setback: Int,
  sideways: Bool,
}

pub type World {
  floor: Set<Tile>,
  doorway: Set<Tile> = Set(),
  radiator: Set<Tile> = Set(),
  under_window: Set<Tile> = Set(),
  things: List<Thing> = [],
  pub readonly grid: Int,
  pub readonly room_json: Text = "",
}

// A rectangle, an L or a U, with one door, one window and one radiator.
pub fn World.random(edit rng: Rng) -> World {
  width = 4 + rng.below(5)
  depth = 4 + rng.below(4)
  left = 1 + rng.below(width - 1)
  right = left + 1 + rng.below(width - left)
  cut = depth - rng.below(3)
  var corners: List<Tile> = [(0, 0), (width, 0)]
  if right < width { corners.extend([(width, depth), (right, depth)]) }
  corners.extend([(right, cut), (left, cut), (left, depth), (0, depth)])
  if rng.below(2) == 0 { corners.reverse() }

  whole = Axes { first: (0, 0), across: (1, 0), forward: (0, 1) }.block(0, 0, width, depth)
  floor = Set.of(whole.filter(((x, y)) => not (left <= x < right and y >= cut)))
  var world = World { floor, grid: 1 + rng.below(3) }
  outline = corners.map(((x, y)) => "[{x * tile_size}, {y * tile_size}]").join(", ")
  fixtures = [world.add_door(edit rng), world.add_window(edit rng), world.add_radiator(edit rng)]
  world.room_json = "\{\"name\": \"Model\", \"outline\": [{outline}], {fixtures.join(", ")}}"
  for _ in 0..=rng.below(5) { world.add_thing(edit rng) }

  world
}

fn World.is_by_wall(self, tile: Tile, toward: Tile) -> Bool {
  @floor.has(tile) and not @floor.has(step(tile, toward))
}

fn World.every_axes(self) -> List<Axes> {
  var all = List<Axes>()
  for first in @floor {
    for forward in headings {
      for across in beside(forward) { all.push(Axes { first, across, forward }) }
    }
  }

  all
}

fn World.pick_wall(self, width: Int, edit rng: Rng) -> Axes {
  on_walls = @every_axes().filter(
    axes => axes.block(0, 0, width, 1)
      .all(tile => @is_by_wall(tile, step((0, 0), axes.forward, -1)))
  )
  on_walls[rng.below(on_walls.size)]
}

fn World.add_door(edit self, edit rng: Rng) -> Text {
  width = 1 + rng.below(4)
  axes = @pick_wall(width, edit rng)
  opens = ["inward", "inward", "outward", "sliding"][rng.below(4)]
  for u in 0..width {
    for v in 0..4 {
      is_needed = if opens == "inward" { u * u + v * v < width * width } else { v < landing_tiles }
      if is_needed { @doorway.extend(axes.block(u, v, 1, 1)) }
    }
  }

  (hinge, latch) = axes.ends(width)
  "\"doors\": [\{\"hinge\": {hinge}, \"latch\": {latch}, \"opens\": \"{opens}\"}]"
}

fn World.add_window(edit self, edit rng: Rng) -> Text {
  width = 1 + rng.below(3)
  axes = @pick_wall(width, edit rng)
  @under_window.extend(axes.block(0, 0, width, 2))
  (from, to) = axes.ends(width)
  "\"windows\": [\{\"from\": {from}, \"to\": {to}, \"sill\": 900}]"
}

fn World.add_radiator(edit self, edit rng: Rng) -> Text {
  width = 1 + rng.below(2)
  axes = @pick_wall(width, edit rng)
  @radiator.extend(axes.block(0, 0, width, 1))
  (from, to) = axes.ends(width)
  "\"radiators\": [\{\"from\": {from}, \"to\": {to}, \"depth\": {tile_size}}]"
}

// Some things repeat the one before, either exactly or with another height.
fn World.add_thing(edit self, edit rng: Rng) {
  height = 900 + rng.below(2)
  if @things.last() is some(last) and rng.below(3) == 0 {
    return @things.push(Thing { ..last, height })
  }

  depth = 1 + rng.below(3)
  @things.push(Thing {
    width: 1 + rng.below(3),
    depth,
    height,
    front: rng.below(3),
    sides: (rng.below(3), rng.below(2)),
    setback: rng.below(depth),
    sideways: rng.below(3) == 0,
  })
}

pub fn World.sets_json(self) -> Text {
  items = @things.map(thing => """
    \{"name": "Thing", "width": {thing.width * tile_size}, "depth": {thing.depth * tile_size},
     "height": {thing.height}, "sideways": {thing.sideways},
     "space": \{"front": {thing.front * tile_size}, "setback": {thing.setback * tile_size},
       "one_side": {thing.sides.0 * tile_size}, "other_side": {thing.sides.1 * tile_size}}}
    """)
  "\{\"sets\": [\{\"description\": \"room\", \"items\": [{items.join(", ")}]}]}"
}

pub data Place { body: Set<Tile>, space: Set<Tile> }

// Whether this row of tiles is against a wall, a whole number of grid steps from either end of it.
fn World.is_on_grid(self, edge: [Tile], toward: Tile) -> Bool {
  edge.all(tile => @is_by_wall(tile, toward)) and beside(toward).any(along => {
    var tile = edge[0], gap = 0
    while @is_by_wall(tile, toward) {
      if not edge.has(tile) { gap += 1 }
      tile = step(tile, along)
    }

    gap % @grid == 0
  })
}

// For each thing, every place where it could stand alone.
pub fn World.places(self) -> List<List<Place>> {
  @things.map(thing => @every_axes().filter_map(axes => @place(thing, axes)))
}

fn World.place(self, thing: Thing, axes: Axes) -> Place? {
  Thing { width, depth, front, sides, setback, .. } = thing
  has_back_to_wall = @is_on_grid(axes.block(0, 0, width, 1), step((0, 0), axes.forward, -1))
  has_side_to_wall = thing.sideways
    and (@is_on_grid(axes.block(0, 0, 1, depth), step((0, 0), axes.across, -1))
      or @is_on_grid(axes.block(width - 1, 0, 1, depth), axes.across))
  if not (has_back_to_wall or has_side_to_wall) { return none }

  body = axes.block(0, 0, width, depth)
  space = axes.block(0, depth, width, front)
    + axes.block(-sides.0, setback, sides.0, depth - setback)
    + axes.block(width, setback, sides.1, depth - setback)
  if (body + space).any(tile => not @floor.has(tile) or @radiator.has(tile)) { return none }
  if body.any(tile => @doorway.has(tile) or (thing.height > 900 and @under_window.has(tile))) {
    return none
  }

  Place { body: Set.of(body), space: Set.of(space) }
}

pub fn Place.can_share_room_with(self, other: Place) -> Bool {
  not (@body.has_any(other.body) or @body.has_any(other.space) or @space.has_any(other.body))
}

pub fn can_place_all(places: [List<Place>]) -> Bool {
  first = places.first() else return true
  places.all(options => not options.is_empty())
    and first.any(
      chosen => can_place_all(
        places[1..].map(options => options.filter(place => place.can_share_room_with(chosen)))
      )
    )
}
