// The model's worlds: small rooms laid with square tiles, each with some things to place.
// generator.tests makes them, files.tests writes their JSON, and rules.tests says what's allowed.
import ../geometry { Point, Rect }
import ./tiles {
  Axes, Tile, at_right_angles, headings, opposite, step, tiles_in, trace_edge, turns_at,
}

pub const max_tiles = 8  // No room is wider or deeper than this.

// A room, and the things to place in it.
pub data World {
  tile_size: Int,      // In millimetres.
  origin: (Int, Int),  // Where corner (0, 0) is, in millimetres.
  floor: Set<Tile>,
  corners: List<Tile> = [],  // The outline, as it's listed.
  doors: List<Door> = [],
  windows: List<Window> = [],
  radiators: List<Radiator> = [],
  things: List<Thing> = [],
  grid: Int,           // In tiles.
  route: Int? = none,  // The walker's width, in tiles.
}

// Where a door, a window or a radiator is: the first `width` tiles across these axes, which face
// into the room.
pub data Site { axes: Axes, width: Int }

// Its hinge is at the start of its site.
pub data Door { site: Site, opens: Opening }
pub type Opening = inward | outward | sliding

// The sill is in millimetres, and the clearance and the depth are in tiles.
pub data Window { site: Site, sill: Int, clearance: Int }
pub data Radiator { site: Site, depth: Int }

// An item of furniture. Its height is in millimetres, and its other sizes are in tiles.
pub data Thing {
  width: Int,
  depth: Int,
  height: Int,
  front: Int,
  sides: (Int, Int),
  setback: Int,
  sideways: Bool,
  host: Size? = none,  // The index of the thing that it should stand beside.
}

// The same tiles, counted from the other end.
pub fn Site.reversed(self) -> Site {
  Axes { first, across, forward } = @axes
  Site {
    ..self,
    axes: Axes { first: step(first, across, @width - 1), across: opposite(across), forward },
  }
}

pub fn Radiator.tiles(self) -> List<Tile> { @site.axes.block(0, 0, @site.width, @depth) }

// The floor that it and its standing spaces ask for.
pub fn Thing.tile_count(self) -> Int {
  @width * @depth + @width * @front + (@sides.0 + @sides.1) * (@depth - @setback)
}

pub fn World.without_beside(self) -> World {
  World { ..self, things: @things.map(thing => Thing { ..thing, host: none }) }
}

pub fn World.is_by_wall(self, tile: Tile, toward: Tile) -> Bool {
  @floor.has(tile) and not @floor.has(step(tile, toward))
}

pub fn World.every_axes(self) -> List<Axes> {
  var all = List<Axes>()
  for first in @floor {
    for forward in headings {
      for across in at_right_angles(forward) { all.push(Axes { first, across, forward }) }
    }
  }

  all
}

// ---- In millimetres ----

// A wall or a part of one, in millimetres.
pub data Stretch { start: Point, end: Point, inward: Tile }

pub fn Stretch.length(self) -> Int { (@end.x - @start.x).abs() + (@end.y - @start.y).abs() }

// The floor straight in front of it, or behind it if the depth is negative.
pub fn Stretch.strip(self, depth: Int) -> Rect {
  (x, y) = step((@end.x, @end.y), @inward, depth)
  Rect {
    left: min(@start.x, x),
    bottom: min(@start.y, y),
    right: max(@start.x, x),
    top: max(@start.y, y),
  }
}

pub fn World.route_width(self) -> Int? { @route.map(tiles => tiles * @tile_size) }

pub fn World.grid_size(self) -> Int { @grid * @tile_size }

// The tiles of a rectangle that's given in millimetres, whose sides have to run between tiles.
pub fn World.tiles_of(self, rect: Rect) -> List<Tile> {
  Rect { left, bottom, right, top } = rect
  lengths = [left - @origin.0, bottom - @origin.1, right - left, top - bottom]
  if lengths.any(length => length % @tile_size != 0) { panic("a rectangle is off the tiles") }
  counts = lengths.map(length => length / @tile_size)
  tiles_in(counts[0], counts[1], counts[2], counts[3])
}

pub fn World.bounds(self) -> Rect {
  xs = @corners.map(corner => @point(corner).x).sorted()
  ys = @corners.map(corner => @point(corner).y).sorted()
  Rect { left: xs[0], bottom: ys[0], right: xs[xs.size - 1], top: ys[ys.size - 1] }
}

// Whether the square millimetre at x, y is in the room.
pub fn World.has_floor_at(self, x: Int, y: Int) -> Bool {
  @floor.has(((x - @origin.0).floor_div(@tile_size), (y - @origin.1).floor_div(@tile_size)))
}

pub fn World.point(self, corner: Tile) -> Point {
  Point { x: @origin.0 + corner.0 * @tile_size, y: @origin.1 + corner.1 * @tile_size }
}

// The walls, anticlockwise.
pub fn World.walls(self) -> List<Stretch> {
  edge = trace_edge(@floor) else panic("the floor has one edge")
  turns = List.filled_by(edge.size, i => i).filter(i => turns_at(edge, i)).map(i => edge[i])
  List.filled_by(turns.size, i => {
    (start, end) = (turns[i], turns[(i + 1) % turns.size])
    inward = ((start.1 - end.1).sign(), (end.0 - start.0).sign())
    Stretch { start: @point(start), end: @point(end), inward }
  })
}

pub fn World.stretch(self, site: Site) -> Stretch {
  start = site.axes.corner()
  end = step(start, site.axes.across, site.width)
  Stretch { start: @point(start), end: @point(end), inward: site.axes.forward }
}

pub fn World.body_of(self, radiator: Radiator) -> Rect {
  @stretch(radiator.site).strip(radiator.depth * @tile_size)
}
