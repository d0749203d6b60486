// The square tiles that the model's rooms are laid with.

// A column and a row. A heading is the step from one tile to the next.
pub type Tile = (Int, Int)
pub const headings: List<Tile> = [(0, 1), (1, 0), (0, -1), (-1, 0)]

pub fn step(tile: Tile, heading: Tile, count: Int = 1) -> Tile {
  (tile.0 + heading.0 * count, tile.1 + heading.1 * count)
}

pub fn opposite(heading: Tile) -> Tile { (-heading.0, -heading.1) }

pub fn at_right_angles(heading: Tile) -> [Tile; 2] {
  [(heading.1, heading.0), (-heading.1, -heading.0)]
}

// Tiles counted across and forward from a first tile.
pub data Axes { first: Tile, across: Tile, forward: Tile }

pub fn Axes.block(self, across: Int, forward: Int, width: Int, depth: Int) -> List<Tile> {
  var tiles = List<Tile>()
  for u in across..across + width {
    for v in forward..forward + depth { tiles.push(step(step(@first, @across, u), @forward, v)) }
  }

  tiles
}

pub fn Axes.shifted(self, across: Int) -> Axes {
  Axes { ..self, first: step(@first, @across, across) }
}

// These face the other way, from the far side of a wall that's this many tiles thick.
pub fn Axes.through(self, thickness: Int) -> Axes {
  Axes { ..self, first: step(@first, @forward, -thickness - 1), forward: opposite(@forward) }
}

// The corner of the first tile that the axes start from. A corner is named after the tile that's
// above it and to its right.
pub fn Axes.corner(self) -> Tile {
  (@first.0 + (1 - @across.0 - @forward.0) / 2, @first.1 + (1 - @across.1 - @forward.1) / 2)
}

pub fn tiles_in(left: Int, bottom: Int, width: Int, depth: Int) -> List<Tile> {
  Axes { first: (0, 0), across: (1, 0), forward: (0, 1) }.block(left, bottom, width, depth)
}

pub fn overlap(tiles: [Tile], others: [Tile]) -> Bool { tiles.any(tile => others.has(tile)) }

// A rectangle of tiles, from its lower left one to its upper right.
pub data Block { first: Tile, last: Tile }

pub fn Block.of(tiles: [Tile]) -> Block? { Block { first: try tiles.min(), last: try tiles.max() } }

pub fn Block.tiles(self) -> List<Tile> {
  tiles_in(@first.0, @first.1, @last.0 + 1 - @first.0, @last.1 + 1 - @first.1)
}

pub fn Block.has(self, tile: Tile) -> Bool {
  @first.0 <= tile.0 <= @last.0 and @first.1 <= tile.1 <= @last.1
}

// Every tile corner round the edge of the floor, anticlockwise. It's none unless that's one loop
// that never touches itself.
pub fn trace_edge(floor: Set<Tile>) -> List<Tile>? {
  var next = Map<Tile, Tile>()
  for first in floor {
    for forward in headings {
      if floor.has(step(first, forward, -1)) { continue }
      axes = Axes { first, across: (forward.1, -forward.0), forward }
      if next.put(axes.corner(), step(axes.corner(), axes.across)) is not none { return none }
    }
  }

  var corners: List<Tile> = [try next.keys().first()]
  while next[corners[corners.size - 1]] != corners[0] {
    corners.push(next[corners[corners.size - 1]])
  }

  if corners.size == next.size { corners } else { none }
}

pub fn turns_at(edge: [Tile], index: Size) -> Bool {
  (before, after) = (edge[(index + edge.size - 1) % edge.size], edge[(index + 1) % edge.size])
  before.0 != after.0 and before.1 != after.1
}
