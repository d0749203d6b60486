// The positions along the walls where an item could stand, if it had the room to itself.
import ./arrangement { suits_room }
import ./budget { Budget }
import ./furniture { Footprint, Item }
import ./geometry { Direction, Frame, Length, Rect }
import ./outline { Wall }
import ./proofs/shapes { Shape, shape_for, shape_of }
import ./room { Room }
import ./rules { begins, is_on_grid, is_on_grid_of, may_stand, offset }

// A row of positions one grid step apart, numbered from 0. `first` and `footprint` are position
// 0's.
pub data Track {
  first: Frame,
  footprint: Footprint,
  direction: Direction,
  grid: Length,
  count: Int,
}

pub fn Track.frame_at(self, position: Int) -> Frame { @first.moved(@direction, position * @grid) }

pub spec fn Track.shape_at(self, position: Int) -> Shape {
  shape_of(@footprint).moved(@direction, position * @grid)
}

pub fn Track.footprint_at(self, position: Int) -> Footprint {
  claim shape_of(result) == @shape_at(position)

  @footprint.moved(@direction, position * @grid)
}

// The positions `from..to`, which may reach past the ends of the track.
pub data Stretch { from: Int, to: Int }

// Where on this track the item would clash with another, in order of where each stretch begins.
pub fn Track.clashes_with(self, other: Footprint) -> List<Stretch> {
  claim every stretch in result {
    stretch.from < stretch.to and every position in stretch.from..stretch.to {
      @shape_at(position).clashes_with(shape_of(other))
    }
  }

  var stretches = List<Stretch>()
  for obstacle in [other.body, other.spaces[0], other.spaces[1], other.spaces[2]] {
    if @overlaps(@footprint.body, obstacle) is some(stretch) { stretches.push(stretch) }
  }

  for space in @footprint.spaces {
    if @overlaps(space, other.body) is some(stretch) { stretches.push(stretch) }
  }

  stretches.sort_by(stretch => stretch.from)
  stretches
}

// Where one part of the item's footprint would overlap an obstacle, as it slides along.
fn Track.overlaps(self, part: Rect, obstacle: Rect) -> Stretch? {
  claim every position: Int {
    (result is some(stretch) and stretch.from <= position < stretch.to)
      == overlaps_after_sliding(part, @direction, position * @grid, obstacle)
  }

  is_in_line = if @direction.is_horizontal() {
    max(part.bottom, obstacle.bottom) < min(part.top, obstacle.top)
  } else {
    max(part.left, obstacle.left) < min(part.right, obstacle.right)
  }

  if not is_in_line or part.is_empty() or obstacle.is_empty() { return none }

  // How far it slides before it touches the obstacle, and before it has passed it.
  (touches, passes) = match @direction {
    :up => (obstacle.bottom - part.top, obstacle.top - part.bottom)
    :right => (obstacle.left - part.right, obstacle.right - part.left)
    :down => (part.bottom - obstacle.top, part.top - obstacle.bottom)
    :left => (part.left - obstacle.right, part.right - obstacle.left)
  }

  from = touches.floor_div(@grid) + 1
  to = passes.ceil_div(@grid)
  if from < to { Stretch { from, to } } else { none }
}

spec fn overlaps_after_sliding(
  part: Rect,
  direction: Direction,
  distance: Int,
  obstacle: Rect,
) -> Bool {
  dx = direction.dx * distance
  dy = direction.dy * distance
  max(part.left + dx, obstacle.left) < min(part.right + dx, obstacle.right)
    and max(part.bottom + dy, obstacle.bottom) < min(part.top + dy, obstacle.top)
}

// Takes the steps that `find` needs, which compares each position with every wall and fixture.
pub fn pay_to_find(room: Room, item: Item, grid: Length, edit budget: Budget) {
  cost = room.outline.walls.size + room.doors.size + room.windows.size + room.radiators.size
  for whole in rows_in(room, item, grid) { budget.spend(cost * whole.count) }
}

pub fn find(room: Room, item: Item, grid: Length) -> List<Track> {
  claim every track in result { shape_of(track.footprint) == shape_for(item, track.first) }
  claim every frame: Frame {
    if is_on_grid(room, item, frame, grid)
        and may_stand(room, item, frame)
        and not is_repeat(item, frame) {
      any track in result { track.passes(frame) }
    }
  }

  rows_in(room, item, grid).flat_map(whole => whole.usable_parts(room, item))
}

// Every position on the grid, whether or not the item could stand there.
fn rows_in(room: Room, item: Item, grid: Length) -> List<Track> {
  claim every frame: Frame {
    if is_on_grid(room, item, frame, grid) and not is_repeat(item, frame) {
      any track in result { track.passes(frame) }
    }
  }

  room.outline.walls.flat_map(wall => along_wall(wall, item, grid))
}

// An item whose sides are alike isn't tried mirrored.
pub spec fn is_repeat(item: Item, frame: Frame) -> Bool {
  frame.is_mirrored and item.space.one_side == item.space.other_side
}

pub spec fn Track.passes(self, frame: Frame) -> Bool {
  opaque
  any position in 0..@count { @is_at(position, frame) }
}

pub spec fn Track.is_at(self, position: Int, frame: Frame) -> Bool {
  frame.facing == @first.facing
    and frame.is_mirrored == @first.is_mirrored
    and offset(@first.origin, frame.origin, @direction) == position * @grid
    and offset(@first.origin, frame.origin, @direction.clockwise()) == 0
}

fn Track.usable_parts(self, room: Room, item: Item) -> List<Track> {
  claim every part in result { shape_of(part.footprint) == shape_for(item, part.first) }
  claim every frame: Frame {
    if @passes(frame) and may_stand(room, item, frame) {
      any part in result { part.passes(frame) }
    }
  }

  var parts = List<Track>(), is_unbroken = false
  for position in 0..@count {
    invariant every part in parts { shape_of(part.footprint) == shape_for(item, part.first) }
    invariant if is_unbroken {
      parts.last() is some(last)
        and last.count >= 1
        and last.direction == @direction
        and last.grid == @grid
        and @is_at(position - last.count, last.first)
    }

    invariant every frame: Frame {
      every earlier in 0..position {
        if @is_at(earlier, frame) and may_stand(room, item, frame) {
          any part in parts { part.passes(frame) }
        }
      }
    }

    first = @frame_at(position)
    suits = suits_room(room, item, first)
    if suits and is_unbroken {
      parts[parts.size - 1].count += 1
    } else if suits {
      parts.push(Track { ..self, first, footprint: item.footprint(first), count: 1 })
    }

    is_unbroken = suits
  }

  parts
}

// The grid is measured from both ends of the wall. So both corners are always tried, and the answer
// doesn't depend on which way round the room was listed.
fn along_wall(wall: Wall, item: Item, grid: Length) -> List<Track> {
  claim every frame: Frame {
    if is_on_grid_of(wall, item, frame, grid) and not is_repeat(item, frame) {
      any track in result { track.passes(frame) }
    }
  }

  facings(wall, item).flat_map(facing => {
    plain = rows_from_both_ends(wall, item, facing, false, grid)
    if item.space.one_side == item.space.other_side { return plain }
    plain + rows_from_both_ends(wall, item, facing, true, grid)
  })
}

fn rows_from_both_ends(
  wall: Wall,
  item: Item,
  facing: Direction,
  is_mirrored: Bool,
  grid: Length,
) -> List<Track> {
  proved require facing == wall.frame().facing
    or (item.sideways and facing != wall.frame().facing.opposite())
  claim every frame: Frame {
    if is_on_grid_of(wall, item, frame, grid)
        and frame.facing == facing
        and frame.is_mirrored == is_mirrored {
      any track in result { track.passes(frame) }
    }
  }

  // So `is_on_grid` leaves out nothing that's tried.
  claim every track in result {
    every frame: Frame {
      if track.passes(frame) { is_on_grid_of(wall, item, frame, grid) }
    }
  }

  slack = wall.length() - if facing == wall.frame().facing { item.width } else { item.depth }
  if slack < 0 { return [] }
  in_corner = at_start_of(wall, item, facing, is_mirrored)
  gaps: List<Int> = if slack % grid == 0 { [0] } else { [0, slack % grid] }
  rows = gaps.map(gap => {
    first = in_corner.moved(wall.direction(), gap)
    Track {
      first,
      footprint: item.footprint(first),
      direction: wall.direction(),
      grid,
      count: slack / grid + 1,
    }
  })

  prove every frame: Frame {
    if is_on_grid_of(wall, item, frame, grid)
        and frame.facing == facing
        and frame.is_mirrored == is_mirrored {
      any track in rows { track.passes(frame) }
    }
  } by {
    spec before = begins(item, frame, wall.start, wall.direction())
    prove before + begins(item, frame, wall.end, wall.direction().opposite()) == slack
    prove before % grid == 0 or before % grid == slack % grid
    spec row = rows[if before % grid == 0 { 0 } else { 1 }]
    prove row.is_at(before / grid, frame)
  }

  prove every i, row in rows {
    every frame: Frame {
      every position in 0..row.count {
        if row.is_at(position, frame) { is_on_grid_of(wall, item, frame, grid) }
      }
    }
  } by {
    spec before = begins(item, frame, wall.start, wall.direction())
    spec after = begins(item, frame, wall.end, wall.direction().opposite())
    prove before == gaps[i] + position * grid and before + after == slack
    prove i == 0 or after == (slack / grid - position) * grid
    prove before % grid == 0 or after % grid == 0
  }

  rows
}

fn facings(wall: Wall, item: Item) -> List<Direction> {
  inward = wall.frame().facing
  if item.sideways { [inward, inward.clockwise(), inward.anticlockwise()] } else { [inward] }
}

// Slides the item until it's against the wall, with one edge level with the wall's start.
fn at_start_of(wall: Wall, item: Item, facing: Direction, is_mirrored: Bool) -> Frame {
  claim result.facing == facing and result.is_mirrored == is_mirrored
  claim begins(item, result, wall.start, wall.direction()) == 0
  claim begins(item, result, wall.start, wall.frame().facing) == 0

  var frame = Frame { origin: wall.start, facing, is_mirrored }
  far_corner = frame.point(item.width, item.depth)
  for direction in [wall.direction(), wall.frame().facing] {
    frame = frame.moved(direction, max(far_corner.distance_to(wall.start, direction), 0))
  }

  frame
}
