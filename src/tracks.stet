// The positions along the walls where an item could stand, if it had the room to itself.
import ./arrangement { suits_room }
import ./budget { Budget }
import ./furniture { Footprint, Item }
import ./geometry { Direction, Frame, Length, Rect }
import ./outline { Wall }
import ./room { Room }
import ./shapes { Shape, shape_of }

// A row of positions one grid step apart, numbered from 0. `first` and `footprint` are position
// 0's.
pub data Track {
  first: Frame,
  footprint: Footprint,
  direction: Direction,
  grid: Length,
  count: Int,
}

pub fn Track.frame_at(self, position: Int) -> Frame { @first.moved(@direction, position * @grid) }

pub spec fn Track.shape_at(self, position: Int) -> Shape {
  shape_of(@footprint).moved(@direction, position * @grid)
}

pub fn Track.footprint_at(self, position: Int) -> Footprint {
  claim shape_of(result) == @shape_at(position)

  @footprint.moved(@direction, position * @grid)
}

// The positions `from..to`, which may reach past the ends of the track.
pub data Stretch { from: Int, to: Int }

// Where on this track the item would clash with another, in order of where each stretch begins.
pub fn Track.clashes_with(self, other: Footprint) -> List<Stretch> {
  claim every stretch in result {
    stretch.from < stretch.to and every position in stretch.from..stretch.to {
      @shape_at(position).clashes_with(shape_of(other))
    }
  }

  var stretches = List<Stretch>()
  for obstacle in [other.body, other.spaces[0], other.spaces[1], other.spaces[2]] {
    if @overlaps(@footprint.body, obstacle) is some(stretch) { stretches.push(stretch) }
  }

  for space in @footprint.spaces {
    if @overlaps(space, other.body) is some(stretch) { stretches.push(stretch) }
  }

  stretches.sort_by(stretch => stretch.from)
  stretches
}

// Where one part of the item's footprint would overlap an obstacle, as it slides along.
fn Track.overlaps(self, part: Rect, obstacle: Rect) -> Stretch? {
  claim every position: Int {
    (result is some(stretch) and stretch.from <= position < stretch.to)
      == overlaps_after_sliding(part, @direction, position * @grid, obstacle)
  }

  is_in_line = if @direction.is_horizontal() {
    max(part.bottom, obstacle.bottom) < min(part.top, obstacle.top)
  } else {
    max(part.left, obstacle.left) < min(part.right, obstacle.right)
  }

  if not is_in_line or part.is_empty() or obstacle.is_empty() { return none }

  // How far it slides before it touches the obstacle, and before it has passed it.
  (touches, passes) = match @direction {
    :up => (obstacle.bottom - part.top, obstacle.top - part.bottom)
    :right => (obstacle.left - part.right, obstacle.right - part.left)
    :down => (part.bottom - obstacle.top, part.top - obstacle.bottom)
    :left => (part.left - obstacle.right, part.right - obstacle.left)
  }

  from = touches.floor_div(@grid) + 1
  to = passes.ceil_div(@grid)
  if from < to { Stretch { from, to } } else { none }
}

spec fn overlaps_after_sliding(
  part: Rect,
  direction: Direction,
  distance: Int,
  obstacle: Rect,
) -> Bool {
  dx = direction.dx * distance
  dy = direction.dy * distance
  max(part.left + dx, obstacle.left) < min(part.right + dx, obstacle.right)
    and max(part.bottom + dy, obstacle.bottom) < min(part.top + dy, obstacle.top)
}

pub fn find(room: Room, item: Item, grid: Length, edit budget: Budget) -> List<Track> {
  cost = room.outline.walls.size + room.doors.size + room.windows.size + room.radiators.size
  var tracks = List<Track>()
  for wall in room.outline.walls {
    for whole in along_wall(wall, item, grid) {
      var is_unbroken = false
      for position in 0..whole.count {
        budget.spend(cost)
        first = whole.frame_at(position)
        suits = suits_room(room, item, first)
        if suits and is_unbroken {
          tracks[tracks.size - 1].count += 1
        } else if suits {
          tracks.push(Track { ..whole, first, footprint: item.footprint(first), count: 1 })
        }

        is_unbroken = suits
      }
    }
  }

  tracks
}

// The grid is measured from both ends of the wall. So both corners are always tried, and the answer
// doesn't depend on which way round the room was listed.
fn along_wall(wall: Wall, item: Item, grid: Length) -> List<Track> {
  var tracks = List<Track>()
  for facing in facings(wall, item) {
    slack = wall.length() - if facing == wall.frame().facing { item.width } else { item.depth }
    if slack < 0 { continue }
    for is_mirrored in [false, true] {
      if is_mirrored and item.space.one_side == item.space.other_side { continue }
      in_corner = at_start_of(wall, item, facing, is_mirrored)
      for offset in Set.of([0, slack % grid]) {
        first = in_corner.moved(wall.direction(), offset)
        tracks.push(Track {
          first,
          footprint: item.footprint(first),
          direction: wall.direction(),
          grid,
          count: slack / grid + 1,
        })
      }
    }
  }

  tracks
}

fn facings(wall: Wall, item: Item) -> List<Direction> {
  inward = wall.frame().facing
  if item.sideways { [inward, inward.clockwise(), inward.anticlockwise()] } else { [inward] }
}

// Slides the item until it's against the wall, with one edge level with the wall's start.
fn at_start_of(wall: Wall, item: Item, facing: Direction, is_mirrored: Bool) -> Frame {
  var frame = Frame { origin: wall.start, facing, is_mirrored }
  far_corner = frame.point(item.width, item.depth)
  for direction in [wall.direction(), wall.frame().facing] {
    frame = frame.moved(direction, max(far_corner.distance_to(wall.start, direction), 0))
  }

  frame
}
