// Once a set has been placed, moves each item that has a `beside` next to its host. That's only a
// preference, so an item stays where it is if the move would break a rule.
import ./arrangement { Arrangement, are_apart, has_wall, suits_room }
import ./budget { Budget, OutOfSteps }
import ./floor { Floor }
import ./furniture { Item }
import ./geometry { Frame, Point }
import ./walker { Walker }

pub fn tidy(found: Arrangement) -> Arrangement {
  claim result.room == found.room and result.set == found.set

  // The route is slow to find and seldom lost, so at first it's left until all the moves are made.
  var frames = make_moves(found, _ => true), walk = found.walk
  if frames == found.frames { return found }
  if found.set.route is some(width) {
    bare = without_limit(budget => Floor(found.room, Walker { width }, edit budget))
    walk = walk_round(found.set.items, frames, bare) else {
      frames = make_moves(found, tried => walk_round(found.set.items, tried, bare) is not none)
      walk_round(found.set.items, frames, bare) else panic("every move left a route")
    }
  }

  Arrangement.of(found.room, found.set, frames, walk) else panic("a move broke a rule")
}

// Earlier items go first. One move may open the route for another, so this goes round again until
// nothing moves.
fn make_moves(found: Arrangement, leaves_route: fn([Frame]) -> Bool) -> List<Frame> {
  wanted = List.filled_by(found.frames.size, i => wanted_frame(found.set.items, found.frames, i))
  var frames = copy found.frames, has_moved = true
  while has_moved {
    has_moved = false
    for i in 0..wanted.size {
      if frames[i] == wanted[i] { continue }
      tried = after_moving(i, found, frames, wanted) else continue
      if leaves_route(tried) {
        frames = tried
        has_moved = true
      }
    }
  }

  frames
}

// Moves one item, then any that are in its way, and so on. So two items can swap places. Returns
// none if one of them can't stand where it's wanted, or is in the way and has nowhere to go.
fn after_moving(first: Size, found: Arrangement, frames: [Frame], wanted: [Frame]) -> List<Frame>? {
  room = found.room
  items = found.set.items
  var moved = copy frames, pending: List<Size> = [first]
  while pending.pop() is some(i) {
    moved[i] = wanted[i]
    if not (suits_room(room, items[i], moved[i]) and has_wall(room, items[i], moved[i])) {
      return none
    }

    for j, other in items {
      if j == i or are_apart(items[i], moved[i], other, moved[j]) { continue }
      if moved[j] == wanted[j] { return none }
      pending.push_unique(j)
    }
  }

  moved
}

// An item with no `beside` is wanted where it is. A frame's origin is on its item's `one_side`, so
// for any other it's the back corner that's further from the host.
fn wanted_frame(items: [Item], frames: [Frame], index: Size) -> Frame {
  item = items[index]
  number = item.beside else return frames[index]
  host = items[number - 1]
  frame = frames[number - 1]
  is_first = items[..index].all(other => other.beside != number)
  if is_first == favours_one_side(host, frame) {
    Frame { ..frame, origin: frame.point(-item.width, 0) }
  } else {
    origin = frame.point(host.width + item.width, 0)
    Frame { ..frame, origin, is_mirrored: not frame.is_mirrored }
  }
}

// Whether the first item to stand beside this host goes on its `one_side`.
fn favours_one_side(host: Item, frame: Frame) -> Bool {
  if host.space.one_side == host.space.other_side { return frame.across() is :right | :up }
  host.space.one_side > host.space.other_side
}

fn walk_round(items: [Item], frames: [Frame], bare: Floor) -> List<Point>? {
  footprints = List.filled_by(items.size, i => items[i].footprint(frames[i]))
  without_limit(budget => bare.find_walk_round(footprints, edit budget))
}

// The set has already been decided, so nothing here counts against its steps.
fn without_limit<T: Owned>(work: fn(edit Budget) -> T fails OutOfSteps) -> T {
  var budget = Budget(1 << 56)
  work(edit budget) catch OutOfSteps {} { panic("that many steps would take years") }
}
