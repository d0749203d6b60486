// Once a set has been placed, moves each item that has a `beside` next to its host. That's only a
// preference, so an item stays where it is if the move would break a rule.
import ./arrangement { Arrangement, are_apart, has_wall, suits_room }
import ./budget { Budget, OutOfSteps }
import ./floor { Floor }
import ./furniture { Item }
import ./geometry { Frame, Point }
import ./proofs/shapes { shape_for, shape_is_served, shape_of }
import ./rules { is_sound, keeps_route, serves, stands_beside_host }
import ./walker { Walker }

pub fn tidy(found: Arrangement) -> Arrangement {
  claim result.room == found.room and result.set == found.set
  claim every i, item in found.set.items {
    result.frames[i] == found.frames[i]
      or (item.beside is not none and stands_beside_host(found.set.items, result.frames, i))
  }

  // If they can all move, they all do.
  claim every walk: List<Point> {
    if is_sound(found.room, found.set.items, wanted_frames(found))
        and keeps_route(found.room, found.set, wanted_frames(found), walk) {
      result.frames == wanted_frames(found)
    }
  }

  wanted = wanted_frames(found)

  // The route is slow to find and seldom lost, so at first it's left until all the moves are made.
  var frames = make_moves(found, wanted, _ => true), walk = List<Point>()
  if frames == found.frames { return found }
  if found.set.route is some(width) {
    bare = without_limit(budget => Floor(found.room, Walker { width }, edit budget))
    walk = walk_round(found.set.items, frames, bare) else {
      frames =
        make_moves(found, wanted, tried => walk_round(found.set.items, tried, bare) is not none)
      walk_round(found.set.items, frames, bare) else panic("every move left a route")
    }
  }

  Arrangement.of(found.room, found.set, frames, walk) else panic("a move broke a rule")
}

// Earlier items go first. One move may open the route for another, so this goes round again until
// nothing moves.
fn make_moves(
  found: Arrangement,
  wanted: [Frame],
  leaves_route: fn([Frame]) -> Bool,
) -> List<Frame> {
  claim result.size == found.frames.size
    and every i, frame in result { frame == found.frames[i] or wanted.get(i) == frame }

  spec can_all_move = is_sound(found.room, found.set.items, wanted)
    and every tried: List<Frame> { leaves_route(tried) }
  claim if can_all_move { result == wanted }

  var frames = copy found.frames
  loop {
    var has_moved = false
    for i in 0..wanted.size {
      invariant if can_all_move {
        every j in 0..i { frames[j] == wanted[j] }
      }

      if frames[i] == wanted[i] { continue }
      tried = after_moving(i, found, frames, wanted) else continue
      if leaves_route(tried) {
        frames = tried
        has_moved = true
      }
    }

    if not has_moved { return frames }
  }
}

// Moves one item, then any that are in its way, and so on. So two items can swap places. Returns
// none if one of them can't stand where it's wanted, or is in the way and has nowhere to go.
fn after_moving(first: Size, found: Arrangement, frames: [Frame], wanted: [Frame]) -> List<Frame>? {
  claim if result is some(after) {
    after.size == frames.size
      and every i, frame in after { frame == frames[i] or wanted.get(i) == frame }
  }

  claim if is_sound(found.room, found.set.items, wanted) {
    result is some(after) and after.get(first) == wanted.get(first)
  }

  room = found.room
  items = found.set.items
  var moved = copy frames, pending: List<Size> = [first]
  while pending.pop() is some(i) {
    invariant pending == [first] or moved.get(first) == wanted.get(first)

    moved[i] = wanted[i]
    if not (suits_room(room, items[i], moved[i]) and has_wall(room, items[i], moved[i])) {
      return none
    }

    for j, other in items {
      if j == i or are_apart(items[i], moved[i], other, moved[j]) { continue }
      if moved[j] == wanted[j] { return none }
      pending.push_unique(j)
    }
  }

  moved
}

fn wanted_frames(found: Arrangement) -> List<Frame> {
  claim result.size == found.frames.size and every i, item in found.set.items {
    if item.beside is none {
      result[i] == found.frames[i]
    } else {
      stands_beside_host(found.set.items, result, i)
    }
  }

  List.filled_by(found.frames.size, i => wanted_frame(found.set.items, found.frames, i))
}

// A frame's origin is on its item's `one_side`, so it's the back corner further from the host.
fn wanted_frame(items: [Item], frames: [Frame], index: Size) -> Frame {
  item = items[index]
  number = item.beside else return frames[index]
  host = items[number - 1]
  frame = frames[number - 1]
  is_first = items[..index].all(other => other.beside != number)
  if is_first == favours_one_side(host, frame) {
    Frame { ..frame, origin: frame.point(-item.width, 0) }
  } else {
    origin = frame.point(host.width + item.width, 0)
    Frame { ..frame, origin, is_mirrored: not frame.is_mirrored }
  }
}

// Whether the first item to stand beside this host goes on its `one_side`.
fn favours_one_side(host: Item, frame: Frame) -> Bool {
  if host.space.one_side == host.space.other_side { return frame.across() is :right | :up }
  host.space.one_side > host.space.other_side
}

fn walk_round(items: [Item], frames: [Frame], bare: Floor) -> List<Point>? {
  require frames.size == items.size
  claim every walk: List<Point> {
    if bare.allows(walk)
        and (every i, item in items { serves(item, frames[i], bare.walker.width, walk) }) {
      result is not none
    }
  }

  footprints = List.filled_by(items.size, i => items[i].footprint(frames[i]))
  prove every i, item in items { shape_of(footprints[i]) == shape_for(item, frames[i]) }
  prove every walk: List<Point> {
    every i, item in items {
      if serves(item, frames[i], bare.walker.width, walk) {
        shape_of(footprints[i]).is_served(bare.walker.width, walk)
      }
    }
  } by {
    shape_is_served(item, frames[i], bare.walker.width, walk)
  }

  without_limit(budget => bare.find_walk_round(footprints, edit budget))
}

// The set has already been decided, so nothing here counts against its steps.
fn without_limit<T: Owned>(work: fn(edit Budget) -> T fails OutOfSteps) -> T {
  var budget = Budget(1 << 56)
  work(edit budget) catch OutOfSteps {} { panic("that many steps would take years") }
}
