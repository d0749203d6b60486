// Walks as the search's claims speak of them: by the positions that the walker passes through.
import ../geometry { Length, Point, Rect }
import ../rules { is_walk, sweeps, treads_on }

pub spec fn passes(walk: [Point], x: Int, y: Int) -> Bool { treads_on(1, walk, x, y) }

pub spec fn is_in(patches: [Rect], x: Int, y: Int) -> Bool {
  any patch in patches { patch.covers(x, y) }
}

pub spec fn keeps_to(walk: [Point], patches: [Rect]) -> Bool {
  every x: Int, y: Int {
    if passes(walk, x, y) { is_in(patches, x, y) }
  }
}

pub spec fn stops_in(walk: [Point], goal: Rect) -> Bool {
  any stop in walk { goal.covers(stop.x, stop.y) }
}

pub spec fn stays_off(width: Int, walk: [Point], solid: Rect) -> Bool {
  every x: Int, y: Int { not (solid.covers(x, y) and treads_on(width, walk, x, y)) }
}

// The positions are the same, or a millimetre apart along x or y.
pub spec fn are_close(x: Int, y: Int, other_x: Int, other_y: Int) -> Bool {
  (x - other_x).abs() + (y - other_y).abs() <= 1
}

pub spec fn are_parted(patches: [Rect], others: [Rect]) -> Bool {
  every x: Int, y: Int, other_x: Int, other_y: Int {
    not (is_in(patches, x, y)
      and is_in(others, other_x, other_y)
      and are_close(x, y, other_x, other_y))
  }
}

// A walker that passes through a position covers the whole square that begins there.
pub proof fn covers_square(width: Length, walk: [Point], x: Int, y: Int, on_x: Int, on_y: Int) {
  require passes(walk, x, y) and x <= on_x < x + width and y <= on_y < y + width
  claim treads_on(width, walk, on_x, on_y)
}

// `within` is where the walker can be while it's wholly inside the bounds.
pub proof fn keeps_within(width: Length, walk: [Point], bounds: Rect, within: Rect) {
  require every x: Int, y: Int {
    if treads_on(width, walk, x, y) { bounds.covers(x, y) }
  }

  require within.left == bounds.left and within.right == bounds.right - width + 1
  require within.bottom == bounds.bottom and within.top == bounds.top - width + 1
  claim keeps_to(walk, [within])

  prove every x: Int, y: Int {
    if passes(walk, x, y) { within.covers(x, y) }
  } by {
    covers_square(
      width,
      walk,
      x,
      y,
      min(x + width - 1, bounds.right),
      min(y + width - 1, bounds.top),
    )
  }
}

pub spec fn leads_to(patches: [Rect], goal: Rect) -> Bool {
  any x: Int, y: Int { is_in(patches, x, y) and goal.covers(x, y) }
}

pub proof fn leads_to_goals(walk: [Point], patches: [Rect], goals: [Rect]) {
  require keeps_to(walk, patches) and every goal in goals { stops_in(walk, goal) }
  claim every goal in goals { leads_to(patches, goal) }
}

// A walker can't get from one lot of patches to another that's parted from it.
pub proof fn keeps_to_one(walk: [Point], patches: [Rect], others: [Rect]) {
  require is_walk(walk) and are_parted(patches, others)
  require every x: Int, y: Int {
    if passes(walk, x, y) { is_in(patches, x, y) or is_in(others, x, y) }
  }

  claim keeps_to(walk, patches) or keeps_to(walk, others)

  prove every i, to in walk {
    every x: Int, y: Int {
      if sweeps(1, walk[max(i - 1, 0)], to, x, y) {
        is_in(patches, x, y) == is_in(patches, walk[0].x, walk[0].y)
      }
    }
  } by {
    if sweeps(1, walk[max(i - 1, 0)], to, x, y) { is_on_first_side(walk, patches, others, i, x, y) }
  }
}

// Goes back from a position on the way to stop `i`, a millimetre at a time.
proof fn is_on_first_side(walk: [Point], patches: [Rect], others: [Rect], i: Int, x: Int, y: Int) {
  require is_walk(walk) and are_parted(patches, others)
  require every on_x: Int, on_y: Int {
    if passes(walk, on_x, on_y) { is_in(patches, on_x, on_y) or is_in(others, on_x, on_y) }
  }

  require 0 <= i < walk.size and sweeps(1, walk[max(i - 1, 0)], walk[i], x, y)
  claim is_in(patches, x, y) == is_in(patches, walk[0].x, walk[0].y)
  decreases (i, (x - walk[max(i - 1, 0)].x).abs() + (y - walk[max(i - 1, 0)].y).abs())

  from = walk[max(i - 1, 0)]
  if x != from.x or y != from.y {
    back_x = if x > from.x { x - 1 } else if x < from.x { x + 1 } else { x }
    back_y = if y > from.y { y - 1 } else if y < from.y { y + 1 } else { y }
    prove are_close(x, y, back_x, back_y) and are_close(back_x, back_y, x, y)
    is_on_first_side(walk, patches, others, i, back_x, back_y)
  } else if i > 0 {
    is_on_first_side(walk, patches, others, i - 1, x, y)
  }
}
