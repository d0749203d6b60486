// The positions that a walker can get to from where it starts. They're kept as rectangles, called
// patches, so a large room costs no more than a small one.
import ./budget { Budget }
import ./geometry { Point, Rect }
import ./proofs/walks { are_parted, is_in }

// Each patch but the first adjoins an earlier one, whose index is in `came_from`.
pub type Region { pub readonly patches: List<Rect>, came_from: List<Size> }

// Takes one patch out of `rest`, along with all those that it leads to.
pub fn Region.take_from(edit rest: List<Rect>, first: Size, edit budget: Budget) -> Region {
  claim if succeeds {
    are_parted(result.patches, rest) and every x: Int, y: Int {
      if is_in(old rest, x, y) { is_in(result.patches, x, y) or is_in(rest, x, y) }
    }
  }

  var region = Region { patches: [rest.swap_remove(first)], came_from: [0] }, done = 0
  while done < region.patches.size {
    invariant every i in 0..done {
      every patch in rest { not patch.is_close_to(region.patches[i]) }
    }

    budget.spend(rest.size)
    current = region.patches[done]
    region.patches.extend(rest.filter(patch => patch.adjoins(current)))
    region.came_from.grow_to(region.patches.size, done)
    rest.retain(patch => not patch.adjoins(current))
    done += 1
  }

  region
}

pub fn Region.reaches(self, goal: Rect) -> Bool { @patches.any(patch => patch.overlaps(goal)) }

// The stops on a way from a position in the first patch to a goal that the region reaches. It only
// turns when it has to.
pub fn Region.way(self, start: Point, goal: Rect) -> List<Point> {
  last = @patches.find_where(patch => patch.overlaps(goal)) else panic("the goal is in reach")
  var crossed: List<Rect> = [@patches[last].intersection(goal), @patches[last]], index = last
  while index > 0 {
    index = @came_from[index]
    crossed.push(@patches[index])
  }

  crossed.reverse()
  var way: List<Point> = [start]
  for i in 1..crossed.size {
    from = way[way.size - 1]
    to = crossed[i].nearest(from)
    corner = Point { x: from.x, y: to.y }
    slide(edit way, if crossed[i - 1].has(corner) { corner } else { Point { x: to.x, y: from.y } })
    slide(edit way, to)
  }

  way
}

// Two slides along one line make a single one.
fn slide(edit way: List<Point>, to: Point) {
  if way.size > 1
      and (way[way.size - 2].x == to.x == way[way.size - 1].x
        or way[way.size - 2].y == to.y == way[way.size - 1].y) {
    way.truncate(way.size - 1)
  }

  if way.last() != to { way.push(to) }
}
