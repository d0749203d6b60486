// Why an arrangement on the grid would have been found: each of its places has a spot on the item's
// tracks, those spots don't clash or spoil its walk, and twins can swap until they're in order.
part of search

// Each piece has a spot on its tracks, and none clashes with another.
spec fn is_solution(pieces: [Piece], spots: [Spot]) -> Bool {
  spots.size == pieces.size and every i, piece in pieces {
    is_on_tracks(piece.tracks, spots[i]) and every j, other in pieces {
      i == j
        or not clashes_at(other.tracks, spots[j], piece.tracks[spots[i].0].shape_at(spots[i].1))
    }
  }
}

// It's a solution in which each twin comes after the one before.
spec fn is_sought(pieces: [Piece], spots: [Spot]) -> Bool {
  is_solution(pieces, spots) and every j in 0..pieces.size {
    every i in 0..j {
      pieces[i].first_twin != pieces[j].first_twin or spots[i] < spots[j]
    }
  }
}

// If there has to be a route, this walk is one with the pieces at these spots.
spec fn leaves_way(pieces: [Piece], spots: [Spot], route: RouteNeed, walk: [Point]) -> Bool {
  :route_over(floor) = route else return true
  floor.allows(walk) and spots.size == pieces.size and every i, piece in pieces {
    is_served_at(piece.tracks, spots[i], floor.walker.width, walk)
  }
}

spec fn is_served_at(found: [Track], spot: Spot, width: Int, walk: [Point]) -> Bool {
  opaque
  spot.0 < found.size and found[spot.0].shape_at(spot.1).is_served(width, walk)
}

spec fn allows(choices: [Choices], spots: [Spot]) -> Bool {
  spots.size == choices.size and every i, open in choices { open.has(spots[i]) }
}

// What `propose` knows of the pieces that it has made so far.
spec fn stand_for(pieces: [Piece], room: Room, items: [Item], grid: Length) -> Bool {
  pieces.size <= items.size
    and (every i, piece in pieces { has_every_place(piece.tracks, room, items[i], grid) })
    and twins_are_alike(pieces)
}

spec fn twins_are_alike(pieces: [Piece]) -> Bool {
  every piece in pieces {
    (every track in piece.tracks { not track.footprint.body.is_empty() })
      and every other in pieces {
        piece.first_twin != other.first_twin or piece.tracks == other.tracks
      }
  }
}

spec fn has_every_place(found: [Track], room: Room, item: Item, grid: Length) -> Bool {
  every frame: Frame {
    if is_on_grid(room, item, frame, grid) and may_stand(room, item, frame) {
      any spot: Spot { is_spot_for(found, spot, item, frame) }
    }
  }
}

spec fn is_spot_for(found: [Track], spot: Spot, item: Item, frame: Frame) -> Bool {
  is_on_tracks(found, spot) and found[spot.0].shape_at(spot.1).is_like(shape_for(item, frame))
}

// A mirrored frame that isn't tried has the same floor as a plain one that is.
proof fn has_spot(found: [Track], room: Room, item: Item, grid: Length, frame: Frame) {
  require found.size <= 1 << 48
    and every track in found { shape_of(track.footprint) == shape_for(item, track.first) }
  require every tried: Frame {
    if is_on_grid(room, item, tried, grid)
        and may_stand(room, item, tried)
        and not is_repeat(item, tried) {
      any track in found { track.passes(tried) }
    }
  }

  require is_on_grid(room, item, frame, grid) and may_stand(room, item, frame)
  claim any spot: Spot { is_spot_for(found, spot, item, frame) }

  tried = if is_repeat(item, frame) {
    Frame { origin: frame.point(item.width, 0), facing: frame.facing }
  } else {
    frame
  }

  prove is_on_grid(room, item, tried, grid)
  prove may_stand(room, item, tried)
  if found.find_where(track => track.passes(tried)) is some(index) {
    prove every position in 0..found[index].count {
      if found[index].is_at(position, tried) { is_spot_for(found, (index, position), item, frame) }
    }
  }
}

// `spots` has the spots of the first few frames, and this finds the rest.
proof fn would_be_sought(
  pieces: [Piece],
  room: Room,
  items: [Item],
  grid: Length,
  frames: [Frame],
  spots: [Spot],
  route: RouteNeed,
  walk: [Point],
) {
  require stand_for(pieces, room, items, grid) and pieces.size == items.size
  require fits_on_grid(room, items, frames, grid)
  require if route is :route_over(floor) {
    floor.allows(walk)
      and every i, item in items { serves(item, frames[i], floor.walker.width, walk) }
  }

  require spots.size <= items.size and items.size <= 1 << 48
  require every i, spot in spots { is_spot_for(pieces[i].tracks, spot, items[i], frames[i]) }
  claim any sought: List<Spot> {
    is_sought(pieces, sought) and leaves_way(pieces, sought, route, walk)
  }

  decreases items.size - spots.size

  next = spots.size
  if next < items.size {
    prove every spot: Spot {
      if is_spot_for(pieces[next].tracks, spot, items[next], frames[next]) {
        any sought: List<Spot> {
          is_sought(pieces, sought) and leaves_way(pieces, sought, route, walk)
        }
      }
    } by {
      would_be_sought(pieces, room, items, grid, frames, spots + [spot], route, walk)
    }
  } else {
    prove every i in 0..items.size {
      every j in 0..items.size {
        i == j or not shape_for(items[i], frames[i]).clashes_with(shape_for(items[j], frames[j]))
      }
    } by {
      if i != j {
        shapes_are_apart(room, items[i], frames[i], items[j], frames[j], grid)
      }
    }

    if route is :route_over(floor) {
      prove every i, piece in pieces {
        is_served_at(piece.tracks, spots[i], floor.walker.width, walk)
      } by {
        shape_is_served(items[i], frames[i], floor.walker.width, walk)
      }
    }

    sort_twins(pieces, spots, 0, 1, route, walk)
  }
}

// A selection sort, which has got as far as comparing `i` with `j`.
proof fn sort_twins(
  pieces: [Piece],
  spots: [Spot],
  i: Int,
  j: Int,
  route: RouteNeed,
  walk: [Point],
) {
  require twins_are_alike(pieces) and is_solution(pieces, spots) and pieces.size <= 1 << 48
  require leaves_way(pieces, spots, route, walk)
  require 0 <= i < j <= pieces.size + 1
  require every b in 0..pieces.size {
    every a in 0..b {
      if (a < i or (a == i and b < j)) and pieces[a].first_twin == pieces[b].first_twin {
        spots[a] < spots[b]
      }
    }
  }

  claim any sought: List<Spot> {
    is_sought(pieces, sought) and leaves_way(pieces, sought, route, walk)
  }

  decreases (pieces.size - i, pieces.size + 1 - j)

  if i == pieces.size {
    // Every pair has been compared.
    prove is_sought(pieces, spots)
  } else if j >= pieces.size {
    sort_twins(pieces, spots, i + 1, i + 2, route, walk)
  } else if pieces[i].first_twin == pieces[j].first_twin and spots[j] < spots[i] {
    sort_twins(
      pieces,
      spots.with_item_at(i, spots[j]).with_item_at(j, spots[i]),
      i,
      j + 1,
      route,
      walk,
    )
  } else {
    sort_twins(pieces, spots, i, j + 1, route, walk)
  }
}
