// The evidence that a set fits a room. Whatever proposes the places, only `Arrangement.of` can turn
// them into an Arrangement.
import ./furniture { Footprint, FurnitureSet, Item }
import ./geometry { Frame, Point }
import ./room { Room }
import ./rules {
  has_floor, is_against_wall, is_sound, keeps_off, keeps_route, lets_doors_open, lets_light_in,
  may_stand,
}
import ./walker { Walker }

// `frames[i]` is where `set.items[i]` stands. If the set has a route, `walk` is where its walker
// stops.
pub type Arrangement {
  pub readonly room: Room,
  pub readonly set: FurnitureSet,
  pub readonly frames: List<Frame>,
  pub readonly walk: List<Point>,
}
  // Every item has a place.
  claim @frames.size == @set.items.size
  claim every i, item in @set.items { has_floor(@room, item, @frames[i]) }
  claim every i, item in @set.items { is_against_wall(@room, item, @frames[i]) }
  claim every i, item in @set.items { lets_doors_open(@room, item, @frames[i]) }
  claim every i, item in @set.items { lets_light_in(@room, item, @frames[i]) }
  claim every i, item in @set.items {
    every j, other in @set.items { i == j or keeps_off(item, @frames[i], other, @frames[j]) }
  }
  claim keeps_route(@room, @set, @frames, @walk)

// Returns none if an item has no place, or a place or the walk breaks a rule.
pub fn Arrangement.of(
  room: Room,
  set: FurnitureSet,
  frames: [Frame],
  walk: [Point] = [],
) -> Arrangement? {
  claim (result is not none)
    == (is_sound(room, set.items, frames) and keeps_route(room, set, frames, walk))
  claim if result is some(made) {
    made.room == room and made.set == set and made.frames == frames and made.walk == walk
  }

  if frames.size != set.items.size { return none }
  for i, item in set.items {
    if not (suits_room(room, item, frames[i]) and has_wall(room, item, frames[i])) { return none }
    for j in 0..i {
      if not are_apart(item, frames[i], set.items[j], frames[j]) { return none }
    }
  }

  if set.route is some(width) and not Walker { width }.can_follow(walk, room, set.items, frames) {
    return none
  }

  Arrangement { room, set, frames: copy frames, walk: copy walk }
}

pub fn Arrangement.footprints(self) -> List<Footprint> {
  claim result.size == @set.items.size
    and every i, item in @set.items { result[i] == item.footprint(@frames[i]) }

  List.filled_by(@frames.size, i => @set.items[i].footprint(@frames[i]))
}

// Whether the item could stand here if the room had no other furniture.
pub fn suits_room(room: Room, item: Item, frame: Frame) -> Bool {
  claim result == may_stand(room, item, frame)

  footprint = item.footprint(frame)
  room.outline.contains(footprint.body)
    and footprint.spaces.all(space => room.outline.contains(space))
    and not room.radiators.any(radiator => footprint.is_obstructed_by(radiator.body()))
    and not room.doors.any(door => door.is_obstructed_by(footprint.body))
    and not room.windows.any(window => window.is_blocked_by(footprint.body, item.height))
}

pub fn has_wall(room: Room, item: Item, frame: Frame) -> Bool {
  claim result == is_against_wall(room, item, frame)

  behind = frame.rect(0, -1, item.width, 1)
  sides = [frame.rect(-1, 0, 1, item.depth), frame.rect(item.width, 0, 1, item.depth)]
  room.outline.excludes(behind)
    or (item.sideways and sides.any(side => room.outline.excludes(side)))
}

pub fn are_apart(item: Item, frame: Frame, other: Item, other_frame: Frame) -> Bool {
  claim result
    == (keeps_off(item, frame, other, other_frame) and keeps_off(other, other_frame, item, frame))

  not item.footprint(frame).clashes_with(other.footprint(other_frame))
}
