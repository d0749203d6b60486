import random { Rng }
import ./furniture { Space }
import ./listings { Pair, door_json, radiator_json, rectangle, room_json, window_json }
import ./model/bridge { largest_set_of, limits_of, place_of, room_of }
import ./model/generator { Layout, random_world }
import ./model/rules as model_rules { Place }
import ./model/world { World }
import ./outline { Wall }
import ./room as rooms
import ./samples { bare_room, bedrooms, set_of }

const bed = Item {
  name: "Bed",
  width: 900,
  depth: 1900,
  height: 500,
  space: Space { one_side: 700 },
}

const plenty = Limits { grid: 50, steps: 10_000_000 }

test "two beds fit when they can share the space between them, and not a millimetre sooner" {
  expect arrange(bare_room(2500, 1900), set_of([bed, bed]), plenty) is :fits(_)
  expect arrange(bare_room(2499, 1900), set_of([bed, bed]), plenty) is :does_not_fit
}

test "an item that's too large for the room doesn't fit" {
  expect arrange(bare_room(1899, 1899), set_of([bed]), plenty) is :does_not_fit
}

test "a finer grid can find what a coarse one misses" {
  both_sides = Item { ..bed, space: Space { one_side: 730, other_side: 730 } }
  room = bare_room(2360, 1900)
  expect arrange(room, set_of([both_sides]), plenty) is :does_not_fit
  expect arrange(room, set_of([both_sides]), Limits { ..plenty, grid: 10 }) is :fits(_)
}

test "with too few steps the answer is undecided, and with enough it never changes" {
  room = bare_room(each(2499, 2500), 1900)
  answer = arrange(room, set_of([bed, bed]), Limits { ..plenty, grid: 500 })
  var is_decided = false
  for steps in 0..1000 {
    outcome = arrange(room, set_of([bed, bed]), Limits { grid: 500, steps })
    if outcome is not :undecided { is_decided = true }
    expect outcome == if is_decided { answer } else { :undecided }
    expect steps > 0 or not is_decided
  }

  expect is_decided
}

test "many identical items don't make the search try every order" {
  crate = Item { name: "Crate", width: 500, depth: 500, height: 500 }
  room = bare_room(2000, 1000)
  limits = Limits { ..plenty, grid: 500 }
  expect arrange(room, set_of(List.filled(8, crate)), limits) is :fits(_)
  expect arrange(room, set_of(List.filled(9, crate)), limits) is :does_not_fit
}

fn places_of(world: World, arrangement: Arrangement) -> List<Place> {
  footprints = arrangement.footprints()
  List.filled_by(footprints.size, i => place_of(world, footprints[i], arrangement.frames[i]))
}

// A position that's missed seldom changes whether a whole set fits, so this compares them all.
test "an item's tracks hold just the places where it could stand alone" {
  set_time_limit(120s)
  layout = each(Layout.all)
  var rng = random.new(each(100..110))
  for _ in 0..100 {
    world = random_world(edit rng, layout)
    room = room_of(world)
    items = largest_set_of(world).items
    for i, expected in model_rules.every_place(world) {
      found = tracks.find(room, items[i], world.grid_size()).flat_map(
        track => List.filled_by(
          track.count,
          at => place_of(world, track.footprint_at(at), track.frame_at(at)),
        )
      )
      expect found.all(place => expected.has(place)) and expected.all(place => found.has(place))
    }
  }
}

test "the search finds an arrangement exactly when trying everything does" {
  set_time_limit(120s)
  layout = each(Layout.all)
  var rng = random.new(each(0..12)), fitting = 0, too_crowded = 0
  for _ in 0..250 {
    world = random_world(edit rng, layout)
    places = model_rules.every_place(world)
    set = largest_set_of(world)
    match arrange(room_of(world), set, limits_of(world)) {
      :fits(arrangement) => {
        fitting += 1
        expect model_rules.allows(world, places_of(world, arrangement))
      }
      :does_not_fit => {
        expect not model_rules.can_place_all(places)
        if places.all(options => not options.is_empty()) { too_crowded += 1 }
      }
      :undecided => panic("a small room ran out of steps")
    }
  }

  // Both answers have to be common, or the comparison would show little.
  expect fitting >= 50 and too_crowded >= 25
}

test "with a route, the search finds an arrangement exactly when trying everything does" {
  set_time_limit(120s)
  layout = each(Layout.all)
  var rng = random.new(each(800..808)), fitting = 0, rearranged = 0, shut_in = 0
  for _ in 0..150 {
    world = random_world(edit rng, layout, has_route: true)
    (room, limits) = (room_of(world), limits_of(world))
    set = largest_set_of(world)
    without_route = arrange(room, FurnitureSet { ..set, route: none }, limits)
    match arrange(room, set, limits) {
      :fits(arrangement) => {
        expect model_rules.allows(world, places_of(world, arrangement))
        fitting += 1
        if without_route is :fits(first) and first.frames != arrangement.frames { rearranged += 1 }
      }
      :does_not_fit => {
        expect not model_rules.can_furnish(world, model_rules.every_place(world))
        if without_route is :fits(_) { shut_in += 1 }
      }
      :undecided => panic("a small room ran out of steps")
    }
  }

  expect fitting >= 20 and rearranged >= 3 and shut_in >= 10
}

// It's 2.2 to 4.2 m each way, and may lack a corner. A door, a window and a radiator are each on
// any wall that's long enough, and there may be a second door.
fn ordinary_bedroom(edit rng: Rng) -> Room {
  (width, depth) = (2200 + rng.below(2001), 2200 + rng.below(2001))
  (x, y) = (width - 300 - rng.below(700), depth - 300 - rng.below(700))
  corners: List<Pair> = if rng.below(3) == 0 {
    [(0, 0), (width, 0), (width, y), (x, y), (x, depth), (0, depth)]
  } else {
    rectangle(width, depth)
  }

  walls = rooms.read(room_json("Bedroom", corners)).outline.walls
  loop {
    doors = List.filled_by(1 + rng.below(4) / 3, _ => {
      (hinge, latch) = stretch_of_wall(walls, 760, edit rng)
      door_json(hinge, latch)
    })

    window = stretch_of_wall(walls, 600 + rng.below(1200), edit rng)
    radiator = stretch_of_wall(walls, 500 + rng.below(700), edit rng)
    listing = room_json(
      "Bedroom",
      corners,
      doors,
      [window_json(window.0, window.1)],
      [radiator_json(radiator.0, radiator.1, 100)],
    )
    return rooms.read(listing) catch rooms.ImpossibleRadiator(_) { continue }
  }
}

fn stretch_of_wall(walls: [Wall], length: Int, edit rng: Rng) -> (Pair, Pair) {
  wall = rng.choice(walls.filter(wall => wall.length() >= length)) else panic("two walls are long")
  from = rng.below(wall.length() - length + 1)
  ends = [from, from + length].map(along => wall.frame().point(along, 0)).map(end => (end.x, end.y))
  if rng.below(2) == 0 { (ends[0], ends[1]) } else { (ends[1], ends[0]) }
}

test "ordinary bedrooms are decided with the example sets, in a tenth of the default steps" {
  set_time_limit(120s)
  var rng = random.new(each(900..905))
  sets = furniture.read(bedrooms)
  expect sets.all(set => set.route == 450)
  for _ in 0..100 {
    room = ordinary_bedroom(edit rng)
    for set in sets { expect arrange(room, set, plenty) is not :undecided }
  }
}
