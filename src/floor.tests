import random
import ./budget { OutOfSteps }
import ./furniture { Item, Space }
import ./geometry { Frame, Length }
import ./model/bridge { largest_set_of, place_of, room_of }
import ./model/generator { Layout, random_world }
import ./model/rules as model_rules { Place }
import ./room as rooms
import ./samples { at }
import ./tracks

// Any walk that the floor finds has to be one that the walker can follow.
fn checked_walk(
  room: Room,
  width: Length,
  items: [Item],
  frames: [Frame],
  steps: Size = 1_000_000,
) -> List<Point>? {
  var budget = Budget(steps)
  bare = Floor(room, Walker { width }, edit budget)
  footprints = List.filled_by(items.size, i => items[i].footprint(frames[i]))
  walk = try bare.find_walk_round(footprints, edit budget)
  expect Walker { width }.can_follow(walk, room, items, frames)
  walk
}

// A radiator from the far wall ends 100 mm short of the wide doorway, and parts the room.
const parted = """
  \{"name": "Parted", "outline": [[0, 0], [2000, 0], [2000, 2000], [0, 2000]],
   "doors": [\{"hinge": [0, 0], "latch": [2000, 0], "opens": "sliding"}], "windows": [],
   "radiators": [\{"from": [950, 2000], "to": [1050, 2000], "depth": 1900}]}
  """

const chest = Item {
  name: "Chest",
  width: 600,
  depth: 400,
  height: 800,
  space: Space { front: 600 },
}

test "a doorway may open on two parts of a room, but one walker only gets into one of them" {
  room = rooms.read(parted)
  frames = [at(600, 2000, :down), at(2000, 2000, :down)]
  expect checked_walk(room, 101, [chest], [each(frames)]) is not none
  expect checked_walk(room, 101, [chest, chest], frames) is none
  expect checked_walk(room, 100, [chest, chest], frames) is not none
}

test "a walker that's larger than the room has no route" {
  expect checked_walk(rooms.read(parted), each(2001, 1_000_000), [], []) is none
}

test "looking for a route uses up steps" {
  room = rooms.read(parted)
  expect checked_walk(room, 100, [chest], [at(600, 2000, :down)], steps: 20) fails OutOfSteps {}
}

test "partitions of many lengths don't slice the floor up" {
  partitions = List.filled_by(200, i => {
    (x, y) = (100 + 40 * i, 1000 + i * 7919 % 3000)
    "[{x}, 5000], [{x}, {y}], [{x + 20}, {y}], [{x + 20}, 5000]"
  })

  room = rooms.read("""
    \{"name": "Comb", "outline": [[0, 5000], {partitions.join(", ")}, [9000, 5000], [9000, 0], [0, 0]],
     "doors": [\{"hinge": [0, 0], "latch": [800, 0], "opens": "inward"}],
     "windows": [], "radiators": []}
    """)
  var budget = Budget(10_000_000)
  floor = Floor(room, Walker { width: each(1, 10, 450) }, edit budget)
  expect floor.patches.size <= room.outline.walls.size
}

// The items may overlap each other here, which makes for more kinds of gap.
test "a walk is found exactly when moving a tile at a time finds one" {
  set_time_limit(120s)
  layout = each(Layout.all)
  var rng = random.new(each(700..704)), open = 0, shut = 0
  for _ in 0..250 {
    world = random_world(edit rng, layout, has_route: true)
    room = room_of(world)
    var items = List<Item>(), frames = List<Frame>(), placed = List<Place>()
    for item in largest_set_of(world).items {
      track = rng.choice(tracks.find(room, item, world.tile_size)) else continue
      frame = track.frame_at(rng.below(track.count))
      items.push(item)
      frames.push(frame)
      placed.push(place_of(world, item.footprint(frame), frame))
      walk = checked_walk(room, world.route_width() else panic("it has a route"), items, frames)
      expect (walk is not none) == model_rules.has_route(world, placed)
      if walk is none { shut += 1 } else { open += 1 }
    }
  }

  expect open >= 100 and shut >= 100
}
