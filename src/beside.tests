import ./furniture { Space }
import ./room as rooms
import ./samples { at, set_of }

const listing = """
  \{"name": "Long room", "outline": [[0, 0], [5000, 0], [5000, 2400], [0, 2400]],
   "doors": [\{"hinge": [0, 0], "latch": [0, 760], "opens": "sliding"}],
   "windows": [\{"from": [0, 2400], "to": [1000, 2400], "sill": 900}],
   "radiators": [\{"from": [3000, 2400], "to": [3500, 2400], "depth": 100}]}
  """

const chest = Item {
  name: "Chest",
  width: 1000,
  depth: 400,
  height: 800,
  space: Space { front: 600 },
}

const stand = Item { name: "Stand", width: 400, depth: 400, height: 1000, beside: 1 }

fn tidied(items: [Item], frames: [Frame], route: Int? = none) -> List<Frame> {
  (room, set) = (rooms.read(listing), set_of(items, route))
  var walk = List<Point>()
  if route is some(width) {
    bare = without_limit(budget => Floor(room, Walker { width }, edit budget))
    walk = walk_round(items, frames, bare) else panic("there's a route to begin with")
  }

  tidy(Arrangement.of(room, set, frames, walk) else panic("it's sound to begin with")).frames
}

fn stand_moves(host: Frame, item: Item = chest) -> Bool {
  tidied([item, stand], [host, at(4600)])[1] != at(4600)
}

test "an item doesn't move into a landing, a clearance or a radiator, or out of the room" {
  expect stand_moves(at(1000)) and not stand_moves(at(999))
  expect stand_moves(at(2400, 2400, :down)) and not stand_moves(at(2399, 2400, :down))
  expect stand_moves(at(4900, 2400, :down)) and not stand_moves(at(4899, 2400, :down))
  expect tidied([chest, stand], [at(5000, 400, :left), at(1000)])[1] == at(5000, 0, :left)
  expect tidied([chest, stand], [at(5000, 399, :left), at(1000)])[1] == at(1000)
}

test "an item doesn't move into its host's standing space, or away from the walls" {
  expect not stand_moves(at(2000), Item { ..chest, space: Space { one_side: 500, setback: 399 } })
  expect not stand_moves(at(2000, 2400, :right), Item { ..chest, sideways: true })
}

test "an item with no beside doesn't make way" {
  items = [chest, stand, Item { ..stand, beside: none }]
  expect tidied(items, [at(2000), at(4600), at(1200)]) == [at(2000), at(1600), at(1200)]
  expect tidied(items, [at(2000), at(4600), at(1201)]) == [at(2000), at(4600), at(1201)]
}

const second_side = Frame { origin: Point { x: 3400, y: 0 }, facing: :up, is_mirrored: true }

test "two items that are in each other's places swap" {
  expect tidied([chest, stand, stand], [at(2000), at(3000), at(1600)], each(none, 450))
    == [at(2000), at(1600), second_side]
}

test "an item stays if the one that's in its way can't move" {
  frames = [at(4000), at(1000), at(3500)]
  expect tidied([chest, stand, stand], frames) == frames
}

test "of two items that want the same floor, the earlier one gets it" {
  neighbour = Item { ..chest, space: Space { other_side: 1, setback: 399 } }
  (first, second) = (Item { ..stand, depth: 399 }, Item { ..stand, depth: 399, beside: 2 })
  frames = tidied([chest, neighbour, first, second], [at(2400), at(1000), at(4200), at(4600)])
  expect frames[2..] == [at(2000), at(4600)]
}

test "an item doesn't move across the route, though another still moves" {
  frames = [at(2000), at(4200), at(4600)]
  expect tidied([chest, Item { ..stand, depth: 1950 }, stand], frames, 450)
    == [at(2000), at(1600), second_side]
  expect tidied([chest, Item { ..stand, depth: 1951 }, stand], frames, 450)
    == [at(2000), at(4200), second_side]
}

test "an item moves once a later one has left room for the route" {
  (long, barrier) = (Item { ..stand, depth: 1900 }, Item { ..stand, depth: 1951, beside: 4 })
  items = [chest, long, stand, Item { ..stand, beside: none }, Item { ..barrier, height: 900 }]
  expect tidied(items, [at(2000), at(4200), at(2000, 2400, :down), at(1100), at(4600)], 450)
    == [at(2000), at(1600), second_side, at(1100), at(4600)]
}
