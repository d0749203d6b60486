import ./furniture { Space }
import ./room as rooms
import ./samples { at, set_of }

const listing = """
  \{
    "name": "Back room",
    "outline": [[0, 0], [4000, 0], [4000, 3000], [0, 3000]],
    "doors": [\{"hinge": [4000, 0], "latch": [3200, 0], "opens": "inward"}],
    "windows": [\{"from": [1000, 3000], "to": [2000, 3000], "sill": 900}],
    "radiators": [\{"from": [0, 1500], "to": [0, 2000], "depth": 100}]
  }
  """

const wardrobe = Item {
  name: "Wardrobe",
  width: 1000,
  depth: 600,
  height: 2000,
  space: Space { front: 900 },
}

fn wardrobe_with(front: Int) -> Item { Item { ..wardrobe, space: Space { front } } }

fn is_accepted(items: [Item], frames: [Frame]) -> Bool {
  Arrangement.of(rooms.read(listing), set_of(items), frames) is not none
}

test "an arrangement needs one place for each item" {
  expect is_accepted([wardrobe, wardrobe], [at(0, 0, :up), at(1000, 0, :up)])
  expect not is_accepted([wardrobe, wardrobe], [at(0, 0, :up)])
  expect not is_accepted([wardrobe], [at(0, 0, :up), at(1000, 0, :up)])
}

test "furniture keeps off other furniture and its standing space" {
  expect not is_accepted([wardrobe, wardrobe], [at(0, 0, :up), at(999, 0, :up)])
  opposite = [at(2000, 0, :up), at(3000, 3000, :down)]
  expect not is_accepted([wardrobe_with(1801), wardrobe], opposite)
  expect not is_accepted([wardrobe, wardrobe_with(1801)], opposite)
  expect is_accepted([wardrobe_with(1800), wardrobe_with(1800)], opposite)
}

test "standing space is inside the room and clear of radiators, but a door may swing over it" {
  expect not is_accepted([wardrobe], [at(-1, 0, :up)])
  expect not is_accepted([wardrobe_with(2401)], [at(2000, 0, :up)])
  expect not is_accepted([wardrobe_with(901)], [at(0, 0, :up)])
  expect is_accepted([wardrobe_with(2400)], [at(4000, 3000, :down)])
  expect not is_accepted([wardrobe], [at(2201, 0, :up)])
}

test "only a low item may stand under a window" {
  expect not is_accepted([wardrobe], [at(2000, 3000, :down)])
  expect is_accepted([Item { ..wardrobe, height: 900 }], [at(2000, 3000, :down)])
}

test "an item has its back against a wall, or a side if it may stand sideways" {
  expect is_accepted([wardrobe], [at(1000, 0, :up)])
  expect not is_accepted([wardrobe], [at(1000, 1, :up)])

  turnable = Item { ..wardrobe, sideways: true }
  (touching, adrift) =
    each((at(1000, 1000, :right), at(1000, 1001, :right)), (at(3000, 0, :left), at(3000, 1, :left)))
  expect not is_accepted([wardrobe], [touching])
  expect is_accepted([turnable], [touching])
  expect not is_accepted([turnable], [adrift])
}
