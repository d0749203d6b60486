import ./furniture { Space }
import ./room as rooms
import ./samples { at }

// The partition leaves a gap of 500 mm at the top, and the radiator takes 50 mm of that.
const listing = """
  \{
    "name": "Dressing room",
    "outline": [[0, 0], [1000, 0], [1000, 1500], [1001, 1500], [1001, 0], [3000, 0], [3000, 2000],
      [0, 2000]],
    "doors": [\{"hinge": [100, 0], "latch": [900, 0], "opens": "inward"}],
    "windows": [],
    "radiators": [\{"from": [800, 2000], "to": [1200, 2000], "depth": 50}]
  }
  """

// It covers x 2000 to 3000 and y 0 to 600, and its standing space reaches y 1300.
const wardrobe = Item {
  name: "Wardrobe",
  width: 1000,
  depth: 600,
  height: 2000,
  space: Space { front: 700 },
}

fn is_accepted(stops: [(Int, Int)], width: Length = 450, item: Item = wardrobe) -> Bool {
  walk = stops.map(((x, y)) => Point { x, y })
  Walker { width }.can_follow(walk, rooms.read(listing), [item], [at(2000, 0)])
}

const to_wardrobe: List<(Int, Int)> = [(100, 0), (100, 1500), (2000, 1500), (2000, 850)]

test "a walker may touch walls, radiators and furniture, but not overlap them" {
  expect is_accepted(to_wardrobe + [(2000, 600)])
  expect not is_accepted(to_wardrobe + [(2000, 599)])
  expect not is_accepted([(100, 0), (100, 1499), (2000, 1499), (2000, 850)])
  expect not is_accepted([(100, 0), (100, 1501), (2000, 1501), (2000, 850)])
}

test "a walker starts somewhere, and neither cuts a corner nor jumps a wall" {
  expect not is_accepted([])
  expect not is_accepted(to_wardrobe + [(2001, 849)])
  expect not is_accepted([(100, 0), (100, 850), (2000, 850)], width: each(1, 450))
}

test "a walker has to be against the door's wall, and within the doorway" {
  onward = to_wardrobe[1..]
  expect is_accepted([(450, 0), (450, 1500)] + onward)
  expect not is_accepted([(451, 0), (451, 1500)] + onward)
  expect not is_accepted([(99, 0), (99, 1500)] + onward)
  expect not is_accepted([(100, 1)] + onward)
}

test "a walker has to be within a standing space, or cover as much as there is of it" {
  expect not is_accepted(to_wardrobe[..3] + [(2000, 851)])
  expect not is_accepted(to_wardrobe[..2] + [(1999, 1500), (1999, 850)])

  shallow = Item { ..wardrobe, space: Space { front: 100 } }
  expect is_accepted(to_wardrobe + [(2000, 600)], item: shallow)
  expect not is_accepted(to_wardrobe + [(2000, 601)], item: shallow)
}

test "each standing space has to be reached, but an item that has none needn't be" {
  flanked = Item { ..wardrobe, space: Space { front: 700, one_side: 450 } }
  expect not is_accepted(to_wardrobe, item: flanked)
  expect is_accepted(to_wardrobe + [(1550, 850), (1550, 150)], item: flanked)
  expect is_accepted([(100, 0)], item: Item { ..wardrobe, space: Space {} })
}
