import ./budget { OutOfSteps }
import ./furniture { Space }
import ./room as rooms

// Only the two long walls can take the back of a bench.
const corridor = """
  \{
    "name": "Corridor",
    "outline": [[0, 0], [1230, 0], [1230, 500], [0, 500]],
    "doors": [],
    "windows": [\{"from": [0, 500], "to": [1230, 500], "sill": 0, "clearance": 1}],
    "radiators": []
  }
  """

const bench = Item { name: "Bench", width: 1000, depth: 300, height: 400 }

fn corners_found(listing: Str, item: Item, grid: Length) -> List<(Int, Int)> {
  var budget = Budget(1000), corners = List<(Int, Int)>()
  room = rooms.read(listing)
  pay_to_find(room, item, grid, edit budget)
  for track in find(room, item, grid) {
    for position in 0..track.count {
      footprint = track.footprint_at(position)
      expect footprint == item.footprint(track.frame_at(position))
      corners.push((footprint.body.left, footprint.body.bottom))
    }
  }

  corners.sorted()
}

test "the grid is measured from both ends of a wall" {
  expect corners_found(corridor, bench, 100) == [0, 30, 100, 130, 200, 230].map(x => (x, 0))
  expect corners_found(corridor, bench, 115) == [(0, 0), (115, 0), (230, 0)]
  expect corners_found(corridor, bench, 5000) == [(0, 0), (230, 0)]
}

test "the space beside an item may be on either side" {
  item = Item { ..bench, space: Space { one_side: 200 } }
  expect corners_found(corridor, item, 100) == [(0, 0), (30, 0), (200, 0), (230, 0)]
}

test "an item turns its side to the wall only if it may" {
  cot = Item { name: "Cot", width: 600, depth: 1230, height: 900 }
  wide = corridor.replace("500", "700")
  expect corners_found(wide, cot, 100) == [(0, 0), (0, 0)]
  expect corners_found(wide, Item { ..cot, sideways: true }, 100)
    == [(0, 0), (0, 0), (0, 0), (0, 0)]
}

test "a radiator breaks a track in two" {
  listing = corridor.replace(
    `"radiators": []`,
    `"radiators": [{"from": [600, 0], "to": [630, 0], "depth": 50}]`,
  )
  expect corners_found(listing, Item { ..bench, width: 530, depth: 100 }, 50)
    == [(0, 0), (50, 0), (650, 0), (700, 0)]
}

test "trying positions uses up steps" {
  expect corners_found(corridor, bench, 1) fails OutOfSteps {}
}
