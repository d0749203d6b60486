import ./samples { at, rect }

const listing = """
  \{"sets": [\{"description": "bedroom", "items": [
    \{"name": "Bed", "width": 1000, "depth": 2000, "height": 500,
     "space": \{"front": 300, "one_side": 700, "other_side": 400, "setback": 500}},
    \{"name": "Chest", "width": 800, "depth": 500, "height": 800, "space": \{"front": 700}}
  ]}]}
  """

test "standing spaces lie along the front and the sides" {
  footprint = read(listing)[0].items[0].footprint(at(0, 0))
  expect footprint.body == rect(0, 0, 1000, 2000)
  expect footprint.spaces
    == [rect(0, 2000, 1000, 2300), rect(-700, 500, 0, 2000), rect(1000, 500, 1400, 2000)]
}

test "standing spaces may overlap each other, but not furniture" {
  [bed, chest] = read(listing)[0].items else panic("the listing has two items")
  expect not bed.footprint(at(0, 0)).clashes_with(chest.footprint(at(1000, 0)))
  expect bed.footprint(at(0, 0)).clashes_with(chest.footprint(at(1000, 1)))
  expect bed.footprint(at(0, 0)).clashes_with(chest.footprint(at(999, 0)))
  expect bed.footprint(at(0, 0)).clashes_with(chest.footprint(at(0, -1199)))
}

test "a set's demand adds up its furniture and standing spaces" {
  expect read(listing)[0].demand() == 2_000_000 + 300_000 + 1_050_000 + 600_000 + 400_000 + 560_000
}

fn with_route(width: Str) -> Text { listing.replace(`"items"`, "\"route\": {width}, \"items\"") }

test "a route is a whole number of millimetres, up to a kilometre, and asks for no floor" {
  expect read(listing)[0].route is none and read(with_route("null"))[0].route is none
  expect read(with_route("1"))[0].route == 1 and read(with_route("1000000"))[0].route == 1_000_000
  expect read(with_route("450"))[0].demand() == read(listing)[0].demand()
  for bad in ["0", "-450", "1000001", "450.5", "1e30", `"450"`] {
    expect read(with_route(bad)) fails json.Error { .. }
  }
}

test "beside may be null, and asks for no floor" {
  expect read(listing.replace(`"Chest"`, `"Chest", "beside": null`)) == read(listing)

  set = read(listing.replace(`"Chest"`, `"Chest", "beside": 1`))[0]
  expect set.items[1].beside == 1 and set.demand() == read(listing)[0].demand()
}

test "mistakes in the file are refused" {
  expect read(`{"sets": []}`) fails json.Error { .. }
  expect read(`{"sets": [{"description": "bedroom", "items": []}]}`) fails json.Error { .. }
  expect read(listing.replace("front", "frnot")) fails json.Error { .. }
  expect read(listing.replace("\"height\": 800, ", "")) fails json.Error { .. }
  expect read(listing.replace("700", "-700")) fails json.Error { .. }
  expect read(listing.replace("\"setback\": 500", "\"setback\": 2000")) fails json.Error { .. }
}
