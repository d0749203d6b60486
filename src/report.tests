import ./samples { at, bare_room, set_of }

const bed = Item {
  name: "Bed",
  width: 1350,
  depth: 1900,
  height: 550,
  space: Space { front: 600, one_side: 750, setback: 400 },
}

// What the table says is kept free, with the item alone in a bare room.
fn kept_free(item: Item, frame: Frame) -> Text {
  evidence = Arrangement.of(bare_room(4000, 4000), set_of([item]), [frame])
    else panic("the item is against a wall")
  measurements(evidence)[1][6]
}

test "a side space that's set back says where it runs, since furniture may stand behind it" {
  expect kept_free(bed, at(1000, 0, :up)) == "600 above, 750 to the left (alongside y 400 to 1900)"
  expect kept_free(bed, at(4000, 1000, :left))
    == "600 to the left, 750 below (alongside x 2100 to 3600)"
}

test "a space that runs the whole length of its edge only says how far it reaches" {
  whole_side = Item { ..bed, space: Space { one_side: 750 } }
  expect kept_free(whole_side, at(1000, 0, :up)) == "750 to the left"

  no_sides = Item { ..bed, space: Space { front: 600, setback: 400 } }
  expect kept_free(no_sides, at(1000, 0, :up)) == "600 above"
}
