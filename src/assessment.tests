import ./furniture { Item }
import ./listings { door_json, rectangle, room_json }
import ./room as rooms
import ./samples { bare_room }

// A set of square crates.
fn crates(description: Str, count: Size, side: Int) -> FurnitureSet {
  crate = Item { name: "Crate", width: side, depth: side, height: 500 }
  FurnitureSet { description, items: List.filled(count, crate) }
}

fn assess_box_room(sets: [FurnitureSet], steps: Size = 1_000_000) -> Assessment {
  assess(bare_room(2000, 1000), sets, Limits { grid: 500, steps })
}

test "the room earns the most demanding set that fits, however the sets are listed" {
  var sets = [crates("small", 1, 500), crates("large", 2, 1000), crates("huge", 3, 1000)]
  sets.swap(0, each(0..3))
  sets.swap(1, each(1..3))
  assessment = assess_box_room(sets)
  expect assessment.trials.map(trial => trial.set.description) == ["huge", "large", "small"]
  expect assessment.earned()?.set.description == "large"
  expect assessment.open_questions().is_empty()
}

test "a tie goes to the set that's listed first" {
  sets = [crates("four", 4, 500), crates("one", 1, 1000)]
  expect assess_box_room(sets).earned()?.set.description == "four"
  expect assess_box_room(sets.reversed()).earned()?.set.description == "one"
}

test "a route only decides between sets that ask for the same floor, and the wider one wins" {
  room = rooms.read(room_json("Box room", rectangle(2000, 1000), [door_json((0, 0), (500, 0))]))
  sets = [
    crates("none", 1, 500),
    FurnitureSet { ..crates("smaller", 1, 499), route: 900 },
    FurnitureSet { ..crates("narrow", 1, 500), route: 1 },
    FurnitureSet { ..crates("wide", 1, 500), route: 2 },
    FurnitureSet { ..crates("as wide", 4, 250), route: 2 },
    crates("larger", 1, 501),
  ]
  trials = assess(room, sets, Limits { grid: 250, steps: 1_000_000 }).trials
  expect trials.map(trial => trial.set.description)
    == ["larger", "wide", "as wide", "narrow", "none", "smaller"]
}

test "a set that only partly fits earns nothing" {
  assessment = assess_box_room([crates("huge", 3, 1000)])
  expect assessment.earned() is none and assessment.open_questions().is_empty()
}

test "an undecided set earns nothing, and stays open only if it would be better" {
  many = crates("many", 7, 500)
  below = assess_box_room([many, crates("one", 1, 1000)], steps: 200)
  expect below.earned()?.set.description == "one" and below.open_questions() == [many]

  above = assess_box_room([many, crates("two", 2, 1000)], steps: 200)
  expect above.trials[1].outcome is :undecided
  expect above.earned()?.set.description == "two" and above.open_questions().is_empty()

  alone = assess_box_room([many], steps: 200)
  expect alone.earned() is none and alone.open_questions() == [many]
}

test "an undecided set that ties with the earned one stays open only if it's listed first" {
  many = crates("many", 4, 500)
  one = crates("one", 1, 1000)
  expect assess_box_room([many, one], steps: 100).open_questions() == [many]
  expect assess_box_room([one, many], steps: 100).open_questions().is_empty()
}
