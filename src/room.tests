import random
import ./model/files { room_file }
import ./model/generator { Layout, random_radiator, random_world }
import ./model/rules as model_rules
import ./outline { OutlineError }
import ./samples { rect }

const listing = """
  \{
    "name": "Back room",
    "outline": [[0, 0], [3000, 0], [3000, 2500], [0, 2500]],
    "doors": [\{"hinge": [2900, 0], "latch": [1900, 0], "opens": "inward"}],
    "windows": [\{"from": [1000, 2500], "to": [2000, 2500], "sill": 900}],
    "radiators": [\{"from": [0, 1000], "to": [0, 1800], "depth": 100}]
  }
  """

test "a radiator stands out from its wall into the room" {
  expect read(listing).radiators[0].body() == rect(0, 1000, 100, 1800)
}

test "an inward door sweeps a quarter circle from its hinge" {
  door = read(listing).doors[0]

  // The nearest corner of this one is 600 across and 800 forward, so exactly on the arc.
  expect not door.is_obstructed_by(rect(1000, 800, 2300, 2000))
  expect door.is_obstructed_by(rect(1000, 799, 2300, 2000))
  expect door.is_obstructed_by(rect(1000, 800, 2301, 2000))
  expect not door.is_obstructed_by(rect(1000, 0, 1900, 500))
  expect door.is_obstructed_by(rect(1000, 0, 1901, 500))
  expect not door.is_obstructed_by(rect(2900, 0, 3000, 500))
}

test "any other door keeps a landing clear" {
  door = read(listing.replace("inward", each("outward", "sliding"))).doors[0]
  expect door.is_obstructed_by(rect(1000, 599, 1901, 2000))
  expect not door.is_obstructed_by(rect(1000, 600, 3000, 2000))
}

test "a window is blocked by what's above its sill and within its clearance" {
  window = read(listing).windows[0]
  expect window.is_blocked_by(rect(0, 0, 1001, 1901), 901)
  expect not window.is_blocked_by(rect(0, 0, 1001, 1901), 900)
  expect not window.is_blocked_by(rect(0, 0, 1000, 2500), 2000)
  expect not window.is_blocked_by(rect(0, 0, 3000, 1900), 2000)
}

test "a fixture has to run along one wall" {
  latch = each("[1900, 1]", "[2900, 0]", "[3001, 0]", "[3000, 700]")
  expect read(listing.replace("[1900, 0]", latch)) fails NotOnAWall { kind: "door", .. }
}

test "mistakes in the file are refused" {
  expect read(listing.replace("sill", "cill")) fails json.Error { .. }
  expect read(listing.replace("\"depth\": 100", "\"depth\": 0")) fails json.Error { .. }
  expect read(listing.replace("[0, 0]", "[-500001, 0]")) fails json.Error { .. }
  expect read(listing.replace("Back room", `\u001b[2J`)) fails json.Error { path: "name", .. }
  expect read(listing.replace("[0, 0]", "[1, 0]")) fails OutlineError.slanted(_, _)
}

test "a fixture faces into the room on any wall, whichever end is listed first" {
  (from, to, body) = each(
    ("[0, 0]", "[30, 0]", rect(0, 0, 30, 1)),
    ("[30, 0]", "[30, 10]", rect(29, 0, 30, 10)),
    ("[30, 10]", "[10, 10]", rect(10, 9, 30, 10)),
    ("[10, 10]", "[10, 20]", rect(9, 10, 10, 20)),
    ("[10, 20]", "[0, 20]", rect(0, 19, 10, 20)),
    ("[0, 20]", "[0, 0]", rect(0, 0, 1, 20)),
  )
  (first, second) = each((from, to), (to, from))
  corners = ["[0, 0]", "[30, 0]", "[30, 10]", "[10, 10]", "[10, 20]", "[0, 20]"]
  outline = if each(true, false) { corners.reversed().join(", ") } else { corners.join(", ") }
  room = read("""
    \{"name": "L", "outline": [{outline}], "doors": [], "windows": [],
     "radiators": [\{"from": {first}, "to": {second}, "depth": 1}]}
    """)
  expect room.radiators[0].body() == body
}

fn complaint_about(source: Str) -> Text? {
  _ = read(source) catch e { return "{e}" }
  none
}

test "in random rooms, just the radiators that can't exist are refused, each for its own fault" {
  layout = each(Layout.all)
  var rng = random.new(800), faults = Map<Text, Int>()
  for _ in 0..500 {
    var world = random_world(edit rng, layout)
    radiator = random_radiator(world, 5, edit rng)
    world.radiators.push(radiator)
    fault = if model_rules.is_across_door(world, radiator) {
      "overlaps a doorway"
    } else if model_rules.sticks_out(world, radiator) {
      "reaches outside the outline"
    } else {
      ""
    }

    complaint = complaint_about(room_file(world))
    if fault.is_empty() {
      expect complaint is none
    } else {
      stretch = world.stretch(radiator.site)
      expect complaint == "the radiator from {stretch.start} to {stretch.end} {fault}"
    }

    faults.increment(fault)
  }

  expect faults.size == 3 and faults.values().all(count => count >= 25)
}
