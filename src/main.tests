// These tests run the real main on a simulated machine.
import random
import server/scenarios { CommandResult, read_file, run_command, write_file }
import ./model { Layout, Place, World }
import ./printed { cells_of, rows_of }
import ./samples { back_bedroom, bedrooms, box_room }

const expected_files = embed "../test/expected/"

fn expected(name: Str) -> Text {
  (_, contents) = expected_files.first_where(file => file.0 == name) else panic("no such file")
  contents.utf8() else panic("the file is text")
}

// The room earns a description, and the report is this file in test/expected/.
fn success(name: Str) -> CommandResult { CommandResult { stdout: expected(name) } }

fn with_tool(scene: fn()) {
  files = [("back.json", back_bedroom), ("box.json", box_room), ("sets.json", bedrooms)]
  scenarios.run(main, autostart: false, files: files.map(x => (x.0, x.1.bytes)), scene)
}

test "a room that earns a description gets its evidence, and exits with 0" with scenarios {
  with_tool(() => {
    expect run_command("back.json sets.json") == success("back-bedroom.txt")
  })
}

test "a room that holds no set earns nothing, and exits with 1" with scenarios {
  with_tool(() => {
    stdout = """
      Box room: no description earned

      The floor is 4.09 m².
      Set                   Asks for  Result
      large double bedroom  10.63 m²  does not fit on a 20 mm grid with a 450 mm route
      double bedroom         7.91 m²  does not fit on a 20 mm grid with a 450 mm route
      single bedroom         4.63 m²  does not fit on a 20 mm grid with a 450 mm route

      """
    expect run_command("box.json sets.json --grid 20") == CommandResult { exit_code: 1, stdout }
  })
}

test "a search that runs out of steps is undecided, and exits with 3" with scenarios {
  with_tool(() => {
    stdout = """
      Back bedroom: undecided
      More steps are needed to decide on "large double bedroom".
      More steps are needed to decide on "double bedroom".
      More steps are needed to decide on "single bedroom".

      The floor is 10.18 m².
      Set                   Asks for  Result
      large double bedroom  10.63 m²  undecided after 1,000 steps
      double bedroom         7.91 m²  undecided after 1,000 steps
      single bedroom         4.63 m²  undecided after 1,000 steps

      """
    expect run_command("back.json sets.json --steps 1000") == CommandResult { exit_code: 3, stdout }
  })
}

test "a description is still earned while a better one is undecided" with scenarios {
  with_tool(() => {
    desk = `{"name": "Desk", "width": 1000, "depth": 500, "height": 750}`
    write_file(
      "offices.json",
      """
        \{"sets": [
          \{"description": "study", "items": [{desk}]},
          \{"description": "office", "items": [{desk}, {desk}, {desk}, {desk}]}
        ]}
        """,
    )
    result = run_command("back.json offices.json --steps 3000")
    expect result.exit_code == 3
    expect result.stdout.starts_with(
      "Back bedroom: study\nMore steps are needed to decide on \"office\".\n\n"
    )
  })
}

fn desks(description: Str, count: Size, width: Int = 1000) -> Text {
  desk: Text = "\{\"name\": \"Desk\", \"width\": {width}, \"depth\": 500, \"height\": 750}"
  "\{\"description\": \"{description}\", \"items\": [{List.filled(count, desk).join(", ")}]}"
}

test "whichever descriptions the sets share, just the better ones that differ are in doubt"
    with scenarios {
  names: List<Text> = ["study", "Study", "study 2"]
  (best, better, lesser) = (each(names), each(names), each(names))
  with_tool(() => {
    sets = [desks(lesser, 1, width: 900), desks("study", 1), desks(best, 5), desks(better, 4)]
    write_file("offices.json", "\{\"sets\": [{sets.join(", ")}]}")
    result = run_command("back.json offices.json --steps 3000")
    undecided: List<Text> = if best == better { [best] } else { [best, better] }
    doubts = undecided
      .filter(name => name != "study")
      .map(name => "More steps are needed to decide on \"{name}\".\n")
    expect result.stdout.starts_with("Back bedroom: study\n{doubts.join("")}\n")
    expect result.exit_code == if doubts.is_empty() { 0 } else { 3 }
    expect result.stdout.count("undecided after 3,000 steps\n") == 2
    expect result.stdout.count("fits\n") == 2
  })
}

test "a description that several undecided sets share is in doubt just once" with scenarios {
  with_tool(() => {
    listing = """
      \{"name": "Bedroom", "outline": [[0, 0], [3700, 0], [3700, 3500], [0, 3500]],
       "doors": [\{"hinge": [2600, 0], "latch": [3360, 0], "opens": "inward"}],
       "windows": [\{"from": [2200, 3500], "to": [3400, 3500], "sill": 900}],
       "radiators": [\{"from": [0, 1500], "to": [0, 2300], "depth": 80}]}
      """
    write_file("room.json", listing)
    write_file(
      "sets.json",
      bedrooms
        .replace("large double bedroom", "guest room")
        .replace("single bedroom", "guest room"),
    )
    stdout = """
      Bedroom: undecided
      More steps are needed to decide on "guest room".
      More steps are needed to decide on "double bedroom".

      The floor is 12.95 m².
      Set             Asks for  Result
      guest room      10.63 m²  undecided after 2 steps
      double bedroom   7.91 m²  undecided after 2 steps
      guest room       4.63 m²  undecided after 2 steps

      """
    expect run_command("room.json sets.json --steps 2") == CommandResult { exit_code: 3, stdout }
  })
}

fn refusal(message: Str) -> CommandResult {
  CommandResult { exit_code: 2, stderr: "bedfit: {message}\n" }
}

test "bad input is named, and exits with 2" with scenarios {
  with_tool(() => {
    expect run_command("x sets.json") == refusal(`"x": no such file or folder`)
    expect run_command("back.json sets.json --grid 0")
      == refusal("--grid must be 1 to 1000000 (see --help)")

    write_file("bad.json", back_bedroom.replace("[860, 0]", "[860, 5]"))
    expect run_command("bad.json sets.json")
      == refusal("bad.json: the door from [100, 0] to [860, 5] doesn't run along a wall")

    write_file("bad.json", bedrooms.replace(`"setback": 400`, `"setback": 4000`))
    expect run_command("back.json bad.json")
      == refusal(`bad.json: "sets[0].items[0]": the setback must be less than the item's depth`)
  })
}

test "--svg saves the plan, and an empty room replaces it when nothing is earned" with scenarios {
  with_tool(() => {
    expect run_command("back.json sets.json --svg plan.svg") == success("back-bedroom.txt")
    expect read_file("plan.svg") is some(furnished) and furnished.contains(">Double bed<")

    expect run_command("box.json sets.json --svg plan.svg").exit_code == 1
    expect read_file("plan.svg") is some(empty)
      and empty.contains(">Box room: no description earned<")
      and not empty.contains("bed<")
  })
}

test "the plan never overwrites an input, and exits with 4 if it can't be saved" with scenarios {
  with_tool(() => {
    for input in ["back.json", "sets.json"] {
      expect run_command("back.json sets.json --svg ./{input}")
        == refusal("--svg names one of the inputs")
    }

    expect read_file("back.json") == back_bedroom and read_file("sets.json") == bedrooms
    expect run_command("back.json sets.json --svg missing/plan.svg").exit_code == 4
  })
}

const bunk_room = """
  \{"description": "bunk room",
   "items": [\{"name": "Bunk bed", "width": 900, "depth": 1900, "height": 1600}]}
  """

// A partition comes down to y = 1200, `gap` from the left wall. The bunk bed only fits behind it.
fn write_attic(gap: Int = 500, side_door: Str = "", windows: Str = "", radiators: Str = "") {
  var doors: Text = """
    \{"hinge": [{gap + 960}, 0], "latch": [{gap + 200}, 0], "opens": "inward"}
    """
  if not side_door.is_empty() { doors += ", {side_door}" }
  write_file("sets.json", "\{\"sets\": [{bunk_room}]}")
  write_file(
    "attic.json",
    """
      \{"name": "Attic", "doors": [{doors}], "windows": [{windows}], "radiators": [{radiators}],
       "outline": [[0, 0], [{gap + 1000}, 0], [{gap + 1000}, 2700], [{gap + 100}, 2700],
         [{gap + 100}, 1200], [{gap}, 1200], [{gap}, 2700], [0, 2700]]}
      """,
  )
}

test "a partition shelters the floor behind it from a window's clearance" with scenarios {
  with_tool(() => {
    write_attic(windows: `{"from": [0, 1200], "to": [0, 2400], "sill": 900, "clearance": 800}`)
    expect run_command("attic.json sets.json") == success("attic-window.txt")
  })
}

test "a millimetre of window that's clear of the partition keeps its clearance" with scenarios {
  with_tool(() => {
    write_attic(windows: `{"from": [0, 1199], "to": [0, 2400], "sill": 900, "clearance": 800}`)
    stdout = """
      Attic: no description earned

      The floor is 3.90 m².
      Set        Asks for  Result
      bunk room   1.71 m²  does not fit on a 50 mm grid

      """
    expect run_command("attic.json sets.json") == CommandResult { exit_code: 1, stdout }
  })
}

test "a partition shelters the floor behind it from a door's landing" with scenarios {
  with_tool(() => {
    write_attic(gap: 400, side_door: `{"hinge": [0, 2400], "latch": [0, 1640], "opens": "sliding"}`)
    expect run_command("attic.json sets.json") == success("attic-landing.txt")
  })
}

test "a partition shelters the floor behind it from a door's swing" with scenarios {
  with_tool(() => {
    write_attic(gap: 600, side_door: `{"hinge": [0, 2400], "latch": [0, 1640], "opens": "inward"}`)
    expect run_command("attic.json sets.json") == success("attic-swing.txt")
  })
}

test "a radiator that overlaps a doorway by a millimetre is refused" with scenarios {
  with_tool(() => {
    write_attic(radiators: `{"from": [100, 0], "to": [701, 0], "depth": 100}`)
    expect run_command("attic.json sets.json")
      == refusal("attic.json: the radiator from [100, 0] to [701, 0] overlaps a doorway")
  })
}

test "a radiator that runs into the wall opposite, or right through it, is refused" with scenarios {
  depth = each(501, 700)
  with_tool(() => {
    write_attic(radiators: "\{\"from\": [0, 1500], \"to\": [0, 2100], \"depth\": {depth}}")
    expect run_command("attic.json sets.json")
      == refusal("attic.json: the radiator from [0, 1500] to [0, 2100] reaches outside the outline")
  })
}

test "a radiator may touch a door or a wall, or be under a window or in a swing" with scenarios {
  with_tool(() => {
    radiators = """
      \{"from": [100, 0], "to": [700, 0], "depth": 100},
      \{"from": [1500, 200], "to": [1500, 700], "depth": 100},
      \{"from": [0, 1500], "to": [0, 2100], "depth": 500}
      """
    write_attic(windows: `{"from": [0, 1200], "to": [0, 2400], "sill": 900}`, radiators: radiators)
    expect run_command("attic.json sets.json") == success("attic-radiators.txt")
  })
}

test "an undecided set casts no doubt on its own description, once that's earned" with scenarios {
  with_tool(() => {
    write_attic()
    lockers = List.filled_by(16, i => """
      \{"name": "Locker {i + 1}", "width": {400 + i}, "depth": 400, "height": 900}
      """)
    locker_room = "\{\"description\": \"bunk room\", \"items\": [{lockers.join(", ")}]}"
    write_file("both.json", "\{\"sets\": [{bunk_room}, {locker_room}]}")
    expect run_command("attic.json both.json --steps 100000") == success("attic-lockers.txt")
  })
}

const single_bed = """
  \{"name": "Bed", "width": 900, "depth": 1900, "height": 550,
   "space": \{"one_side": 600, "setback": 400}}
  """

fn wardrobe(width: Int, front: Int) -> Text {
  """
    \{"name": "Wardrobe", "width": {width}, "depth": 600, "height": 2000, "space": \{"front": {front}}}
    """
}

fn set_json(description: Str, route: Int?, items: [Text]) -> Text {
  field: Text = if route is some(width) { "\"route\": {width}, " } else { "" }
  "\{\"description\": \"{description}\", {field}\"items\": [{items.join(", ")}]}"
}

fn single_set(description: Str, route: Int?) -> Text {
  set_json(description, route, [single_bed, wardrobe(1200, 700)])
}

fn run_sets(room_json: Str, sets: [Text], options: Str = "") -> CommandResult {
  write_file("room.json", room_json)
  write_file("sets.json", "\{\"sets\": [{sets.join(", ")}]}")
  run_command("room.json sets.json {options}".trim())
}

const box_door = `{"hinge": [900, 0], "latch": [100, 0], "opens": "inward"}`

fn long_box_room(doors: Str = box_door) -> Text {
  """
    \{"name": "Box room", "outline": [[0, 0], [2100, 0], [2100, 3100], [0, 3100]], "doors": [{doors}],
     "windows": [\{"from": [900, 3100], "to": [1800, 3100], "sill": 900}],
     "radiators": [\{"from": [2100, 800], "to": [2100, 1400], "depth": 100}]}
    """
}

test "the search goes on past an arrangement that has no route" with scenarios {
  with_tool(() => {
    expect run_sets(long_box_room(), [single_set("single bedroom", 500)], "--grid 100")
      == success("box-route.txt")
  })
}

test "of sets that ask for the same floor, a wider route is more demanding" with scenarios {
  with_tool(() => {
    sets = [
      single_set("small bedroom", none),
      single_set("single bedroom", 500),
      single_set("roomy single bedroom", 501),
      set_json("guest room", 400, [single_bed]),
    ]
    expect run_sets(long_box_room(), sets, "--grid 100") == success("box-ranked.txt")
  })
}

// The second set's route is a millimetre wider than the first's.
fn dressing_rooms(route: Int, wardrobe_width: Int) -> List<Text> {
  items: List<Text> = [wardrobe(wardrobe_width, 600)]
  [set_json("dressing room", route, items), set_json("large dressing room", route + 1, items)]
}

test "a door that's narrower than the route is no obstacle" with scenarios {
  with_tool(() => {
    closet = """
      \{"name": "Closet", "outline": [[0, 0], [1200, 0], [1200, 1500], [0, 1500]],
       "doors": [\{"hinge": [250, 0], "latch": [936, 0], "opens": "inward"}],
       "windows": [], "radiators": []}
      """
    expect run_sets(closet, dressing_rooms(900, 1200)) == success("closet-route.txt")
  })
}

test "a walker that only overlaps part of a standing space hasn't reached it" with scenarios {
  with_tool(() => {
    lobby = """
      \{"name": "Lobby", "outline": [[0, 0], [1200, 0], [1200, 1000], [1000, 1000], [1000, 1900],
         [200, 1900], [200, 1000], [0, 1000]],
       "doors": [\{"hinge": [200, 0], "latch": [1000, 0], "opens": "inward"}],
       "windows": [], "radiators": []}
      """
    expect run_sets(lobby, dressing_rooms(800, 800)) == success("lobby-route.txt")
  })
}

// The bed can only lie across the room, between its two doors.
fn run_middle_room(width: Int, radiators: Str = "") -> CommandResult {
  listing = """
    \{"name": "Middle room", "outline": [[0, 0], [{width}, 0], [{width}, 3200], [0, 3200]],
     "doors": [\{"hinge": [800, 0], "latch": [1560, 0], "opens": "inward"},
       \{"hinge": [1560, 3200], "latch": [800, 3200], "opens": "sliding"}],
     "windows": [], "radiators": [{radiators}]}
    """
  run_sets(listing, [set_json("single bedroom", 450, [single_bed])])
}

fn parted(area: Str) -> CommandResult {
  stdout = """
    Middle room: no description earned

    The floor is {area} m².
    Set             Asks for  Result
    single bedroom   2.61 m²  does not fit on a 50 mm grid with a 450 mm route

    """
  CommandResult { exit_code: 1, stdout }
}

test "furniture may not part two doors" with scenarios {
  with_tool(() => {
    expect run_middle_room(2349) == parted("7.51")
    expect run_middle_room(2350).exit_code == 0
  })
}

test "a radiator narrows a route" with scenarios {
  with_tool(() => {
    radiator = `{"from": [2400, 600], "to": [2400, 2600], "depth": 51}`
    expect run_middle_room(2400, radiator) == parted("7.68")
    expect run_middle_room(2400, radiator.replace("51", "50")).exit_code == 0
  })
}

test "a room with no door is refused if any set has a route" with scenarios {
  with_tool(() => {
    sets = [single_set("small bedroom", none), set_json("guest room", 400, [single_bed])]
    expect run_sets(long_box_room(doors: ""), sets, "--svg plan.svg")
      == refusal(`room.json: the room has no door, but "guest room" needs a route from one`)
    expect read_file("plan.svg") is none
    expect run_sets(long_box_room(doors: ""), sets[..1]).exit_code == 0
  })
}

test "a route of no width is refused" with scenarios {
  with_tool(() => {
    expect run_sets(long_box_room(), [single_set("single bedroom", 0)])
      == refusal(`sets.json: "sets[0].route": must be 1 to 1000000`)
  })
}

const narrow_room = """
  \{"name": "Narrow room", "outline": [[0, 0], [1600, 0], [1600, 2800], [0, 2800]],
   "doors": [\{"hinge": [100, 0], "latch": [860, 0], "opens": "inward"}],
   "windows": [], "radiators": [\{"from": [0, 1200], "to": [0, 1800], "depth": 80}]}
  """

// There's a side table for each value of `beside`.
fn bed_and_tables(besides: [Str]) -> Text {
  var items: List<Text> = [
    """
      \{"name": "Bed", "width": 915, "depth": 1900, "height": 550,
       "space": \{"other_side": 600, "setback": 400}}
      """,
  ]
  for beside in besides {
    items.push("""
      \{"name": "Side table", "width": 400, "depth": 400, "height": 550, "beside": {beside}}
      """)
  }

  set_json("single bedroom", none, items)
}

test "beside has to be the number of an earlier item" with scenarios {
  with_tool(() => {
    for number in ["2", "3", "4", "0", "-1", "9223372036854775807", "-9223372036854775808"] {
      expect run_sets(narrow_room, [bed_and_tables([number, "null"])])
        == refusal(`sets.json: "sets[0]": beside must be the number of an earlier item`)
    }

    for value in ["1.5", "1e30", `"1"`, "true", "[1]"] {
      result = run_sets(narrow_room, [bed_and_tables([value])])
      expect result.exit_code == 2 and result.stdout == "" and result.stderr.contains("beside")
    }
  })
}

test "an item can't be beside one that has a beside, or that already has two" with scenarios {
  with_tool(() => {
    expect run_sets(narrow_room, [bed_and_tables(["1", "2"])])
      == refusal(`sets.json: "sets[0]": an item can't be beside one that has a beside of its own`)
    expect run_sets(narrow_room, [bed_and_tables(["1", "1", "1"])])
      == refusal(`sets.json: "sets[0]": no more than two items can be beside the same one`)
  })
}

test "an item moves to the side with more standing space, even off the grid" with scenarios {
  with_tool(() => {
    expect run_sets(narrow_room, [bed_and_tables(["1"])], "--grid 100")
      == success("narrow-beside.txt")
  })
}

test "where both sides are the same, the first item takes the lower one" with scenarios {
  with_tool(() => {
    guest_room = """
      \{"name": "Guest room", "outline": [[0, 0], [3300, 0], [3300, 2350], [0, 2350]],
       "doors": [\{"hinge": [3300, 100], "latch": [3300, 860], "opens": "inward"}],
       "windows": [], "radiators": []}
      """
    items = """
      \{"name": "Bed", "width": 1350, "depth": 1900, "height": 550,
       "space": \{"front": 600, "one_side": 500, "other_side": 500, "setback": 400}},
      \{"name": "Cabinet", "width": 450, "depth": 400, "height": 600, "beside": 1},
      \{"name": "Side table", "width": 350, "depth": 350, "height": 550, "beside": 1}
      """
    expect run_sets(guest_room, [set_json("double bedroom", 450, [items])])
      == success("guest-beside.txt")
  })
}

test "a moved item's one_side is the side away from its host" with scenarios {
  with_tool(() => {
    spare_room = """
      \{"name": "Spare room", "outline": [[0, 0], [1800, 0], [1800, 3300], [0, 3300]],
       "doors": [\{"hinge": [100, 0], "latch": [860, 0], "opens": "inward"}],
       "windows": [\{"from": [450, 3300], "to": [1350, 3300], "sill": 900}], "radiators": []}
      """
    items = """
      \{"name": "Bed", "width": 915, "depth": 1900, "height": 550,
       "space": \{"front": 450, "one_side": 750, "setback": 400}},
      \{"name": "Cabinet", "width": 380, "depth": 400, "height": 600,
       "space": \{"front": 500, "one_side": 300}, "beside": 2}
      """
    expect run_sets(spare_room, [set_json("single bedroom", 450, [wardrobe(900, 700), items])])
      == success("spare-beside.txt")
  })
}

test "beside asks for no more floor, in a set that doesn't fit" with scenarios {
  with_tool(() => {
    side_table = `{"name": "Side table", "width": 400, "depth": 400, "height": 550, "beside": 1}`
    items: Text = """
      \{"name": "Double bed", "width": 1350, "depth": 1900, "height": 550,
       "space": \{"front": 600, "one_side": 750, "other_side": 450, "setback": 400}},
      {side_table}, {side_table}, {wardrobe(1200, 700)},
      \{"name": "Drawers", "width": 750, "depth": 450, "height": 800, "space": \{"front": 700}}
      """
    stdout = """
      Box room: no description earned

      The floor is 4.09 m².
      Set             Asks for  Result
      double bedroom   7.91 m²  does not fit on a 50 mm grid with a 450 mm route

      """
    expect run_sets(box_room, [set_json("double bedroom", 450, [items])])
      == CommandResult { exit_code: 1, stdout }
  })
}

// A wall stands out from the bottom of the room, from x = 1300 to `face`.
fn write_divided_room(face: Int, doors: [Text] = [], windows: Str = "") {
  entrance: List<Text> = [`{"hinge": [100, 0], "latch": [860, 0], "opens": "inward"}`]
  write_file(
    "room.json",
    """
      \{"name": "Bedroom", "doors": [{(entrance + doors).join(", ")}], "windows": [{windows}],
       "radiators": [], "outline": [[0, 0], [1300, 0], [1300, 2000], [{face}, 2000], [{face}, 0],
         [4500, 0], [4500, 3500], [0, 3500]]}
      """,
  )
}

fn door_at(x: Int, opens: Str) -> Text {
  "\{\"hinge\": [{x}, 900], \"latch\": [{x}, 1660], \"opens\": \"{opens}\"}"
}

test "a door in a partition has to be listed on both faces" with scenarios {
  with_tool(() => {
    write_divided_room(1400, [door_at(1400, "outward")])
    message = "room.json: the door from [1400, 900] to [1400, 1660] is in a partition, so list it "
      + `on the other face too, as "inward", with hinge opposite hinge and latch opposite latch`
    expect run_command("room.json sets.json --svg plan.svg") == refusal(message)
    expect read_file("plan.svg") is none

    write_divided_room(1400, [door_at(1400, "outward"), door_at(1300, "inward")])
    expect run_command("room.json sets.json") == success("partition-door.txt")
  })
}

const partition_window = `{"from": [1600, 900], "to": [1600, 1660], "sill": 900}`

test "a wall of 300 mm is a partition, and one of 301 isn't" with scenarios {
  with_tool(() => {
    write_divided_room(1600, windows: partition_window)
    message = "room.json: the window from [1600, 900] to [1600, 1660] is in a partition, so list "
      + "it on the other face too, with its ends straight opposite"
    expect run_command("room.json sets.json") == refusal(message)

    write_divided_room(1601, [door_at(1601, "sliding")])
    expect run_command("room.json sets.json") == success("thick-wall-door.txt")
  })
}

test "any other refusal comes before one about a partition" with scenarios {
  with_tool(() => {
    write_divided_room(1600, windows: partition_window)
    listing = read_file("room.json") else panic("it was just written")
    expect run_command("room.json x") == refusal(`"x": no such file or folder`)
    expect run_command("room.json sets.json --svg room.json")
      == refusal("--svg names one of the inputs")
    expect run_sets(listing, []).stderr.contains("there must be at least one set")

    sets = [single_set("single bedroom", 450)]
    no_door = listing.replace(`{"hinge": [100, 0], "latch": [860, 0], "opens": "inward"}`, "")
    expect run_sets(no_door, sets).stderr.contains("the room has no door")
    radiator = `"radiators": [{"from": [0, 0], "to": [500, 0], "depth": 100}]`
    expect run_sets(listing.replace(`"radiators": []`, radiator), sets).stderr.contains("a doorway")
  })
}

test "the sketch shows a radiator that a bed stands against" with scenarios {
  with_tool(() => {
    listing = """
      \{"name": "Bedroom", "outline": [[0, 0], [2250, 0], [2250, 3220], [0, 3220]],
       "doors": [\{"hinge": [0, 2090], "latch": [0, 2850], "opens": "inward"}],
       "windows": [\{"from": [0, 390], "to": [0, 1590], "sill": 900}],
       "radiators": [\{"from": [670, 0], "to": [1470, 0], "depth": 100}]}
      """
    write_file("room.json", listing)
    expect run_command("room.json sets.json") == success("bed-by-radiator.txt")
  })
}

// How many of the world's things the largest set that fits has.
fn most_that_fit(world: World) -> Size {
  places = world.places()
  List.filled_by(places.size, i => i + 1).count(count => world.can_furnish(places[..count]))
}

fn square_metres(world: World, tiles: Int) -> Text {
  hundredths = tiles * world.tile_size * world.tile_size / 10_000
  "{(F64(hundredths) / 100.0).to_fixed(2)} m²"
}

// Checks all that a report says of each set, and returns how many things were placed.
fn expect_true_verdict(world: World, result: CommandResult) -> Size {
  lines = result.stdout.lines()
  expect lines.has("The floor is {square_metres(world, world.floor.size)}.")

  most = most_that_fit(world)
  route: Text = if world.route_width() is some(width) { " with a {width} mm route" } else { "" }
  var placed = 0, in_doubt = List<Text>()
  for count in reverse 1..world.things.size + 1 {
    row = lines.first_where(line => line.starts_with("room for {count} ")) else ""
    [_, asks_for, outcome] = cells_of(row) else panic("every set has a row")
    expect asks_for == square_metres(world, world.things[..count].sum(thing => thing.tile_count()))
    if outcome.starts_with("undecided after") {
      if placed == 0 {
        in_doubt.push("More steps are needed to decide on \"room for {count}\".")
      }
    } else if count <= most {
      expect outcome == "fits{route}"
      placed = max(placed, count)
    } else {
      expect outcome == "does not fit on a {world.grid_size()} mm grid{route}"
    }
  }

  fallback = if in_doubt.is_empty() { "no description earned" } else { "undecided" }
  expect lines[0] == if placed > 0 { "Model: room for {placed}" } else { "Model: {fallback}" }
  expect lines[1..].filter(line => line.starts_with("More")).join("\n") == in_doubt.join("\n")
  expect result.exit_code == if not in_doubt.is_empty() { 3 } else if placed > 0 { 0 } else { 1 }
  expect result.exit_code == 3 or placed == most
  placed
}

fn expect_true_measurements(world: World, report: Str, placed: Size) {
  rows = rows_of(report)
  expect rows.size == placed
  for i, row in rows {
    thing = world.things[i]
    size = "{thing.width * world.tile_size} x {thing.depth * world.tile_size} x {thing.height}"
    expect row.cells[..3] == ["{i + 1}", "Thing {i + 1}", size]
  }

  expect rows.is_empty() or world.allows(places_in(world, report))
}

fn places_in(world: World, report: Str) -> List<Place> {
  rows_of(report)
    .map(row => world.place_of(row.body, row.spaces.map(space => space.rect), row.facing))
}

fn run_world(world: World, steps: Int) -> CommandResult {
  write_file("room.json", world.room_json())
  write_file("sets.json", world.sets_json())
  run_command("room.json sets.json --grid {world.grid_size()} --steps {steps}")
}

test "in random rooms, the verdict is true and the printed measurements keep every rule"
    with scenarios {
  set_time_limit(120s)
  (layout, has_route) = (each(Layout.all), each(false, true))
  var rng = random.new(each(200..204)), exit_codes = Set<Int>()
  with_tool(
    () => for _ in 0..100 {
      world = if has_route {
        World.random_with_route(layout, edit rng)
      } else {
        World.random(layout, edit rng)
      }

      steps = if rng.below(3) == 0 { rng.below(2000) } else { 100_000_000 }
      result = run_world(world, steps)
      expect_true_measurements(world, result.stdout, expect_true_verdict(world, result))
      expect result.exit_code != 3 or steps < 2000
      exit_codes.add(result.exit_code)
    }
  )

  expect exit_codes == Set.of([0, 1, 3])
}

test "in random rooms, beside changes no result, and moves just what the model does"
    with scenarios {
  set_time_limit(120s)
  (layout, has_route) = (each(Layout.all), each(false, true))
  var rng = random.new(each(1000..1002)), moved = 0, stayed = 0
  with_tool(
    () => for _ in 0..250 {
      world = World.random_with_beside(layout, has_route, edit rng)
      steps = if rng.below(3) == 0 { rng.below(5000) } else { 1_000_000 }
      (before, after) = (run_world(world.without_beside(), steps), run_world(world, steps))
      expect after.exit_code == before.exit_code and after.stderr == ""
      expect after.stdout.cut_text("←").0 == before.stdout.cut_text("←").0

      (found, shown) = (places_in(world, before.stdout), places_in(world, after.stdout))
      expect found.is_empty() or world.tidied(found) == shown
      for i, place in shown {
        if place != found[i] { moved += 1 } else if world.things[i].host is not none { stayed += 1 }
      }
    }
  )

  expect moved >= 10 and stayed >= 10
}
