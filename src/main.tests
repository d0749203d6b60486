// These tests run the real main on a simulated machine.
import random
import server/scenarios { CommandResult, read_file, run_command, write_file }
import ./listings {
  door_json, radiator_json, rectangle, room_json, set_json, sets_json, window_json,
}
import ./model/files { room_file, sets_file }
import ./model/generator { Layout, random_world }
import ./model/rules as model_rules { Place }
import ./model/world { World }
import ./printed { cells_of, rows_of }
import ./samples {
  back_bedroom, bedrooms, box_room, divided_outline, dividing_door, entrance, large_bedroom,
}

// ---- Running the tool ----

fn with_tool(scene: fn()) { scenarios.run(main, autostart: false, scene: scene) }

// Saves the two files as room.json and sets.json, and runs the tool on them.
fn run_on(listing: Str, sets: Str, options: Str = "") -> CommandResult {
  write_file("room.json", listing)
  write_file("sets.json", sets)
  run_command("room.json sets.json {options}".trim())
}

const expected_files = embed "../test/expected/"

fn expected(name: Str) -> Text {
  (_, contents) = expected_files.first_where(file => file.0 == name) else panic("no such file")
  contents.utf8() else panic("the file is text")
}

// The room earns a description, and the report is this file in test/expected/.
fn success(name: Str) -> CommandResult { CommandResult { stdout: expected(name) } }

fn refusal(message: Str) -> CommandResult {
  CommandResult { exit_code: 2, stderr: "bedfit: {message}\n" }
}

// ---- Rooms and furniture for several sections ----

// A partition comes down to y = 1200, `gap` from the left wall. The bunk bed only fits behind it.
fn attic(
  gap: Int = 500,
  side_doors: [Text] = [],
  windows: [Text] = [],
  radiators: [Text] = [],
) -> Text {
  partition = [(gap + 100, 2700), (gap + 100, 1200), (gap, 1200), (gap, 2700)]
  outline = rectangle(gap + 1000, 2700)[..3] + partition + [(0, 2700)]
  doors: List<Text> = [door_json((gap + 960, 0), (gap + 200, 0))]
  room_json("Attic", outline, doors + side_doors, windows, radiators)
}

const nook = room_json(
  "Nook",
  rectangle(1200, 1500),
  [door_json((250, 0), (936, 0))],
  [window_json((300, 1500), (900, 1500))],
)

const box_door = door_json((900, 0), (100, 0))

fn long_box_room(doors: [Text] = [box_door]) -> Text {
  room_json(
    "Box room",
    rectangle(2100, 3100),
    doors,
    [window_json((900, 3100), (1800, 3100))],
    [radiator_json((2100, 800), (2100, 1400), 100)],
  )
}

const narrow_room = room_json("Narrow room", rectangle(1600, 2800), [entrance], radiators: [
  radiator_json((0, 1200), (0, 1800), 80),
])

const bunk_bed = `{"name": "Bunk bed", "width": 900, "depth": 1900, "height": 1600}`
const bunk_room = set_json("bunk room", [bunk_bed])

const single_bed = """
  \{"name": "Bed", "width": 900, "depth": 1900, "height": 550,
   "space": \{"one_side": 600, "setback": 400}}
  """

fn wardrobe(width: Int, front: Int) -> Text {
  """
    \{"name": "Wardrobe", "width": {width}, "depth": 600, "height": 2000, "space": \{"front": {front}}}
    """
}

fn single_set(description: Str, route: Int?) -> Text {
  set_json(description, [single_bed, wardrobe(1200, 700)], route)
}

// Three sets of one chest each, which differ only in its height.
fn chests() -> Text {
  heights = [("store", 901), ("linen room", 900), ("dressing room", 800)]
  sets_json(heights.map(((description, height)) => {
    chest: Text = """
      \{"name": "Chest", "width": 1200, "depth": 600, "height": {height}, "space": \{"front": 600}}
      """
    set_json(description, [chest])
  }))
}

// There's a side table for each value of `beside`.
fn bed_and_tables(besides: [Str]) -> Text {
  var items: List<Text> = [
    """
      \{"name": "Bed", "width": 915, "depth": 1900, "height": 550,
       "space": \{"other_side": 600, "setback": 400}}
      """,
  ]
  for beside in besides {
    items.push("""
      \{"name": "Side table", "width": 400, "depth": 400, "height": 550, "beside": {beside}}
      """)
  }

  set_json("single bedroom", items)
}

// ---- The verdict ----

test "a room that earns a description gets its evidence, and exits with 0" with scenarios {
  with_tool(() => {
    expect run_on(back_bedroom, bedrooms) == success("back-bedroom.txt")
  })
}

test "a room that holds no set earns nothing, and exits with 1" with scenarios {
  with_tool(() => {
    stdout = """
      Box room: no description earned

      The floor is 4.09 m².
      Set                   Asks for  Result
      large double bedroom  10.63 m²  does not fit on a 20 mm grid with a 450 mm route
      double bedroom         7.91 m²  does not fit on a 20 mm grid with a 450 mm route
      single bedroom         4.63 m²  does not fit on a 20 mm grid with a 450 mm route

      """
    expect run_on(box_room, bedrooms, "--grid 20") == CommandResult { exit_code: 1, stdout }
  })
}

test "an item may be as high as the sill, and a tie goes to the set listed first" with scenarios {
  with_tool(() => { expect run_on(nook, chests()) == success("nook-sill.txt") })
}

test "of sets that ask for the same floor, a wider route is more demanding" with scenarios {
  with_tool(() => {
    sets = [
      single_set("small bedroom", none),
      single_set("single bedroom", 500),
      single_set("roomy single bedroom", 501),
      set_json("guest room", [single_bed], route: 400),
    ]
    expect run_on(long_box_room(), sets_json(sets), "--grid 100") == success("box-ranked.txt")
  })
}

// ---- Running out of steps ----

test "a search that runs out of steps is undecided, and exits with 3" with scenarios {
  with_tool(() => {
    stdout = """
      Back bedroom: undecided
      More steps are needed to decide on "large double bedroom".
      More steps are needed to decide on "double bedroom".
      More steps are needed to decide on "single bedroom".

      The floor is 10.18 m².
      Set                   Asks for  Result
      large double bedroom  10.63 m²  undecided after 1,000 steps
      double bedroom         7.91 m²  undecided after 1,000 steps
      single bedroom         4.63 m²  undecided after 1,000 steps

      """
    expect run_on(back_bedroom, bedrooms, "--steps 1000") == CommandResult { exit_code: 3, stdout }
  })
}

fn desks(description: Str, count: Size, width: Int = 1000) -> Text {
  desk: Text = "\{\"name\": \"Desk\", \"width\": {width}, \"depth\": 500, \"height\": 750}"
  set_json(description, List.filled(count, desk))
}

test "a description is still earned while a better one is undecided" with scenarios {
  with_tool(() => {
    sets = sets_json([desks("study", 1), desks("office", 4)])
    result = run_on(back_bedroom, sets, "--steps 3000")
    expect result.exit_code == 3
    expect result.stdout.starts_with(
      "Back bedroom: study\nMore steps are needed to decide on \"office\".\n\n"
    )
  })
}

test "whichever descriptions the sets share, just the better ones that differ are in doubt"
    with scenarios {
  names: List<Text> = ["study", "Study", "study 2"]
  (best, better, lesser) = (each(names), each(names), each(names))
  with_tool(() => {
    sets = [desks(lesser, 1, width: 900), desks("study", 1), desks(best, 5), desks(better, 4)]
    result = run_on(back_bedroom, sets_json(sets), "--steps 3000")
    undecided: List<Text> = if best == better { [best] } else { [best, better] }
    doubts = undecided
      .filter(name => name != "study")
      .map(name => "More steps are needed to decide on \"{name}\".\n")
    expect result.stdout.starts_with("Back bedroom: study\n{doubts.join("")}\n")
    expect result.exit_code == if doubts.is_empty() { 0 } else { 3 }
    expect result.stdout.count("undecided after 3,000 steps\n") == 2
    expect result.stdout.count("fits\n") == 2
  })
}

test "a description that several undecided sets share is in doubt just once" with scenarios {
  with_tool(() => {
    sets =
      bedrooms.replace("large double bedroom", "guest room").replace("single bedroom", "guest room")
    stdout = """
      Bedroom: undecided
      More steps are needed to decide on "guest room".
      More steps are needed to decide on "double bedroom".

      The floor is 12.95 m².
      Set             Asks for  Result
      guest room      10.63 m²  undecided after 2 steps
      double bedroom   7.91 m²  undecided after 2 steps
      guest room       4.63 m²  undecided after 2 steps

      """
    expect run_on(large_bedroom, sets, "--steps 2") == CommandResult { exit_code: 3, stdout }
  })
}

// In the attic, this set is still undecided after 100,000 steps.
fn lockers(description: Str) -> Text {
  items = List.filled_by(16, i => """
    \{"name": "Locker {i + 1}", "width": {400 + i}, "depth": 400, "height": 900}
    """)
  set_json(description, items)
}

test "the report gives the evidence for a lesser description, while it's in doubt" with scenarios {
  with_tool(() => {
    expect run_on(attic(), sets_json([bunk_room, lockers("locker room")]), "--steps 100000")
      == CommandResult { exit_code: 3, stdout: expected("attic-undecided.txt") }
  })
}

test "an undecided set casts no doubt on its own description, once that's earned" with scenarios {
  with_tool(() => {
    expect run_on(attic(), sets_json([bunk_room, lockers("bunk room")]), "--steps 100000")
      == success("attic-lockers.txt")
  })
}

// ---- Walls, doors, windows and radiators ----

test "an outline may go clockwise with spare corners, and a bed may lie sideways" with scenarios {
  with_tool(() => {
    outline = [
      (0, -1300),
      (-800, -1300),
      (-800, 1305),
      (-800, 1305),
      (800, 1305),
      (800, -1300),
      (0, -1300),
    ]
    door = door_json((-400, -1300), (360, -1300), "outward")
    radiators = [
      radiator_json((-800, 1305), (800, 1305), 105),
      radiator_json((800, 900), (800, 1200), 100),
    ]
    bed = """
      \{"name": "Bed", "width": 900, "depth": 1900, "height": 550, "sideways": true,
       "space": \{"one_side": 700, "setback": 400}}
      """
    cabin = room_json("Cabin", outline, [door], radiators: radiators)
    expect run_on(cabin, sets_json([set_json("single bedroom", [bed])]))
      == success("cabin-sideways.txt")
  })
}

test "a partition shelters the floor behind it from a window's clearance" with scenarios {
  with_tool(() => {
    listing = attic(windows: [window_json((0, 1200), (0, 2400), clearance: 800)])
    expect run_on(listing, sets_json([bunk_room])) == success("attic-window.txt")
  })
}

test "a millimetre of window that's clear of the partition keeps its clearance" with scenarios {
  with_tool(() => {
    listing = attic(windows: [window_json((0, 1199), (0, 2400), clearance: 800)])
    stdout = """
      Attic: no description earned

      The floor is 3.90 m².
      Set        Asks for  Result
      bunk room   1.71 m²  does not fit on a 50 mm grid

      """
    expect run_on(listing, sets_json([bunk_room])) == CommandResult { exit_code: 1, stdout }
  })
}

test "a partition shelters the floor behind it from a door's landing" with scenarios {
  with_tool(() => {
    listing = attic(gap: 400, side_doors: [door_json((0, 2400), (0, 1640), "sliding")])
    expect run_on(listing, sets_json([bunk_room])) == success("attic-landing.txt")
  })
}

test "a partition shelters the floor behind it from a door's swing" with scenarios {
  with_tool(() => {
    listing = attic(gap: 600, side_doors: [door_json((0, 2400), (0, 1640))])
    expect run_on(listing, sets_json([bunk_room])) == success("attic-swing.txt")
  })
}

test "a radiator may touch a door or a wall, or be under a window or in a swing" with scenarios {
  with_tool(() => {
    radiators = [
      radiator_json((100, 0), (700, 0), 100),
      radiator_json((1500, 200), (1500, 700), 100),
      radiator_json((0, 1500), (0, 2100), 500),
    ]
    listing = attic(windows: [window_json((0, 1200), (0, 2400))], radiators: radiators)
    expect run_on(listing, sets_json([bunk_room])) == success("attic-radiators.txt")
  })
}

// ---- Doors and windows in partitions ----

fn divided_room(face: Int, doors: [Text], windows: [Text] = [], radiators: [Text] = []) -> Text {
  room_json("Bedroom", divided_outline(face), doors, windows, radiators)
}

const lone_door_message =
  "room.json: the door from [1400, 900] to [1400, 1660] is in a partition, so list it "
    + `on the other face too, as "inward", with hinge opposite hinge and latch opposite latch`

test "a door in a partition has to be listed on both faces" with scenarios {
  with_tool(() => {
    one_face = divided_room(1400, [entrance, dividing_door(1400, "outward")])
    expect run_on(one_face, bedrooms, "--svg plan.svg") == refusal(lone_door_message)
    expect read_file("plan.svg") is none

    both_faces =
      divided_room(1400, [entrance, dividing_door(1400, "outward"), dividing_door(1300, "inward")])
    expect run_on(both_faces, bedrooms) == success("partition-door.txt")
  })
}

test "a sliding door and a window keep both sides of a partition clear" with scenarios {
  with_tool(() => {
    outline = [
      (0, 0),
      (1300, 0),
      (1300, 2400),
      (1400, 2400),
      (1400, 0),
      (3500, 0),
      (3500, 3200),
      (0, 3200),
    ]
    doors = [
      entrance,
      door_json((1300, 1500), (1300, 2260), "sliding"),
      door_json((1400, 1500), (1400, 2260), "sliding"),
    ]
    windows = [
      window_json((1300, 200), (1300, 1000)),
      window_json((1400, 1000), (1400, 200), sill: 1200, clearance: 300),
    ]
    items = """
      \{"name": "Single bed", "width": 900, "depth": 1900, "height": 550, "sideways": true,
       "space": \{"one_side": 750, "setback": 400}},
      \{"name": "Side table", "width": 400, "depth": 400, "height": 550, "beside": 1},
      {wardrobe(600, 700)},
      \{"name": "Drawers", "width": 750, "depth": 450, "height": 800, "space": \{"front": 700}}
      """
    listing = room_json("Divided room", outline, doors, windows)
    sets = sets_json([set_json("single bedroom", [items], route: 450)])
    expect run_on(listing, sets, "--grid 100 --svg plan.svg") == success("partition-sliding.txt")
    expect read_file("plan.svg") == expected("partition-sliding.svg")
  })
}

test "a door that's only partly in a partition is refused" with scenarios {
  with_tool(() => {
    outline = [(0, 1000), (1300, 1000)] + divided_outline(1400)[2..]
    doors = [dividing_door(1400, "outward"), door_json((1300, 1000), (1300, 1660))]
    expect run_on(room_json("Stepped room", outline, doors), chests()) == refusal(lone_door_message)
  })
}

const partition_window = window_json((1600, 900), (1600, 1660))

test "a wall of 300 mm is a partition, and one of 301 isn't" with scenarios {
  with_tool(() => {
    thin = divided_room(1600, [entrance], [partition_window])
    message = "room.json: the window from [1600, 900] to [1600, 1660] is in a partition, so list "
      + "it on the other face too, with its ends straight opposite"
    expect run_on(thin, bedrooms) == refusal(message)

    thick = divided_room(1601, [entrance, dividing_door(1601, "sliding")])
    expect run_on(thick, bedrooms) == success("thick-wall-door.txt")
  })
}

test "any other refusal comes before one about a partition" with scenarios {
  with_tool(() => {
    listing = divided_room(1600, [entrance], [partition_window])
    expect run_on(listing, bedrooms, "--svg room.json") == refusal("--svg names one of the inputs")
    expect run_command("room.json x") == refusal(`"x": no such file or folder`)
    expect run_on(listing, sets_json([])).stderr.contains("there must be at least one set")

    no_door = divided_room(1600, [], [partition_window])
    expect run_on(no_door, bedrooms).stderr.contains("the room has no door")

    blocked =
      divided_room(1600, [entrance], [partition_window], [radiator_json((0, 0), (500, 0), 100)])
    expect run_on(blocked, bedrooms).stderr.contains("a doorway")
  })
}

// ---- Walking routes ----

test "the search goes on past an arrangement that has no route" with scenarios {
  with_tool(() => {
    expect run_on(long_box_room(), sets_json([single_set("single bedroom", 500)]), "--grid 100")
      == success("box-route.txt")
  })
}

// The second set's route is a millimetre wider than the first's.
fn dressing_rooms(route: Int, wardrobe_width: Int) -> List<Text> {
  items: List<Text> = [wardrobe(wardrobe_width, 600)]
  [set_json("dressing room", items, route), set_json("large dressing room", items, route + 1)]
}

test "a door that's narrower than the route is no obstacle" with scenarios {
  with_tool(() => {
    closet = room_json("Closet", rectangle(1200, 1500), [door_json((250, 0), (936, 0))])
    expect run_on(closet, sets_json(dressing_rooms(900, 1200))) == success("closet-route.txt")
  })
}

test "a walker that only overlaps part of a standing space hasn't reached it" with scenarios {
  with_tool(() => {
    alcove = [(1000, 1000), (1000, 1900), (200, 1900), (200, 1000)]
    outline = rectangle(1200, 1000)[..3] + alcove + [(0, 1000)]
    lobby = room_json("Lobby", outline, [door_json((200, 0), (1000, 0))])
    expect run_on(lobby, sets_json(dressing_rooms(800, 800))) == success("lobby-route.txt")
  })
}

// The bed can only lie across the room, between its two doors.
fn middle_room(width: Int, radiators: [Text] = []) -> Text {
  room_json(
    "Middle room",
    rectangle(width, 3200),
    [door_json((800, 0), (1560, 0)), door_json((1560, 3200), (800, 3200), "sliding")],
    radiators: radiators,
  )
}

const bed_with_route = set_json("single bedroom", [single_bed], route: 450)

fn parted(area: Str) -> CommandResult {
  stdout = """
    Middle room: no description earned

    The floor is {area} m².
    Set             Asks for  Result
    single bedroom   2.61 m²  does not fit on a 50 mm grid with a 450 mm route

    """
  CommandResult { exit_code: 1, stdout }
}

test "furniture may not part two doors" with scenarios {
  with_tool(() => {
    expect run_on(middle_room(2349), sets_json([bed_with_route])) == parted("7.51")
    expect run_on(middle_room(2350), sets_json([bed_with_route])).exit_code == 0
  })
}

test "a radiator narrows a route" with scenarios {
  with_tool(() => {
    deep = radiator_json((2400, 600), (2400, 2600), 51)
    shallow = radiator_json((2400, 600), (2400, 2600), 50)
    expect run_on(middle_room(2400, [deep]), sets_json([bed_with_route])) == parted("7.68")
    expect run_on(middle_room(2400, [shallow]), sets_json([bed_with_route])).exit_code == 0
  })
}

// ---- Items that stand together ----

test "an item moves to the side with more standing space, even off the grid" with scenarios {
  with_tool(() => {
    expect run_on(narrow_room, sets_json([bed_and_tables(["1"])]), "--grid 100")
      == success("narrow-beside.txt")
  })
}

test "where both sides are the same, the first item takes the lower one" with scenarios {
  with_tool(() => {
    guest_room =
      room_json("Guest room", rectangle(3300, 2350), [door_json((3300, 100), (3300, 860))])
    items = """
      \{"name": "Bed", "width": 1350, "depth": 1900, "height": 550,
       "space": \{"front": 600, "one_side": 500, "other_side": 500, "setback": 400}},
      \{"name": "Cabinet", "width": 450, "depth": 400, "height": 600, "beside": 1},
      \{"name": "Side table", "width": 350, "depth": 350, "height": 550, "beside": 1}
      """
    expect run_on(guest_room, sets_json([set_json("double bedroom", [items], route: 450)]))
      == success("guest-beside.txt")
  })
}

test "a moved item's one_side is the side away from its host" with scenarios {
  with_tool(() => {
    spare_room = room_json(
      "Spare room",
      rectangle(1800, 3300),
      [entrance],
      [window_json((450, 3300), (1350, 3300))],
    )
    items = """
      \{"name": "Bed", "width": 915, "depth": 1900, "height": 550,
       "space": \{"front": 450, "one_side": 750, "setback": 400}},
      \{"name": "Cabinet", "width": 380, "depth": 400, "height": 600,
       "space": \{"front": 500, "one_side": 300}, "beside": 2}
      """
    set = set_json("single bedroom", [wardrobe(900, 700), items], route: 450)
    expect run_on(spare_room, sets_json([set])) == success("spare-beside.txt")
  })
}

test "beside asks for no more floor, in a set that doesn't fit" with scenarios {
  with_tool(() => {
    side_table = `{"name": "Side table", "width": 400, "depth": 400, "height": 550, "beside": 1}`
    items: Text = """
      \{"name": "Double bed", "width": 1350, "depth": 1900, "height": 550,
       "space": \{"front": 600, "one_side": 750, "other_side": 450, "setback": 400}},
      {side_table}, {side_table}, {wardrobe(1200, 700)},
      \{"name": "Drawers", "width": 750, "depth": 450, "height": 800, "space": \{"front": 700}}
      """
    stdout = """
      Box room: no description earned

      The floor is 4.09 m².
      Set             Asks for  Result
      double bedroom   7.91 m²  does not fit on a 50 mm grid with a 450 mm route

      """
    expect run_on(box_room, sets_json([set_json("double bedroom", [items], route: 450)]))
      == CommandResult { exit_code: 1, stdout }
  })
}

// ---- Input that is refused ----

test "bad input is named, and exits with 2" with scenarios {
  with_tool(() => {
    expect run_command("x sets.json") == refusal(`"x": no such file or folder`)
    expect run_on(back_bedroom, bedrooms, "--grid 0")
      == refusal("--grid must be 1 to 1000000 (see --help)")

    expect run_on(back_bedroom.replace("[860, 0]", "[860, 5]"), bedrooms)
      == refusal("room.json: the door from [100, 0] to [860, 5] doesn't run along a wall")

    expect run_on(back_bedroom, bedrooms.replace(`"setback": 400`, `"setback": 4000`))
      == refusal(`sets.json: "sets[0].items[0]": the setback must be less than the item's depth`)
  })
}

test "an outline that touches itself is refused" with scenarios {
  with_tool(() => {
    outline = rectangle(2000, 2000)[..3]
      + [(4000, 2000), (4000, 4000), (2000, 4000), (2000, 2000), (0, 2000)]
    message = "room.json: the wall from [2000, 0] to [2000, 2000] runs into the wall from "
      + "[2000, 4000] to [2000, 2000]"
    expect run_on(room_json("Pinched", outline), chests()) == refusal(message)
  })
}

test "a radiator that overlaps a doorway by a millimetre is refused" with scenarios {
  with_tool(() => {
    listing = attic(radiators: [radiator_json((100, 0), (701, 0), 100)])
    expect run_on(listing, sets_json([bunk_room]))
      == refusal("room.json: the radiator from [100, 0] to [701, 0] overlaps a doorway")
  })
}

test "a radiator that runs into the wall opposite, or right through it, is refused" with scenarios {
  depth = each(501, 700)
  with_tool(() => {
    listing = attic(radiators: [radiator_json((0, 1500), (0, 2100), depth)])
    expect run_on(listing, sets_json([bunk_room]))
      == refusal("room.json: the radiator from [0, 1500] to [0, 2100] reaches outside the outline")
  })
}

test "a room with no door is refused if any set has a route" with scenarios {
  with_tool(() => {
    sets = [single_set("small bedroom", none), set_json("guest room", [single_bed], route: 400)]
    expect run_on(long_box_room(doors: []), sets_json(sets), "--svg plan.svg")
      == refusal(`room.json: the room has no door, but "guest room" needs a route from one`)
    expect read_file("plan.svg") is none
    expect run_on(long_box_room(doors: []), sets_json(sets[..1])).exit_code == 0
  })
}

test "a route of no width is refused" with scenarios {
  with_tool(() => {
    expect run_on(long_box_room(), sets_json([single_set("single bedroom", 0)]))
      == refusal(`sets.json: "sets[0].route": must be 1 to 1000000`)
  })
}

test "beside has to be the number of an earlier item" with scenarios {
  with_tool(() => {
    for number in ["2", "3", "4", "0", "-1", "9223372036854775807", "-9223372036854775808"] {
      expect run_on(narrow_room, sets_json([bed_and_tables([number, "null"])]))
        == refusal(`sets.json: "sets[0]": beside must be the number of an earlier item`)
    }

    for value in ["1.5", "1e30", `"1"`, "true", "[1]"] {
      result = run_on(narrow_room, sets_json([bed_and_tables([value])]))
      expect result.exit_code == 2 and result.stdout == "" and result.stderr.contains("beside")
    }
  })
}

test "an item can't be beside one that has a beside, or that already has two" with scenarios {
  with_tool(() => {
    expect run_on(narrow_room, sets_json([bed_and_tables(["1", "2"])]))
      == refusal(`sets.json: "sets[0]": an item can't be beside one that has a beside of its own`)
    expect run_on(narrow_room, sets_json([bed_and_tables(["1", "1", "1"])]))
      == refusal(`sets.json: "sets[0]": no more than two items can be beside the same one`)
  })
}

// ---- The sketch and the saved plan ----

test "the sketch shows a radiator that a bed stands against" with scenarios {
  with_tool(() => {
    listing = room_json(
      "Bedroom",
      rectangle(2250, 3220),
      [door_json((0, 2090), (0, 2850))],
      [window_json((0, 390), (0, 1590))],
      [radiator_json((670, 0), (1470, 0), 100)],
    )
    expect run_on(listing, bedrooms) == success("bed-by-radiator.txt")
  })
}

test "the sketch lists the numbers that it has no room for" with scenarios {
  with_tool(() => {
    chair: Text = `{"name": "Folded chair", "width": 60, "depth": 450, "height": 900}`
    sets = sets_json([set_json("store", List.filled(4, chair))])
    expect run_on(room_json("Store", rectangle(2000, 1000)), sets, "--grid 60")
      == success("store-crowded.txt")
  })
}

test "--svg saves the plan, and an empty room replaces it when nothing is earned" with scenarios {
  with_tool(() => {
    expect run_on(back_bedroom, bedrooms, "--svg plan.svg") == success("back-bedroom.txt")
    expect read_file("plan.svg") is some(furnished) and furnished.contains(">Double bed<")

    expect run_on(box_room, bedrooms, "--svg plan.svg").exit_code == 1
    expect read_file("plan.svg") is some(empty)
      and empty.contains(">Box room: no description earned<")
      and not empty.contains("bed<")
  })
}

test "the plan never overwrites an input, and exits with 4 if it can't be saved" with scenarios {
  (listing, sets): (Text, Text) = each((back_bedroom, bedrooms), (nook, chests()))
  with_tool(() => {
    for input in ["room.json", "sets.json", "./room.json", "./sets.json"] {
      expect run_on(listing, sets, "--svg {input}") == refusal("--svg names one of the inputs")
      expect read_file("room.json") == listing and read_file("sets.json") == sets
    }

    expect run_on(listing, sets, "--svg missing/plan.svg").exit_code == 4
  })
}

// ---- Random rooms, against the model ----

fn run_world(world: World, steps: Int) -> CommandResult {
  run_on(room_file(world), sets_file(world), "--grid {world.grid_size()} --steps {steps}")
}

// How many of the world's things the largest set that fits has.
fn most_that_fit(world: World) -> Size {
  places = model_rules.every_place(world)
  List
    .filled_by(places.size, i => i + 1)
    .count(count => model_rules.can_furnish(world, places[..count]))
}

fn square_metres(world: World, tiles: Int) -> Text {
  hundredths = tiles * world.tile_size * world.tile_size / 10_000
  "{(F64(hundredths) / 100.0).to_fixed(2)} m²"
}

// Checks all that a report says of each set, and returns how many things were placed.
fn expect_true_verdict(world: World, result: CommandResult) -> Size {
  lines = result.stdout.lines()
  expect lines.has("The floor is {square_metres(world, world.floor.size)}.")

  most = most_that_fit(world)
  route: Text = if world.route_width() is some(width) { " with a {width} mm route" } else { "" }
  var placed = 0, in_doubt = List<Text>()
  for count in reverse 1..world.things.size + 1 {
    row = lines.first_where(line => line.starts_with("room for {count} ")) else ""
    [_, asks_for, outcome] = cells_of(row) else panic("every set has a row")
    expect asks_for == square_metres(world, world.things[..count].sum(thing => thing.tile_count()))
    if outcome.starts_with("undecided after") {
      if placed == 0 {
        in_doubt.push("More steps are needed to decide on \"room for {count}\".")
      }
    } else if count <= most {
      expect outcome == "fits{route}"
      placed = max(placed, count)
    } else {
      expect outcome == "does not fit on a {world.grid_size()} mm grid{route}"
    }
  }

  fallback = if in_doubt.is_empty() { "no description earned" } else { "undecided" }
  expect lines[0] == if placed > 0 { "Model: room for {placed}" } else { "Model: {fallback}" }
  expect lines[1..].filter(line => line.starts_with("More")).join("\n") == in_doubt.join("\n")
  expect result.exit_code == if not in_doubt.is_empty() { 3 } else if placed > 0 { 0 } else { 1 }
  expect result.exit_code == 3 or placed == most
  placed
}

fn expect_true_measurements(world: World, report: Str, placed: Size) {
  rows = rows_of(report)
  expect rows.size == placed
  for i, row in rows {
    thing = world.things[i]
    size = "{thing.width * world.tile_size} x {thing.depth * world.tile_size} x {thing.height}"
    expect row.cells[..3] == ["{i + 1}", "Thing {i + 1}", size]
  }

  expect rows.is_empty() or model_rules.allows(world, places_in(world, report))
}

fn places_in(world: World, report: Str) -> List<Place> {
  rows_of(report).map(
    row => model_rules.place_at(world, row.body, row.spaces.map(space => space.rect), row.facing)
  )
}

test "in random rooms, the verdict is true and the printed measurements keep every rule"
    with scenarios {
  set_time_limit(120s)
  (layout, has_route) = (each(Layout.all), each(false, true))
  var rng = random.new(each(200..204)), exit_codes = Set<Int>()
  with_tool(
    () => for _ in 0..100 {
      world = random_world(edit rng, layout, has_route)
      steps = if rng.below(3) == 0 { rng.below(2000) } else { 100_000_000 }
      result = run_world(world, steps)
      expect_true_measurements(world, result.stdout, expect_true_verdict(world, result))
      expect result.exit_code != 3 or steps < 2000
      exit_codes.add(result.exit_code)
    }
  )

  expect exit_codes == Set.of([0, 1, 3])
}

test "in random rooms, beside changes no result, and moves just what the model does"
    with scenarios {
  set_time_limit(120s)
  (layout, has_route) = (each(Layout.all), each(false, true))
  var rng = random.new(each(1000..1002)), moved = 0, stayed = 0
  with_tool(
    () => for _ in 0..250 {
      world = random_world(edit rng, layout, has_route, has_beside: true)
      steps = if rng.below(3) == 0 { rng.below(5000) } else { 1_000_000 }
      (before, after) = (run_world(world.without_beside(), steps), run_world(world, steps))
      expect after.exit_code == before.exit_code and after.stderr == ""
      expect after.stdout.cut_text("←").0 == before.stdout.cut_text("←").0

      (found, shown) = (places_in(world, before.stdout), places_in(world, after.stdout))
      expect found.is_empty() or model_rules.tidied(world, found) == shown
      for i, place in shown {
        if place != found[i] { moved += 1 } else if world.things[i].host is not none { stayed += 1 }
      }
    }
  )

  expect moved >= 10 and stayed >= 10
}
