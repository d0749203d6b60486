// Values that the tests of several modules need.
import ./furniture { FurnitureSet, Item }
import ./geometry { Direction, Frame, Point, Rect }
import ./listings { Pair, door_json, radiator_json, rectangle, room_json, window_json }
import ./room { Room }

pub const back_bedroom: Str = embed "../examples/back-bedroom.json"
pub const box_room: Str = embed "../examples/box-room.json"
pub const bedrooms: Str = embed "../examples/bedrooms.json"

// The largest example set fits here, with two standing spaces that share floor.
pub const large_bedroom = room_json(
  "Bedroom",
  rectangle(3700, 3500),
  [door_json((2600, 0), (3360, 0))],
  [window_json((2200, 3500), (3400, 3500))],
  [radiator_json((0, 1500), (0, 2300), 80)],
)

pub const entrance = door_json((100, 0), (860, 0))

// A wall stands out from the bottom of the room, from x = 1300 to `face`.
pub fn divided_outline(face: Int) -> List<Pair> {
  [(0, 0), (1300, 0), (1300, 2000), (face, 2000), (face, 0), (4500, 0), (4500, 3500), (0, 3500)]
}

// A door in that wall, on the face that's at this x.
pub fn dividing_door(x: Int, opens: Str) -> Text { door_json((x, 900), (x, 1660), opens) }

pub fn rect(left: Int, bottom: Int, right: Int, top: Int) -> Rect {
  Rect { left, bottom, right, top }
}

pub fn at(x: Int, y: Int = 0, facing: Direction = :up) -> Frame {
  Frame { origin: Point { x, y }, facing }
}

// A rectangle with no door, window or radiator.
pub fn bare_room(width: Int, depth: Int) -> Room {
  room.read(room_json("Bare", rectangle(width, depth)))
}

pub fn set_of(items: [Item], route: Int? = none) -> FurnitureSet {
  FurnitureSet { description: "room", items: copy items, route }
}
