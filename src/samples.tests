// Values that the tests of several modules need.
import ./furniture { FurnitureSet, Item }
import ./geometry { Direction, Frame, Point, Rect }
import ./listings { rectangle, room_json }
import ./room { Room }

pub const back_bedroom: Str = embed "../examples/back-bedroom.json"
pub const box_room: Str = embed "../examples/box-room.json"
pub const bedrooms: Str = embed "../examples/bedrooms.json"

pub fn rect(left: Int, bottom: Int, right: Int, top: Int) -> Rect {
  Rect { left, bottom, right, top }
}

pub fn at(x: Int, y: Int = 0, facing: Direction = :up) -> Frame {
  Frame { origin: Point { x, y }, facing }
}

// A rectangle with no door, window or radiator.
pub fn bare_room(width: Int, depth: Int) -> Room {
  room.read(room_json("Bare", rectangle(width, depth)))
}

pub fn set_of(items: [Item], route: Int? = none) -> FurnitureSet {
  FurnitureSet { description: "room", items: copy items, route }
}
