// Sets of furniture, the free space that each item needs, and the file that lists them.
import json { Json }
import ./geometry { Direction, Frame, Gap, Length, Rect }
import ./names { Name }
import ./rules { floor_asked, needs_free, stands_on }

// An empty set would earn its description in any room. `route` is the width of a walker that has to
// reach every door and standing space.
pub data FurnitureSet is Json { description: Name, items: List<Item>, route: Length? = none }
  where not items.is_empty(), "a set needs at least one item",
    hosts_come_first(items), "beside must be the number of an earlier item",
    hosts_stay_put(items), "an item can't be beside one that has a beside of its own",
    hosts_have_enough_sides(items), "no more than two items can be beside the same one"

// An item's host is the one whose number it gives in `beside`.
fn hosts_come_first(items: [Item]) -> Bool {
  every i, item in items { item.beside is not some(number) or 1 <= number <= i }
}

fn hosts_stay_put(items: [Item]) -> Bool {
  items.all(item => item.beside is not some(number) or items[number - 1].beside is none)
}

fn hosts_have_enough_sides(items: [Item]) -> Bool {
  items.all(item => item.beside is none or items.count(other => other.beside == item.beside) <= 2)
}

// The width runs along its back, which stands against a wall. If it may stand `sideways`, as a
// single bed can, one of its sides may be against the wall instead. `beside` is the number of the
// item that it should be shown next to, counting from 1.
pub data Item {
  name: Name,
  width: Length,
  depth: Length,
  height: Length,
  space: Space = Space {},
  sideways: Bool = false,
  beside: Int? = none,
} where space.setback < depth, "the setback must be less than the item's depth"

// How far the standing space reaches out from each edge. Either side can be `one_side`. The spaces
// at the sides begin `setback` from the item's back, since nobody stands by a bed's head.
pub data Space { front: Gap = 0, one_side: Gap = 0, other_side: Gap = 0, setback: Gap = 0 }

pub fn read(source: [u8]) -> List<FurnitureSet> { json.decode_strict<SetsFile>(source).sets }

data SetsFile is Json { sets: List<FurnitureSet> }
  where not sets.is_empty(), "there must be at least one set"

// The floor that the items and each of their standing spaces ask for, in square millimetres.
pub fn FurnitureSet.demand(self) -> Int {
  claim result == floor_asked(self)

  @items.sum(item => item.demand())
}

pub fn Item.demand(self) -> Int {
  @width * (@depth + @space.front)
    + (@space.one_side + @space.other_side) * (@depth - @space.setback)
}

pub fn Item.is_twin_of(self, other: Item) -> Bool {
  (@width, @depth, @height, @space, @sideways)
    == (other.width, other.depth, other.height, other.space, other.sideways)
}

// The floor that an item takes up. Its standing spaces are the one in front, `one_side` and
// `other_side`, and any that it doesn't need is empty.
pub data Footprint { body: Rect, spaces: [Rect; 3] }

// The frame's origin is the back corner on the item's `one_side`.
pub fn Item.footprint(self, frame: Frame) -> Footprint {
  claim every x: Int, y: Int { result.body.covers(x, y) == stands_on(self, frame, x, y) }
  claim every x: Int, y: Int {
    (any space in result.spaces { space.covers(x, y) }) == needs_free(self, frame, x, y)
  }

  Space { front, one_side, other_side, setback } = @space
  Footprint {
    body: frame.rect(0, 0, @width, @depth),
    spaces: [
      frame.rect(0, @depth, @width, front),
      frame.rect(-one_side, setback, one_side, @depth - setback),
      frame.rect(@width, setback, other_side, @depth - setback),
    ],
  }
}

// Which way each of a footprint's standing spaces reaches from an item in this frame.
pub fn space_directions(frame: Frame) -> [Direction; 3] {
  [frame.facing, frame.across().opposite(), frame.across()]
}

pub fn Footprint.area(self) -> Int { @body.area() + @spaces.sum(space => space.area()) }

pub fn Footprint.moved(self, direction: Direction, distance: Int) -> Footprint {
  var moved = Footprint { body: @body.moved(direction, distance), spaces: @spaces }
  for edit space in moved.spaces { space = space.moved(direction, distance) }
  moved
}

pub fn Footprint.intersection(self, other: Footprint) -> Footprint {
  var common = Footprint { body: @body.intersection(other.body), spaces: @spaces }
  for i, edit space in common.spaces { space = space.intersection(other.spaces[i]) }
  common
}

// Two standing spaces may share floor, but nothing else may.
pub fn Footprint.clashes_with(self, other: Footprint) -> Bool {
  @is_obstructed_by(other.body) or other.is_obstructed_by(@body)
}

pub fn Footprint.is_obstructed_by(self, solid: Rect) -> Bool {
  @body.overlaps(solid) or @spaces.any(space => space.overlaps(solid))
}
