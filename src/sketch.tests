import ./furniture { FurnitureSet, Item, Space }
import ./geometry { Frame }
import ./room as rooms

// A bare room with one item in its bottom left corner.
fn sketch_of(width: Int, depth: Int, item: Item) -> Text {
  room = rooms.read("""
    \{"name": "Bare", "outline": [[0, 0], [{width}, 0], [{width}, {depth}], [0, {depth}]],
     "doors": [], "windows": [], "radiators": []}
    """)
  set = FurnitureSet { description: "room", items: [item] }
  frame = Frame { origin: Point { x: 0, y: 0 }, facing: :up }
  draw(Arrangement.of(room, set, [frame]) else panic("the item fits in the corner"))
}

test "an item is a numbered box, with dots for its standing space" {
  item = Item { name: "Chest", width: 5, depth: 6, height: 1, space: Space { front: 2 } }
  expect sketch_of(12, 10, item) == """
     ←─── 12 ───→
    ██████████████
    █            █
    █·····       █
    █┌───┐       █ ↕ 10
    █│ 1 │       █
    █└───┘       █
    ██████████████
    {legend}

    """
}

test "a room of any size or shape fits the terminal, and its smallest item is marked" {
  speck = Item { name: "Speck", width: 1, depth: 1, height: 1 }
  text = sketch_of(each(1, 71, 3333, 500_000), each(1, 65, 2999, 500_000), speck)
  plan = text.lines().filter(line => line.contains("█"))
  expect plan.size <= max_rows + 2
  expect plan.all(line => line.cut_text(" ↕").0.char_count() <= max_columns + 2)
  expect text.lines()[1..].any(line => line.cut_text(" ↕").0.has('1'))
}
