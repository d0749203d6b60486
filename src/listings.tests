// Writes the JSON of the two files, for tests. It uses none of the program's code.

pub type Pair = (Int, Int)

fn pair_json(pair: Pair) -> Text { "[{pair.0}, {pair.1}]" }

// An outline with its lower left corner at the origin.
pub fn rectangle(width: Int, depth: Int) -> List<Pair> {
  [(0, 0), (width, 0), (width, depth), (0, depth)]
}

pub fn room_json(
  name: Str,
  outline: [Pair],
  doors: [Text] = [],
  windows: [Text] = [],
  radiators: [Text] = [],
) -> Text {
  """
    \{"name": "{name}", "outline": [{outline.map(corner => pair_json(corner)).join(", ")}],
     "doors": [{doors.join(", ")}],
     "windows": [{windows.join(", ")}],
     "radiators": [{radiators.join(", ")}]}
    """
}

pub fn door_json(hinge: Pair, latch: Pair, opens: Str = "inward") -> Text {
  """
    \{"hinge": {pair_json(hinge)}, "latch": {pair_json(latch)}, "opens": "{opens}"}
    """
}

pub fn window_json(from: Pair, to: Pair, sill: Int = 900, clearance: Int? = none) -> Text {
  """
    \{{ends_json(from, to)}, "sill": {sill}{optional_field("clearance", clearance)}}
    """
}

pub fn radiator_json(from: Pair, to: Pair, depth: Int) -> Text {
  """
    \{{ends_json(from, to)}, "depth": {depth}}
    """
}

fn ends_json(from: Pair, to: Pair) -> Text {
  "\"from\": {pair_json(from)}, \"to\": {pair_json(to)}"
}

pub fn sets_json(sets: [Text]) -> Text { "\{\"sets\": [{sets.join(", ")}]}" }

pub fn set_json(description: Str, items: [Text], route: Int? = none) -> Text {
  """
    \{"description": "{description}"{optional_field("route", route)}, "items": [{items.join(", ")}]}
    """
}

// This has to follow another field. It's empty if there's no value.
pub fn optional_field(name: Str, value: Int?) -> Text {
  if value is some(number) { ", \"{name}\": {number}" } else { "" }
}
