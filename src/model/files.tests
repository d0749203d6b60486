// The two files that list a world.
import ../geometry { Point }
import ../listings {
  Pair, door_json, optional_field, radiator_json, room_json, set_json, sets_json, window_json,
}
import ./world { Stretch, World }

// A window that has this clearance is listed without one.
const default_clearance = 600

pub fn room_file(world: World) -> Text {
  doors = world.doors.map(door => {
    Stretch { start, end, .. } = world.stretch(door.site)
    door_json(pair(start), pair(end), door.opens.name)
  })

  windows = world.windows.map(window => {
    Stretch { start, end, .. } = world.stretch(window.site)
    clearance = window.clearance * world.tile_size
    listed: Int? = if clearance == default_clearance { none } else { clearance }
    window_json(pair(start), pair(end), window.sill, listed)
  })

  radiators = world.radiators.map(radiator => {
    Stretch { start, end, .. } = world.stretch(radiator.site)
    radiator_json(pair(start), pair(end), radiator.depth * world.tile_size)
  })

  room_json(
    "Model",
    world.corners.map(corner => pair(world.point(corner))),
    doors,
    windows,
    radiators,
  )
}

fn pair(point: Point) -> Pair { (point.x, point.y) }

// One set has the first thing, the next has two, and so on. So the last is the most demanding.
pub fn sets_file(world: World) -> Text {
  items = List.filled_by(world.things.size, i => thing_json(world, i))
  route = world.route_width()
  sets_json(List.filled_by(items.size, i => set_json("room for {i + 1}", items[..i + 1], route)))
}

fn thing_json(world: World, index: Size) -> Text {
  (thing, tile_size) = (world.things[index], world.tile_size)
  beside = optional_field("beside", thing.host.map(host => host + 1))
  """
    \{"name": "Thing {index + 1}", "height": {thing.height}, "sideways": {thing.sideways}{beside},
     "width": {thing.width * tile_size}, "depth": {thing.depth * tile_size},
     "space": \{"front": {thing.front * tile_size}, "setback": {thing.setback * tile_size},
       "one_side": {thing.sides.0 * tile_size}, "other_side": {thing.sides.1 * tile_size}}}
    """
}
