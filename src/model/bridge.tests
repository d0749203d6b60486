// Carries a world over to the program, and the program's places back. The rest of the model never
// imports this.
import ../assessment { Assessment, assess }
import ../furniture { Footprint, FurnitureSet }
import ../geometry { Frame }
import ../room { Room }
import ../search { Limits }
import ./files { room_file, sets_file }
import ./rules { Place, place_at }
import ./world { World }

pub fn room_of(world: World) -> Room { room.read(room_file(world)) }

// The set that has all its things.
pub fn largest_set_of(world: World) -> FurnitureSet {
  furniture.read(sets_file(world))[world.things.size - 1]
}

pub fn limits_of(world: World) -> Limits { Limits { grid: world.grid_size(), steps: 10_000_000 } }

pub fn assess_world(world: World) -> Assessment {
  assess(room_of(world), furniture.read(sets_file(world)), limits_of(world))
}

pub fn place_of(world: World, footprint: Footprint, frame: Frame) -> Place {
  place_at(world, footprint.body, footprint.spaces, (frame.facing.dx, frame.facing.dy))
}
