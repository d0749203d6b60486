import random
import ./model/bridge { room_of }
import ./model/generator { Layout, add_careless_listings, random_world }
import ./model/rules as model_rules
import ./model/world { World }

fn complaint_about(room: Room) -> Text? {
  check(room) catch e { return "{e}" }
  none
}

fn count_in_partitions(world: World) -> Size {
  sites = world.doors.map(door => door.site) + world.windows.map(window => window.site)
  sites.count(site => model_rules.is_in_partition(world, site))
}

test "in random rooms, just the doors and windows that lack their other face are refused" {
  set_time_limit(120s)
  var rng = random.new(each(1100..1104)), outcomes = Map<Text, Int>()
  for layout in Layout.all {
    for _ in 0..500 {
      var world = random_world(edit rng, layout)
      in_partitions = count_in_partitions(world)
      add_careless_listings(edit world, layout, edit rng)
      complaint = complaint_about(room_of(world))
      if model_rules.one_sided(world).first() is some((kind, stretch)) {
        expect complaint is some(message)
          and message.starts_with(
            "the {kind} from {stretch.start} to {stretch.end} is in a partition"
          )
        outcomes.increment(kind)
      } else {
        expect complaint is none
        if count_in_partitions(world) > in_partitions { outcomes.increment("both faces") }
      }
    }
  }

  expect outcomes.size == 3 and outcomes.values().all(count => count >= 10)
}
