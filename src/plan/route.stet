// A walking route as the plan shows it.
import ../arrangement { Arrangement }
import ../geometry { Length, Point, Rect }
import ../walker { Walker }
import ./page { Page, PixelRect }

pub const dot_radius = 5

// The line that the walker's centre follows, with a dot where it reaches each door and standing
// space.
pub data Route { width: Length, line: List<Centre>, dots: List<Centre> }

// Where the walker's centre is in the room. That's between two millimetres if its width is odd.
pub data Centre { x: F64, y: F64 }

// Returns none if the set has no route.
pub fn Route.of(evidence: Arrangement) -> Route? {
  width = try evidence.set.route
  walker = Walker { width }
  goals = evidence.room.doors.map(door => walker.goal_at(door))
    + evidence.footprints().flat_map(footprint => walker.goals_by(footprint))
  arrivals = goals.map(
    goal => evidence.walk.first_where(stop => goal.has(stop)) else panic("the walk was checked")
  )

  Route { width, line: centres_at(evidence.walk, width), dots: centres_at(arrivals, width) }
}

fn centres_at(stops: [Point], width: Length) -> List<Centre> {
  half = F64(width) / 2.0
  stops.map(stop => Centre { x: F64(stop.x) + half, y: F64(stop.y) + half })
}

pub fn Route.dot_boxes(self, page: Page) -> List<PixelRect> { @dots.map(dot => dot_box(page, dot)) }

// The parts of the page that its line and its dots may cover.
pub fn Route.boxes(self, page: Page) -> List<PixelRect> {
  stops = @line.map(centre => dot_box(page, centre))
  List.filled_by(stops.size, i => stops[max(i - 1, 0)].spanning(stops[i]))
}

// What a dot would cover here, with a pixel to spare for rounding.
fn dot_box(page: Page, centre: Centre) -> PixelRect {
  pixel = page.at(centre.x, centre.y)
  Rect.between(pixel, pixel).grown(dot_radius + 1)
}
