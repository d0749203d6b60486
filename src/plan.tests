import ./assessment { assess }
import ./furniture
import ./room as rooms
import ./search { Limits }

// The longer side is 3400 mm, so a pixel is 5 mm. The room's top left corner is at 90, 110.
const listing = """
  \{
    "name": "Tom & Jo's <room>",
    "outline": [[0, 0], [3400, 0], [3400, 1000], [0, 1000]],
    "doors": [\{"hinge": [3400, 0], "latch": [2600, 0], "opens": "inward"}],
    "windows": [\{"from": [1500, 1000], "to": [2500, 1000], "sill": 900}],
    "radiators": [\{"from": [1500, 0], "to": [2000, 0], "depth": 100}]
  }
  """

const sets = """
  \{"sets": [\{"description": "study", "items": [
    \{"name": "Desk", "width": 1200, "depth": 500, "height": 750, "space": \{"front": 450}}
  ]}]}
  """

fn plan_of(room_json: Str) -> Text {
  draw(assess(rooms.read(room_json), furniture.read(sets), Limits { grid: 50, steps: 100_000 }))
}

fn has_box(svg: Str, x: Int, y: Int, width: Int, height: Int, tint: Tint) -> Bool {
  svg.contains("""
    <rect x="{x}" y="{y}" width="{width}" height="{height}" fill="{tint.fill}"
    """)
}

test "everything is drawn to scale, where it stands" {
  svg = plan_of(listing)
  expect svg.contains(`points="90,310 770,310 770,110 90,110"`)
  expect has_box(svg, 90, 210, 240, 100, :furniture)
  expect has_box(svg, 90, 120, 240, 90, :standing)
  expect has_box(svg, 390, 110, 200, 120, :window)
  expect has_box(svg, 390, 290, 100, 20, :radiator)
  expect svg.contains("M 770 310 L 770 150 A 160 160 0 0 0 610 310 Z")
  expect has_box(plan_of(listing.replace("inward", "sliding")), 610, 190, 160, 120, :door)
}

test "the walls, the furniture and the standing space are measured" {
  for text in ["3400", "1000", "1200 x 500", "450", "0 to 1200", "0 to 500"] {
    expect plan_of(listing).contains(">{text}</text>")
  }
}

test "names are escaped" {
  svg = plan_of(listing)
  expect svg.contains("Tom &amp; Jo") and svg.contains("&lt;room&gt;: study")
}
