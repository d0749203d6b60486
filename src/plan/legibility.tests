// Checks that the numbers on a saved plan can be read, going by the drawing alone.
import ../geometry { Point, Rect }
import ./drawn { Drawing, Measure, is_within, wall_thickness }

// A number keeps this far from the middle of the route's line.
const route_margin = 5

// No measure's number or background is on anything that would spoil either of them. Each number is
// by its own line, which doesn't lie along another's.
pub fn expect_legible(drawing: Drawing) {
  expect drawing.texts.all(text => is_within(text.box, drawing.page))
  for background in drawing.backgrounds() {
    expect drawing.measures.count(measure => digits_of(measure).overlaps(background.box)) == 1
  }

  for i, measure in drawing.measures {
    others = drawing.measures[..i] + drawing.measures[i + 1..]
    expect_line_clear(drawing, measure, others)
    expect_number_clear(drawing, measure, others)
  }

  expect_route_behind_numbers(drawing)
}

// Its number, with a pixel to spare all round.
fn digits_of(measure: Measure) -> Rect { measure.number.box.grown(1) }

fn expect_line_clear(drawing: Drawing, measure: Measure, others: [Measure]) {
  expect not measure.strokes().any(stroke => drawing.texts.any(text => text.box.overlaps(stroke)))
  for other in others {
    shared = measure.line().intersection(other.line())
    expect shared.is_empty() or max(shared.width(), shared.height()) <= 2
  }
}

fn expect_number_clear(drawing: Drawing, measure: Measure, others: [Measure]) {
  digits = digits_of(measure)
  expect digits.grown(5).overlaps(measure.line())

  backgrounds = drawing.backgrounds()
  box = backgrounds.first_where(patch => patch.box.overlaps(digits))?.box.spanning(digits)
    else digits
  solids = drawing.patches.filter(patch => patch.paint is :furniture | :radiator)
  expect is_within(box, drawing.page)
  expect not is_on_wall(box, drawing.outlines[0])
  expect not drawing.texts.any(text => text.box.overlaps(box))
  expect not drawing.dots.any(dot => dot.box().overlaps(box))
  expect not solids.any(solid => solid.box.overlaps(box))
  for other in others {
    expect not digits_of(other).overlaps(box)
    expect not other.strokes().any(stroke => stroke.overlaps(box))
  }
}

// A wall shows wherever the floor doesn't hide it.
fn is_on_wall(box: Rect, corners: [Point]) -> Bool {
  walls =
    List.filled_by(corners.size, i => Rect.between(corners[i], corners[(i + 1) % corners.size]))
  crossings = walls.count(wall => wall.left <= box.left and wall.bottom <= box.bottom < wall.top)
  if crossings % 2 == 1 {
    walls.any(wall => wall.grown(1).overlaps(box.grown(-1)))
  } else {
    walls.any(wall => wall.grown(wall_thickness).overlaps(box))
  }
}

// Every label and number is written after the route. A number is also clear of it, or on a
// background that hides it.
fn expect_route_behind_numbers(drawing: Drawing) {
  route_layer = drawing.dots.last()?.layer else return
  expect drawing.texts.all(text => not text.is_centred or text.layer > route_layer)

  stops = drawing.route.map(stop => stop.pixel())
  backgrounds = drawing.backgrounds().filter(patch => patch.layer > route_layer)
  for Measure { number, .. } in drawing.measures {
    is_clear = every i, to in stops {
      not Rect.between(stops[max(i - 1, 0)], to).grown(route_margin).overlaps(number.box)
    }

    expect number.layer > route_layer
    expect is_clear or backgrounds.any(patch => is_within(number.box, patch.box))
  }
}
