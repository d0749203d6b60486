// The report that's printed: the verdict, how each set fared, a sketch and the measurements.
import unicode
import ./arrangement { Arrangement }
import ./assessment { Assessment }
import ./furniture { Item, Space }
import ./geometry { Direction, Frame, Length, Rect }
import ./search { Limits, Outcome }
import ./sketch

pub fn write(assessment: Assessment) -> Text {
  claim result.starts_with(verdict(assessment).join("\n"))

  var sections: List<Text> = [verdict(assessment).join("\n") + "\n", trial_table(assessment)]
  if assessment.earned() is some(evidence) {
    sections.extend([sketch.draw(evidence), measurement_table(evidence)])
  }

  sections.join("\n")
}

// A headline, and then a line for each description that an undecided set could still earn instead.
pub fn verdict(assessment: Assessment) -> List<Text> {
  claim result.size >= 1 and (result.size > 1) == assessment.is_in_doubt()
  claim if assessment.earned() is some(evidence) {
    result[0] == "{assessment.room.name}: {evidence.set.description}"
  } else if assessment.rules_out_every_set() {
    result[0] == "{assessment.room.name}: no description earned"
  } else {
    result[0] == "{assessment.room.name}: undecided"
  }

  claim every i, trial in assessment.trials {
    if assessment.is_open(i) {
      result.has("More steps are needed to decide on \"{trial.set.description}\".")
    }
  }

  claim every line in 1..result.size {
    any i, trial in assessment.trials {
      assessment.is_open(i)
        and result[line] == "More steps are needed to decide on \"{trial.set.description}\"."
    }
  }

  claim every later in 1..result.size {
    every line in 1..later { result[line] != result[later] }
  }

  open = assessment.open_questions()
  answer: Text = if assessment.earned() is some(evidence) {
    evidence.set.description
  } else if open.is_empty() {
    "no description earned"
  } else {
    "undecided"
  }

  var lines: List<Text> = ["{assessment.room.name}: {answer}"]
  for description in Set.of(open.map(set => set.description)).keys() {
    lines.push("More steps are needed to decide on \"{description}\".")
  }

  lines
}

// Rounds down, so that a room is never overstated.
fn square_metres(square_millimetres: Int) -> Text {
  hundredths = square_millimetres / 10_000
  "{hundredths / 100}.{(hundredths % 100).zero_pad(2)} m²"
}

fn trial_table(assessment: Assessment) -> Text {
  "The floor is {square_metres(assessment.room.outline.area())}.\n"
    + unicode.format_table(trial_rows(assessment), [:left, :right, :left])
}

// A header, and then a row for each set.
fn trial_rows(assessment: Assessment) -> List<List<Text>> {
  claim result.size == assessment.trials.size + 1
  claim every i, trial in assessment.trials {
    result[i + 1] is [description, _, outcome]
      and description == trial.set.description
      and says(outcome, trial.outcome, assessment.limits.grid, trial.set.route)
  }

  var rows: List<List<Text>> = [["Set", "Asks for", "Result"]]
  for trial in assessment.trials {
    result = describe_outcome(trial.outcome, assessment.limits, trial.set.route)
    rows.push([trial.set.description, square_metres(trial.set.demand()), result])
  }

  rows
}

spec fn says(text: Str, outcome: Outcome, grid: Int, route: Length?) -> Bool {
  opaque
  text.starts_with("fits") == (outcome is :fits(_))
    and text.starts_with("does not fit") == (outcome is :does_not_fit)
    and text.starts_with("undecided") == (outcome is :undecided)
    and match (outcome, route) {
      (:fits(_), none) => text == "fits"
      (:fits(_), some(width)) => text == "fits with a {width} mm route"
      (:does_not_fit, none) => text == "does not fit on a {grid} mm grid"
      (:does_not_fit, some(width)) =>
        text == "does not fit on a {grid} mm grid with a {width} mm route"
      (:undecided, _) => true
    }
}

fn describe_outcome(outcome: Outcome, limits: Limits, route: Length?) -> Text {
  claim says(result, outcome, limits.grid, route)

  with_route: Text = if route is some(width) { " with a {width} mm route" } else { "" }
  match outcome {
    :fits(_) => "fits{with_route}"
    :does_not_fit => "does not fit on a {limits.grid} mm grid{with_route}"
    :undecided => "undecided after {limits.steps.with_commas()} steps"
  }
}

fn measurement_table(evidence: Arrangement) -> Text {
  rows = measurements(evidence)
  "Measurements are in millimetres. On the plan, x runs right and y runs up.\n"
    + unicode.format_table(rows, List.filled(rows[0].size, :left))
}

// A header, and then a row for each item.
pub fn measurements(evidence: Arrangement) -> List<List<Text>> {
  claim result.size == evidence.set.items.size + 1
  claim every i, item in evidence.set.items {
    result[i + 1] is [_, name, _, xs, ys, _, _]
      and name == item.name
      and gives_extent(xs, ys, item.footprint(evidence.frames[i]).body)
  }

  var rows: List<List<Text>> = [["No.", "Item", "W x D x H", "x", "y", "Faces", "Kept free"]]
  for i, item in evidence.set.items {
    frame = evidence.frames[i]
    body = item.footprint(frame).body
    rows.push([
      "{i + 1}",
      item.name,
      "{item.width} x {item.depth} x {item.height}",
      "{body.left} to {body.right}",
      "{body.bottom} to {body.top}",
      frame.facing.name,
      describe_spaces(item, frame),
    ])
  }

  rows
}

spec fn gives_extent(xs: Str, ys: Str, body: Rect) -> Bool {
  xs == "{body.left} to {body.right}" and ys == "{body.bottom} to {body.top}"
}

fn describe_spaces(item: Item, frame: Frame) -> Text {
  spaces = [
    (item.space.front, frame.facing),
    (item.space.one_side, frame.across().opposite()),
    (item.space.other_side, frame.across()),
  ]
  needed = spaces.filter(((depth, _)) => depth > 0)
  if needed.is_empty() { return "-" }
  needed.map(((depth, direction)) => "{depth} {side_name(direction)}").join(", ")
    + describe_setback(item, frame)
}

// Furniture may stand beside an item's back, so a reader needs to know where its side spaces run.
fn describe_setback(item: Item, frame: Frame) -> Text {
  Space { one_side, other_side, setback, .. } = item.space
  if setback == 0 or one_side + other_side == 0 { return "" }
  flanked = frame.rect(0, setback, item.width, item.depth - setback)
  if frame.facing.is_horizontal() {
    " (alongside x {flanked.left} to {flanked.right})"
  } else {
    " (alongside y {flanked.bottom} to {flanked.top})"
  }
}

table side_name(direction: Direction) -> Str {
  :up    => "above"
  :right => "to the right"
  :down  => "below"
  :left  => "to the left"
}
