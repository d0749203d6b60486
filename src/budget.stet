// The steps that a search may take. A step is one comparison of a position, or of a run of them,
// with a wall, a fixture or another item.

pub type Budget { pub readonly left: Size }
pub data OutOfSteps {}

pub fn Budget.new(steps: Size) -> Budget {
  claim result.left == steps

  Budget { left: steps }
}

pub fn Budget.spend(edit self, steps: Size) {
  claim fails == (steps > old @left)
  claim if succeeds { @left == old @left - steps }

  if steps > @left { fail OutOfSteps {} }
  @left -= steps
}
