// How a stroke's line divides the foam, which is what Balance goes by.
import ./measures { Measures, leftward_of }
import ./movements { Stroke, Way }

// `leftward` points to the side that `on_left` counts.
pub data Split { line: Stroke, leftward: Way, on_left: Int, specks: Int }

pub fn Split.of(pour: Measures) -> Split? {
  (line, foam) = (try pour.movements.stroke, try pour.foam)
  Split { line, leftward: leftward_of(line), on_left: foam.on_left, specks: foam.specks }
}

// As a line tips past level, its left jumps from one side of it to the other. That mustn't fail a
// stroke that's nearly the model's, so then this takes the model's side for its left.
pub fn Split.facing_as(self, model: Split) -> Split {
  rightward = @leftward.reversed()
  if not rightward.is_aligned_with(model.leftward) { return self }
  Split { ..self, leftward: rightward, on_left: @specks - @on_left }
}

// It's rounded to the nearest.
pub fn Split.percent_on_left(self) -> Int { (@on_left * 200 + @specks) / (2 * @specks) }

// This is positive if more of its foam is on the left than of the other's.
pub fn Split.lead_over(self, other: Split) -> Int {
  @on_left * other.specks - other.on_left * @specks
}
