// Fits a hump to some values. It rises to one summit and falls again, in any shape.

// Some neighboring values, which are all replaced by their average.
pub data Step { sum: F64, width: Size }

fn Step.height(self) -> F64 { @sum / F64(@width) }

pub fn heights_of(steps: [Step]) -> List<F64> {
  steps.flat_map(step => List.filled(step.width, step.height()))
}

// The closest fit to the values that rises over the first `rise` of them, and falls over the rest.
pub fn hump_of(values: [F64], rise: Size) -> List<Step> {
  rising_steps(values[..rise]) + rising_steps(values[rise..].reversed()).reversed()
}

// Isotonic regression: each value is pooled with those before it until it's the highest so far.
fn rising_steps(values: [F64]) -> List<Step> {
  var steps = List<Step>()
  for value in values {
    var step = Step { sum: value, width: 1 }
    while steps.last() is some(last) and last.height() >= step.height() {
      step = Step { sum: last.sum + step.sum, width: last.width + step.width }
      _ = steps.pop()
    }

    steps.push(step)
  }

  steps
}
