// Checks that a valley in the fitted curve is in the singing too.
//
// Bells can only draw a flat top as a row of bumps, so the curve has dips where nothing was sung
// any less often. Such bells explain the intervals no better than a hump does, which rises to one
// summit and falls again, in any shape.
import ./histogram { Histogram }
import ./libm { Libm }
import ./mixture { Bell, Mixture }

// Hardly any of a bell's intervals are further out than this.
const reach_in_spreads = 4.0

// A fit follows the intervals' luck too, so a hump pays for each step, and the bells for each bell.
// The hump also has to win by a margin, which keeps a short recording's habits apart. These were
// all chosen by trying them on made-up singing, with valleys and without.
const bits_per_step = 1.0
const bits_per_bell = 5.0
const stepped_margin_bits = 9.0
const leveled_margin_bits = 0.5

// True if one hump could stand in for these bells of the mixture, with its top at any of their own.
pub fn are_one_hump(histogram: Histogram, fitted: Mixture, bells: [Bell]) -> Bool {
  stretch = Stretch.around(histogram, fitted, bells)
  bells_bits = stretch.bits_with(stretch.own)
  bells_price = bits_per_bell * F64(bells.size)
  bells.any(bell => {
    rise = stretch.cents.partition_point(cents => cents < bell.center)
    stretch.leveled_bits(rise) + leveled_margin_bits < bells_bits
      or stretch.stepped_bits(rise, histogram) + stepped_margin_bits < bells_bits + bells_price
  })
}

// Each whole cent that some bells reach, with the number of intervals there, the density that the
// bells give it, and the density that the rest of the mixture does.
type Stretch { cents: List<F64>, counts: List<F64>, own: List<F64>, rest: List<F64> }

fn Stretch.around(histogram: Histogram, fitted: Mixture, bells: [Bell]) -> Stretch {
  ends = bells
    .flat_map(bell => [-1.0, 1.0].map(side => bell.center + side * reach_in_spreads * bell.spread))
    .map(cents => max(cents, 0.0).round().to_int() else panic("bells are finite"))
    .sorted()
  wholes = List.filled_by(ends[ends.size - 1] - ends[0] + 1, at => ends[0] + at)
  cents = wholes.map(whole => F64(whole))

  var rest = fitted.background_densities(cents)
  others = fitted.bells.filter(bell => not bells.has(bell))
  for at, density in mixture.summed_densities(others, cents) { rest[at] += density }

  counts = wholes.map(whole => histogram.count_at(whole))
  Stretch { cents, counts, own: mixture.summed_densities(bells, cents), rest }
}

// How well the intervals are explained with this curve in place of the bells. Fewer is better.
fn Stretch.bits_with(self, curve: [F64]) -> F64 {
  var bits = 0.0
  for at, log in Libm.log2(List.filled_by(curve.size, at => curve[at] + @rest[at])) {
    bits -= @counts[at] * log
  }

  bits
}

// The bells' own curve, with its valleys leveled, suits a hump that slopes smoothly.
fn Stretch.leveled_bits(self, rise: Size) -> F64 { @bits_with(heights_of(hump_of(@own, rise))) }

// Steps that follow the bells' part of each count suit a hump with sharp edges. This includes their
// price. They're cut off at the bells' height, or they'd gain by being narrower than a bell may be.
fn Stretch.stepped_bits(self, rise: Size, histogram: Histogram) -> F64 {
  own_counts = List.filled_by(@counts.size, at => @counts[at] * @own[at] / (@own[at] + @rest[at]))
  steps = hump_of(own_counts, rise)
  tallest = @own.max() else panic("a bell has some width")
  curve = heights_of(steps).map(count => min(count / (histogram.total + 1.0), tallest))
  @bits_with(curve) + bits_per_step * F64(steps.count(step => step.sum >= 0.5))
}

// Some neighboring values, which are all replaced by their average.
type Step { sum: F64, width: Size }

fn Step.height(self) -> F64 { @sum / F64(@width) }

fn heights_of(steps: [Step]) -> List<F64> {
  steps.flat_map(step => List.filled(step.width, step.height()))
}

// The closest fit to the values that rises over the first `rise` of them, and falls over the rest.
fn hump_of(values: [F64], rise: Size) -> List<Step> {
  rising_steps(values[..rise]) + rising_steps(values[rise..].reversed()).reversed()
}

// Isotonic regression: each value is pooled with those before it until it's the highest so far.
fn rising_steps(values: [F64]) -> List<Step> {
  var steps = List<Step>()
  for value in values {
    var step = Step { sum: value, width: 1 }
    while steps.last() is some(last) and last.height() >= step.height() {
      step = Step { sum: last.sum + step.sum, width: last.width + step.width }
      _ = steps.pop()
    }

    steps.push(step)
  }

  steps
}
