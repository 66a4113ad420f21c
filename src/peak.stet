// A cluster is a peak, and not a bell. Singing is seldom exactly bell-shaped, so with enough
// evidence one lopsided or long-tailed habit is fitted by several bells, which make one peak.
import ./mixture { Bell, Mixture, summed_densities }

// Its tallest bell comes first.
pub data Peak { bells: List<Bell> }

pub fn Peak.summit(self) -> F64 { @bells[0].center }

pub fn Peak.height_in(self, fitted: Mixture) -> F64 {
  summed_densities(fitted.bells, [@summit()])[0]
}

// A lone bell's weight is exactly 1, so rounding can't push its spread over the director's limit.
fn Peak.weight_of(self, bell: Bell) -> F64 { bell.share / @bells.sum(it => it.share) }

pub fn Peak.center(self) -> F64 { @bells.sum(bell => @weight_of(bell) * bell.center) }

pub fn Peak.spread(self) -> F64 {
  center = @center()
  variance =
    @bells.sum(bell => @weight_of(bell) * (bell.spread.powi(2) + (bell.center - center).powi(2)))
  variance.sqrt()
}

// The chance that one of the peak's own intervals is further out than each point, on either side.
pub fn Peak.chances_further_out(self, points: [F64]) -> List<F64> {
  var above = List.filled(points.size, 0.0)
  for bell in @bells {
    weight = @weight_of(bell)
    for at, chance in bell.chances_above(points) { above[at] += weight * chance }
  }

  above.map(chance => 2.0 * min(chance, 1.0 - chance))
}
