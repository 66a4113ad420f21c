// Chooses how many bells the evidence supports, by the Bayesian information criterion (BIC).
//
// Bells are added one at a time until more stop paying for themselves, and then any that later ones
// made needless are taken away. Nothing is random, and no guess starts from a known scale.
import ./histogram { Histogram }
import ./libm { Libm }
import ./mixture { Bell, Fit, Mixture }

// A bell has a center, a spread and a share.
const parameters_per_bell = 3.0

// Beyond the BIC's own price, a bell has to make the intervals four times as likely. With no
// margin, about one in ten small sets of random intervals seemed to have a cluster.
const margin_bits = 2.0

// A smaller gain than this doesn't count, so the search has to end.
const min_gain_bits = 0.1

// A bell may only pay once its neighbors have bells too, so the search goes on past a failure.
const patience = 3

// Each guess gets a short trial, and only the best is fitted in full.
const trial_rounds = 12
const full_rounds = 200

// How far on each side of a bin to look for a crowd that has no bell yet, in cents.
const search_reaches = [10.0, 25.0, 60.0]

pub fn best_mixture(histogram: Histogram) -> Mixture {
  empty = Mixture.background_only(histogram)
  if histogram.cents.is_empty() { return empty }

  price = parameters_per_bell / 2.0 * Libm.log2([histogram.total])[0] + margin_bits
  grown = grow(histogram, mixture.fit(histogram, empty, 0), price)
  prune(histogram, grown, price).mixture
}

// Lower is better. `price` is how many bits each bell has to save.
fn score(fit: Fit, price: F64) -> F64 { fit.bits + price * F64(fit.mixture.bells.size) }

fn grow(histogram: Histogram, take start: Fit, price: F64) -> Fit {
  var best = start, latest = start, failures = 0
  while failures < patience {
    guesses = with_a_new_bell(histogram, latest.mixture) + with_a_bell_split(latest.mixture)
    latest = fit_best_guess(histogram, guesses, price) else break
    if is_better(latest, best, price) {
      best = latest
      failures = 0
    } else {
      failures += 1
    }
  }

  best
}

fn prune(histogram: Histogram, take start: Fit, price: F64) -> Fit {
  var best = start
  loop {
    smaller = fit_best_guess(histogram, with_a_bell_removed(best.mixture), price) else break
    if not is_better(smaller, best, price) { break }
    best = smaller
  }

  best
}

fn is_better(fit: Fit, other: Fit, price: F64) -> Bool {
  score(fit, price) < score(other, price) - min_gain_bits
}

fn fit_best_guess(histogram: Histogram, guesses: [Mixture], price: F64) -> Fit? {
  trials = guesses.map(guess => mixture.fit(histogram, guess, trial_rounds))
  winner = try trials.min_by(trial => score(trial, price))
  mixture.fit(histogram, winner.mixture, full_rounds)
}

fn with_a_new_bell(histogram: Histogram, current: Mixture) -> List<Mixture> {
  search_reaches.filter_map(reach => {
    added = try bell_for_largest_crowd(histogram, current, reach)
    others = current.bells.map(bell => Bell { ..bell, share: bell.share * (1.0 - added.share) })
    Mixture { ..current, bells: others + [added] }
  })
}

// Finds the window that holds the most surprising surplus of intervals over what's expected there.
fn bell_for_largest_crowd(histogram: Histogram, current: Mixture, reach: F64) -> Bell? {
  above_start = current.shares_above(histogram.cents.map(cents => cents - reach))
  above_end = current.shares_above(histogram.cents.map(cents => cents + reach))
  background = current.background_densities(histogram.cents)
  var best: Bell? = none, best_surprise = 0.0
  for bin, center in histogram.cents {
    (first, end) = histogram.bins_near(center, reach)
    found = histogram.counts[first..end].sum()
    past_end = max(center + reach - current.range - current.overhang, 0.0)
    expected = histogram.total * (above_start[bin] - above_end[bin] + background[bin] * past_end)

    // A count's square root varies by the same amount, however large the count is.
    surprise = found.sqrt() - expected.sqrt()
    if surprise > best_surprise {
      best_surprise = surprise
      share = (found - expected) / (histogram.total + 1.0)
      best = Bell { center, spread: reach / 2.0, share }
    }
  }

  best
}

fn with_a_bell_split(current: Mixture) -> List<Mixture> {
  List.filled_by(current.bells.size, at => {
    var bells = current.bells
    whole = bells.remove(at)

    // Together, the two halves have the center and the spread of the whole.
    for side in [-0.8, 0.8] {
      center = (whole.center + side * whole.spread).abs()
      spread = max(0.6 * whole.spread, mixture.min_spread)
      bells.push(Bell { center, spread, share: whole.share / 2.0 })
    }

    Mixture { ..current, bells }
  })
}

fn with_a_bell_removed(current: Mixture) -> List<Mixture> {
  List.filled_by(current.bells.size, at => {
    var bells = current.bells
    _ = bells.remove(at)
    Mixture { ..current, bells }
  })
}
