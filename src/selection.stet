// Chooses how many bells the evidence supports, by the Bayesian information criterion (BIC).
//
// Bells are added one at a time until more stop paying for themselves, and then any that later ones
// made needless are taken away. Nothing is random, and no guess starts from a known scale.
import ./histogram { Histogram }
import ./libm { Libm }
import ./mixture { Bell, Fit, Mixture }

// A bell has a center, a spread and a share.
const parameters_per_bell = 3.0

// Beyond the BIC's own price, a bell has to make the intervals four times as likely. With no
// margin, about one in ten small sets of random intervals seemed to have a cluster.
const margin_bits = 2.0

// Two bells have nothing to do with each other if they're further apart than both of these. The
// second is counted in the spreads of each.
const min_apart_cents = 100.0
const min_apart_spreads = 3.0

// Fewer intervals than this often bunch by luck, and a larger archive has more places for that.
const handful = 7.0

// Two crowds that are closer than this are often one habit that moved during a song.
const quarter_tone = 50.0

// A smaller gain than this doesn't count, so the search has to end.
const min_gain_bits = 0.1

// A bell may only pay once its neighbors have bells too, so the search goes on past a failure. In a
// long row of habits, many fall short before the background is rid of them all. So a bell that
// saves half of its price doesn't count as a failure.
const patience = 3

// Each guess gets a short trial, and only the best is fitted in full.
const trial_rounds = 12
const full_rounds = 200

// How far on each side of a bin to look for a crowd that has no bell yet, in cents.
const search_reaches = [10.0, 25.0, 60.0]

pub fn best_mixture(histogram: Histogram) -> Mixture {
  empty = Mixture.background_only(histogram)
  if histogram.cents.is_empty() { return empty }

  grown = grow(histogram, mixture.fit(histogram, empty, 0))
  prune(histogram, grown).mixture
}

// Lower is better.
fn score(histogram: Histogram, fit: Fit) -> F64 {
  bells = fit.mixture.bells
  fit.bits + price_of(bells.map(bell => histogram.total * share_at_stake(histogram, bell, bells)))
}

// How many bits some bells have to save, if each is judged on this many intervals.
fn price_of(counts: [F64]) -> F64 {
  Libm.log2(counts).sum(log => parameters_per_bell / 2.0 * log + margin_bits)
}

// The share of the intervals that a bell is judged on. It leaves out those of distant bells, or
// singing more fifths would raise the price of a third. But a bell that's tiny, or that only splits
// another, is judged on them all.
fn share_at_stake(histogram: Histogram, bell: Bell, bells: [Bell]) -> F64 {
  splits_another = bells.any(other => {
    is_larger =
      other.share > bell.share or (other.share == bell.share and other.center > bell.center)
    is_larger and (other.center - bell.center).abs() < quarter_tone
  })

  if splits_another or bell.share * (histogram.total + 1.0) < handful { return 1.0 }

  distant = bells.filter(other => {
    apart = max(min_apart_cents, min_apart_spreads * (bell.spread + other.spread))
    (other.center - bell.center).abs() > apart
  })

  1.0 - distant.sum(other => other.share)
}

fn grow(histogram: Histogram, take start: Fit) -> Fit {
  half_price = price_of([histogram.total]) / 2.0
  var best = start, latest = start, failures = 0
  while failures < patience {
    guesses = with_a_new_bell(histogram, latest.mixture) + with_a_bell_split(latest.mixture)
    earlier_bits = latest.bits
    latest = fit_best_guess(histogram, guesses) else break
    if is_better(histogram, latest, best) {
      best = latest
      failures = 0
    } else if earlier_bits - latest.bits < half_price {
      failures += 1
    }
  }

  best
}

fn prune(histogram: Histogram, take start: Fit) -> Fit {
  var best = start
  loop {
    smaller = fit_best_guess(histogram, with_a_bell_removed(best.mixture)) else break
    if not is_better(histogram, smaller, best) { break }
    best = smaller
  }

  best
}

fn is_better(histogram: Histogram, fit: Fit, other: Fit) -> Bool {
  score(histogram, fit) < score(histogram, other) - min_gain_bits
}

fn fit_best_guess(histogram: Histogram, guesses: [Mixture]) -> Fit? {
  trials = guesses.map(guess => mixture.fit(histogram, guess, trial_rounds))
  winner = try trials.min_by(trial => score(histogram, trial))
  mixture.fit(histogram, winner.mixture, full_rounds)
}

fn with_a_new_bell(histogram: Histogram, current: Mixture) -> List<Mixture> {
  search_reaches.filter_map(reach => {
    added = try bell_for_largest_crowd(histogram, current, reach)
    others = current.bells.map(bell => Bell { ..bell, share: bell.share * (1.0 - added.share) })
    Mixture { ..current, bells: others + [added] }
  })
}

// Finds the window that holds the most surprising surplus of intervals over what's expected there.
fn bell_for_largest_crowd(histogram: Histogram, current: Mixture, reach: F64) -> Bell? {
  above_start = current.shares_above(histogram.cents.map(cents => cents - reach))
  above_end = current.shares_above(histogram.cents.map(cents => cents + reach))
  background = current.background_densities(histogram.cents)
  var best: Bell? = none, best_surprise = 0.0
  for bin, center in histogram.cents {
    (first, end) = histogram.bins_near(center, reach)
    found = histogram.counts[first..end].sum()
    past_end = max(center + reach - current.range - current.overhang, 0.0)
    expected = histogram.total * (above_start[bin] - above_end[bin] + background[bin] * past_end)

    // A count's square root varies by the same amount, however large the count is.
    surprise = found.sqrt() - expected.sqrt()
    if surprise > best_surprise {
      best_surprise = surprise
      share = (found - expected) / (histogram.total + 1.0)
      best = Bell { center, spread: reach / 2.0, share }
    }
  }

  best
}

fn with_a_bell_split(current: Mixture) -> List<Mixture> {
  List.filled_by(current.bells.size, at => {
    var bells = current.bells
    whole = bells.remove(at)

    // Together, the two halves have the center and the spread of the whole.
    for side in [-0.8, 0.8] {
      center = (whole.center + side * whole.spread).abs()
      spread = max(0.6 * whole.spread, mixture.min_spread)
      bells.push(Bell { center, spread, share: whole.share / 2.0 })
    }

    Mixture { ..current, bells }
  })
}

fn with_a_bell_removed(current: Mixture) -> List<Mixture> {
  List.filled_by(current.bells.size, at => {
    var bells = current.bells
    _ = bells.remove(at)
    Mixture { ..current, bells }
  })
}
