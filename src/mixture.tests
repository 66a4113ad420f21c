import ./synthetic { source }

fn guess_at(centers: [F64]) -> Mixture {
  Mixture { bells: centers.map(center => Bell { center, spread: 30.0, share: 0.3 }), range: 1200.0 }
}

test "a rough guess settles on the true bells, and leaves strays to the background" {
  sizes = synthetic.sizes(1, [source(347.0, 18.0, 1200), source(703.0, 8.0, 600)], strays: 200)
  bells = fit(Histogram.of(sizes), guess_at([300.0, 740.0]), 200).mixture.bells
  expect bells.size == 2
  expect (bells[0].center - 347.0).abs() < 1.5 and (bells[0].spread - 18.0).abs() < 1.0
  expect (bells[1].center - 703.0).abs() < 1.5 and (bells[1].spread - 8.0).abs() < 1.0
  expect (bells[0].share - 0.6).abs() < 0.02 and (bells[1].share - 0.3).abs() < 0.02
}

test "a bell doesn't collapse onto a repeated value, and one that explains nothing is dropped" {
  histogram = Histogram.of(List.filled(9, 702_000))
  [bell] = fit(histogram, guess_at([100.0, 690.0]), 200).mixture.bells else panic("one is left")
  expect bell.center.is_near(702.0, 1e-9) and bell.spread == 5.0
}

test "gaps around a unison are one folded bell, with the singers' true spread" {
  sizes = synthetic.sizes(1, [source(0.0, 20.0, 2000)])
  [bell] = fit(Histogram.of(sizes), guess_at([1.0]), 200).mixture.bells else panic("it's kept")
  expect bell.center < 2.0 and (bell.spread - 20.0).abs() < 1.0
}

test "the bits agree with a plain likelihood of the unbinned intervals" {
  sizes = synthetic.sizes(each(0..5), [source(350.0, 15.0, 60), source(400.0, 9.0, 40)], strays: 9)
  result = fit(Histogram.of(sizes), guess_at([340.0, 410.0]), 200)
  bells = result.mixture.bells
  plain_bits = sizes.sum(size => {
    var density = (1.0 - bells.sum(bell => bell.share)) / 1200.0
    for bell in bells {
      z = (F64(size) / 1000.0 - bell.center) / bell.spread
      density += bell.share * (-z * z / 2.0).exp() / (bell.spread * 2.5066282746)
    }

    0.0 - density.log2()
  })

  expect (result.bits - plain_bits).abs() < 0.05
}

test "the share above a point counts both the bells and the background" {
  shares = guess_at([600.0]).shares_above([0.0, 600.0, 630.0, 1500.0])
  for at, expected in [1.0, 0.5, 0.3 * 0.158655 + 0.7 * 570.0 / 1200.0, 0.0] {
    expect (shares[at] - expected).abs() < 1e-6
  }
}

test "the background explains no more than its share, however far the intervals go" {
  far = source(each(900.0, 1200.0, 1400.0, 4000.0), 30.0, each(1, 20, 200))
  histogram = Histogram.of(synthetic.sizes(1, [source(700.0, 10.0, 500), far], strays: 100))
  guess = Mixture { ..Mixture.background_only(histogram), bells: guess_at([700.0]).bells }
  fitted = fit(histogram, guess, 200).mixture

  widest = max(histogram.cents[histogram.cents.size - 1], 1200.0)
  points = List.filled_by(10_000, at => widest * F64(at) / 10_000.0)
  explained = fitted.background_densities(points).sum() * widest / 10_000.0
  expect (explained + fitted.bells[0].share - 1.0).abs() < 0.001
  expect (fitted.shares_above([0.0])[0] - 1.0).abs() < 1e-9
}
