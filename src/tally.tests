fn tally_of(terms: [(F64, F64)]) -> Tally {
  var tally = Tally()
  for (sixths, number) in terms { tally.add(sixths, number) }
  tally
}

test "small whole terms add up exactly" (terms: List<(u16, i16)>) {
  tally = tally_of(terms.map(term => (F64(term.0), F64(term.1))))
  expect tally.volume() == F64(terms.sum(term => Int(term.0))) / 6.0
  expect tally.total() == F64(terms.sum(term => Int(term.0) * term.1)) / 6.0
}

test "many terms count, though each is too small to change a plain sum" {
  var tally = tally_of([(6e17, 1.0)])
  for _ in 0..100_000 { tally.add(6.0, 1.0) }
  expect tally.volume().is_near(1e17 + 1e5, 16.0) and tally.total().is_near(1e17 + 1e5, 16.0)
}

test "the smallest numbers keep their precision" {
  expect tally_of([(1.5, 5e-324), (4.5, 5e-324)]).total() == 5e-324
  expect tally_of([(3e20, 0.0), (3e20, 5e-324)]).total() == 5e19 * 5e-324
}

test "a total is infinite only if it's too large for a float" {
  huge = each(F64.max_value(), -F64.max_value())
  expect tally_of([(6.0, huge)]).total() == huge
  expect tally_of([(18.0, huge), (12.0, -huge)]).total().is_near(huge, 1e294)
  expect tally_of([(6e27, 0.0), (6.1, huge)]).total() == huge * 2.0
}

test "the rounding of huge products that cancel doesn't make a total infinite" (sizes: [u32; 3]) {
  // These volumes add up exactly, but their products don't.
  volumes = sizes.map(size => F64(size).ldexp(60))
  terms = volumes.map(sixths => (sixths, 1e308)) + [(volumes.sum(), -1e308)]
  expect tally_of(terms).total() == 0.0
}
