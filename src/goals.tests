const wishes = Rules {
  clearance: 30,
  depth: 100,
  limit: 50,
  tolerance: 5,
  references: Map.of_pairs([((0, 0), 7), ((0, 1), 8)]),
  locks: Map.of_pairs([((1, 0), -99), ((0, 1), 3)]),
  samples: [],
}

fn with_mean(mean: Int) -> Measure { Measure { gap: 0, shared_rows: 4, white: 4 * mean + 3 } }

const apart = Measure { gap: none, shared_rows: 0, white: 0 }

test "the references set the band" {
  expect Band.of([[with_mean(120), with_mean(-3)]], wishes)
    == Band { tightest: -3, loosest: 120, rows: 4 }
  expect Band.of([[with_mean(120), apart]], wishes) fails Mistake { line: 8, .. }
  expect Band.of([], Rules { ..wishes, references: Map() }) fails Mistake { line: none, .. }
}

test "a pair moves to the nearer end of the band, within the limit" {
  band = Band { tightest: 100, loosest: 120, rows: 4 }
  expect [0, 99, 100, 110, 120, 121, 500].map(mean => band.evening(with_mean(mean), 50))
    == [50, 1, 0, 0, 0, -1, -50]
  expect band.evening(apart, 50) == 0
}

test "a pair that shares few rows is moved less" {
  band = Band { tightest: 100, loosest: 120, rows: 16 }
  expect [0, 99, 140, 500].map(mean => band.evening(with_mean(mean), 50)) == [25, 0, -5, -50]
  expect Band { ..band, rows: 1 }.evening(with_mean(140), 50) == -20
}

test "the clearance cuts into the tolerance, and overrides a wish" {
  expect choose((1, 1), none, :about(-20), wishes) == Goal { low: -25, ideal: -20, high: -15 }
  expect choose((1, 1), 52, :about(-20), wishes) == Goal { low: -22, ideal: -20, high: -15 }
  expect choose((1, 1), -70, :about(-20), wishes) == Goal { low: 100, ideal: 100, high: 105 }
  expect choose((1, 1), 50, :exactly(-20), wishes) == Goal.exactly(-20)
  expect choose((1, 1), 49, :exactly(-20), wishes) == Goal { low: -19, ideal: -19, high: -14 }
}

test "a reference stays as it is if that's clear, and a lock always stays" {
  expect choose((0, 0), 30, :about(-20), wishes) == Goal.exactly(0)
  expect choose((0, 0), 29, :about(-20), wishes) == Goal.exactly(1)
  expect choose((1, 0), 0, :about(20), wishes) == Goal.exactly(-99)
  expect choose((0, 1), 0, :about(20), wishes) == Goal.exactly(3)
}
