import ./helpers { between }
import ./plain

const wishes = Rules {
  clearance: 30,
  depth: 100,
  limit: 50,
  tolerance: 5,
  references: Map.of_pairs([((0, 0), 7), ((0, 1), 8)]),
  locks: Map.of_pairs([((1, 0), -99), ((0, 1), 3)]),
  tabular: Set(),
  samples: [],
  names: Map(),
}

fn with_mean(mean: Int) -> Measure { Measure { gap: 0, shared_rows: 4, white: 4 * mean + 3 } }

const apart = Measure { gap: none, shared_rows: 0, white: 0 }

fn Band.even_one<T: Lane>(self, pair: Measure, limit: Length) -> Int {
  (gap, depth) = (Int(pair.gap else 13_000), 1000)
  pairs = Measured {
    gaps: filled<T>(gap),
    shared_rows: [i32(pair.shared_rows); lanes],
    shortfalls: [i32((gap + depth) * pair.shared_rows - pair.white); lanes],
    depth,
  }

  @evening(pairs, limit)[7].int()
}

test "the references set the band" {
  expect Band.of(wishes, [with_mean(120), with_mean(-3)])
    == Band { tightest: -3, loosest: 120, rows: 4 }
  expect Band.of(wishes, [with_mean(120), apart]) fails Mistake { line: 8, .. }
  expect Band.of(Rules { ..wishes, references: Map() }, []) fails Mistake { line: none, .. }
}

test "a pair moves to the nearer end of the band, within the limit" {
  band = Band { tightest: 100, loosest: 120, rows: 4 }
  expect [0, 99, 100, 110, 120, 121, 500].map(mean => band.even_one<i16>(with_mean(mean), 50))
    == [50, 1, 0, 0, 0, -1, -50]
  expect band.even_one<i16>(apart, 50) == 0
}

test "a pair that shares few rows is moved less" {
  band = Band { tightest: 100, loosest: 120, rows: 16 }
  expect [0, 99, 140, 500].map(mean => band.even_one<i16>(with_mean(mean), 50)) == [25, 0, -5, -50]
  expect Band { ..band, rows: 1 }.even_one<i16>(with_mean(140), 50) == -20
}

test "floats give exactly the whole-number adjustment" (_seed: u8) {
  (rows, gap, tightest) = (between(1, 65_534), between(-60_000, 90_000), between(-60_000, 90_000))
  white = (gap + between(0, 999)) * rows + each(0, 1, rows - 1) % rows
  pair = Measure { gap: i32(gap), shared_rows: u16(rows), white }
  band = Band { tightest, loosest: tightest + between(0, 999), rows: between(1, 65_534) }
  expect band.even_one<i32>(pair, 32_767) == plain.evening(band, pair, 32_767)
}

fn goal(low: i16, ideal: i16, high: i16) -> Goal<i16> { Goal { low, ideal, high } }

test "the clearance cuts into the tolerance, and overrides a wish" {
  expect decode(about<i16>(-20, -13_000, 5), 5) == goal(-25, -20, -15)
  expect decode(about<i16>(-20, -22, 5), 5) == goal(-22, -20, -15)
  expect decode(about<i16>(-20, 100, 5), 5) == goal(100, 100, 105)
  expect decode(keeping<i16>(-20, -20), 5) == goal(-20, -20, -20)
  expect decode(keeping<i16>(-20, -19), 5) == goal(-19, -19, -14)
}

test "a reference stays as it is if that's clear, and a lock always stays" {
  expect pinned((0, 0), each<Gap?>(30, none), wishes) == 0
  expect pinned((0, 0), 29, wishes) == 1
  expect pinned((1, 0), 0, wishes) == -99
  expect pinned((0, 1), 0, wishes) == 3
}

fn expect_plain_goals<T: Lane>(given: Rules, wish: Int, inherited: Int, gap: Int) {
  (least, tolerance) = (T.of(given.clearance - gap), T.of(given.tolerance))
  codes = [about(T.of(wish), least, tolerance), keeping(T.of(inherited), least)]
  for i, wanted in [plain.Wish.about(i32(wish)), :exactly(i32(inherited))] {
    actual = decode(codes[i], tolerance)
    expected = plain.choose((1, 1), i32(gap), wanted, given)
    expect [actual.low, actual.ideal, actual.high].map(units => i32(units.int()))
      == [expected.low, expected.ideal, expected.high]
  }
}

test "a code holds any goal, up to the ends of what fits in 16 bits" {
  given = Rules { ..wishes, clearance: 2128, limit: 255, tolerance: each(0, 63) }
  expect fits<i16>(given)
  gap = each(-6000, 2127, 2128, 2383, 2384, 12_000)
  expect_plain_goals<i16>(given, each(-255, 0, 255), each(-8191, 0, 8191), gap)
}

test "rules that don't fit in 16 bits take 32, which hold every goal" {
  for given in [
    Rules { ..wishes, clearance: 2187 },
    Rules { ..wishes, limit: 256 },
    Rules { ..wishes, tolerance: 64 },
    Rules { ..wishes, locks: Map.of_pairs([((0, 0), -8192)]) },
  ] {
    expect not fits<i16>(given)
  }

  widest = Rules { ..wishes, clearance: 32_767, limit: 32_767, tolerance: each(0, 32_767) }
  expect fits<i32>(widest)
  gap = each(-65_534, 0, 98_301)
  expect_plain_goals<i32>(widest, each(-32_767, 0, 32_767), each(-65_534, 131_068), gap)
}
