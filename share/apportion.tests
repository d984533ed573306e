// Each pair is a grower's seeds and plants.
fn drawn(counts: [(Int, Int)], size: Size) -> List<Int> {
  draws(counts.map(((seeds, plants)) => Harvest { seeds, plants }), size)
}

test "plants decide a share, and not seeds" {
  expect drawn([(5_000, 10), (900, 20), (700, 30)], 600) == [100, 200, 300]
}

test "the others make up a shortage, in proportion to their plants" {
  expect drawn([(5_000, 10), (900, 20), (150, 30)], 600) == [150, 300, 150]
}

test "making up one shortage can cause another" {
  expect drawn([(5_000, 10), (250, 20), (150, 30)], 600) == [200, 250, 150]
}

test "odd seeds go to the largest remainders, and then to the earliest" {
  expect drawn([(99, 1), (99, 2), (99, 4)], 10) == [1, 3, 6]
  expect drawn([(99, 5), (99, 5), (99, 5)], 101) == [34, 34, 33]
}

test "everything is drawn if there's none to spare" {
  expect drawn([(40, 1), (60, 50)], each(100, 101, 9_000)) == [40, 60]
  expect drawn([], 100).is_empty()
}

test "the largest counts don't overflow" {
  counts = List.filled(500, (100_000_000, 100_000))
  expect drawn(counts, 100_000_000) == List.filled(500, 200_000)
}

test "the most harvests that a batch may have don't overflow" {
  counts = List.filled(max_harvests, (100_000_000, 100_000))
  expect drawn(counts, max_harvests * 111) == List.filled(max_harvests, 111)
}

// The way that a librarian would do it by hand: share out the batch, take all of the first harvest
// that falls short, and start again with the rest.
fn shares_by_hand(harvests: [Harvest], size: Int) -> List<F64> {
  plants = F64(harvests.sum(it => it.plants))
  even = harvests.map(it => F64(size) * F64(it.plants) / plants)
  for i, harvest in harvests {
    if even[i] <= F64(harvest.seeds) { continue }
    var shares = shares_by_hand(harvests[..i] + harvests[i + 1..], size - harvest.seeds)
    shares.insert(i, F64(harvest.seeds))
    return shares
  }

  even
}

test "each draw is the share that's worked out by hand, rounded" (
  counts: List<(u8, u8)>,
  size: u16,
) {
  harvests = counts.map(((plants, spare)) => Harvest {
    seeds: Int(plants) + spare + 1,
    plants: Int(plants) + 1,
  })

  within_reach = Int(size) % (harvests.sum(it => it.seeds) + 2)
  whole = draws(harvests, within_reach)
  for i, exact in shares_by_hand(harvests, within_reach) {
    expect (F64(whole[i]) - exact).abs() < 1.0
  }
}
