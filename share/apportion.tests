// Each pair is a grower's seeds and plants.
fn drawn(counts: [(Int, Int)], size: Size) -> List<Int> {
  draws(counts.map(((seeds, plants)) => Stock { seeds, plants }), size)
}

test "plants decide a share, and not seeds" {
  expect drawn([(5_000, 10), (900, 20), (700, 30)], 600) == [100, 200, 300]
}

test "the others make up a shortage, in proportion to their plants" {
  expect drawn([(5_000, 10), (900, 20), (150, 30)], 600) == [150, 300, 150]
}

test "making up one shortage can cause another" {
  expect drawn([(5_000, 10), (250, 20), (150, 30)], 600) == [200, 250, 150]
}

test "odd seeds go to the largest remainders, and then to the earliest" {
  expect drawn([(99, 1), (99, 2), (99, 4)], 10) == [1, 3, 6]
  expect drawn([(99, 5), (99, 5), (99, 5)], 101) == [34, 34, 33]
}

test "everything is drawn if there's none to spare" {
  expect drawn([(40, 1), (60, 50)], each(100, 101, 9_000)) == [40, 60]
  expect drawn([], 100).is_empty()
}

test "a stock with fewer seeds than plants is still weighed by its plants" {
  expect drawn([(99, 10), (5, 30)], 6) == [2, 4]
  expect drawn([(99, 10), (5, 30)], 20) == [15, 5]
}

test "an empty stock makes no difference to the others" (counts: List<(u8, u8)>, size: u8) {
  others = counts.map(((seeds, plants)) => (Int(seeds), Int(plants) + 1))
  expect drawn([(0, 7)] + others, size) == [0] + drawn(others, size)
}

test "the largest counts don't overflow" {
  counts = List.filled(500, (100_000_000, 100_000))
  expect drawn(counts, 100_000_000) == List.filled(500, 200_000)
}

test "the most stocks that a batch may have don't overflow" {
  counts = List.filled(max_stocks, (100_000_000, 100_000))
  expect drawn(counts, max_stocks * 111) == List.filled(max_stocks, 111)
}

// The way that a librarian would do it by hand: share out the batch, take all of the first stock
// that falls short, and start again with the rest.
fn shares_by_hand(stocks: [Stock], size: Int) -> List<F64> {
  plants = F64(stocks.sum(it => it.plants))
  even = stocks.map(it => F64(size) * F64(it.plants) / plants)
  for i, stock in stocks {
    if even[i] <= F64(stock.seeds) { continue }
    var shares = shares_by_hand(stocks[..i] + stocks[i + 1..], size - stock.seeds)
    shares.insert(i, F64(stock.seeds))
    return shares
  }

  even
}

type SomeSeeds = Int where 0 <= it <= 511

test "each draw is the share that's worked out by hand, rounded" (
  counts: List<(u8, SomeSeeds)>,
  size: u16,
) {
  stocks = counts.map(((plants, seeds)) => Stock { seeds, plants: Int(plants) + 1 })

  within_reach = Int(size) % (stocks.sum(it => it.seeds) + 2)
  whole = draws(stocks, within_reach)
  for i, exact in shares_by_hand(stocks, within_reach) {
    expect (F64(whole[i]) - exact).abs() < 1.0
  }
}
