// Each pair is a grower's seeds and plants.
fn drawn(counts: [(Int, Int)], size: Size) -> List<Int> {
  draws(counts.map(((seeds, plants)) => Stock { seeds, plants }), size)
}

test "plants decide a share, and not seeds" {
  expect drawn([(5_000, 10), (900, 20), (700, 30)], 600) == [100, 200, 300]
}

test "the others make up a shortage, in proportion to their plants" {
  expect drawn([(5_000, 10), (900, 20), (150, 30)], 600) == [150, 300, 150]
}

test "making up one shortage can cause another" {
  expect drawn([(5_000, 10), (250, 20), (150, 30)], 600) == [200, 250, 150]
}

test "odd seeds go to the largest remainders, and then to the earliest" {
  expect drawn([(99, 1), (99, 2), (99, 4)], 10) == [1, 3, 6]
  expect drawn([(99, 5), (99, 5), (99, 5)], 101) == [34, 34, 33]
}

test "everything is drawn if there's none to spare" {
  expect drawn([(40, 1), (60, 50)], each(100, 101, 9_000)) == [40, 60]
  expect drawn([], 100).is_empty()
}

test "a stock with fewer seeds than plants is still weighed by its plants" {
  expect drawn([(99, 10), (5, 30)], 6) == [2, 4]
  expect drawn([(99, 10), (5, 30)], 20) == [15, 5]
}

test "an empty stock makes no difference to the others" (counts: List<(u8, u8)>, size: u8) {
  others = counts.map(((seeds, plants)) => (Int(seeds), Int(plants) + 1))
  expect drawn([(0, 7)] + others, size) == [0] + drawn(others, size)
}

test "the largest counts don't overflow" {
  counts = List.filled(500, (100_000_000, 100_000))
  expect drawn(counts, 100_000_000) == List.filled(500, 200_000)
}

test "the most stocks that a batch may have don't overflow" {
  counts = List.filled(max_stocks, (100_000_000, 100_000))
  expect drawn(counts, max_stocks * 111) == List.filled(max_stocks, 111)
}

// The way that a librarian would do it by hand: share out the batch, take all of the first stock
// that falls short, and start again with the rest.
fn shares_by_hand(stocks: [Stock], size: Int) -> List<F64> {
  plants = F64(stocks.sum(it => it.plants))
  even = stocks.map(it => F64(size) * F64(it.plants) / plants)
  for i, stock in stocks {
    if even[i] <= F64(stock.seeds) { continue }
    var shares = shares_by_hand(stocks[..i] + stocks[i + 1..], size - stock.seeds)
    shares.insert(i, F64(stock.seeds))
    return shares
  }

  even
}

type SomeSeeds = Int where 0 <= it <= 511

test "each draw is the share that's worked out by hand, rounded" (
  counts: List<(u8, SomeSeeds)>,
  size: u16,
) {
  stocks = counts.map(((plants, seeds)) => Stock { seeds, plants: Int(plants) + 1 })

  within_reach = Int(size) % (stocks.sum(it => it.seeds) + 2)
  whole = draws(stocks, within_reach)
  for i, exact in shares_by_hand(stocks, within_reach) {
    expect (F64(whole[i]) - exact).abs() < 1.0
  }
}

// ## Top-ups

// Each triple is what a grower has given, what they can spare, and their plants.
fn topped_up(counts: [(Int, Int, Int)], missing: Size) -> List<Int> {
  givers = counts.map(((given, spare, plants)) => Giver {
    stock: Stock { seeds: given + spare, plants },
    given,
  })

  further_draws(givers, missing)
}

test "a top-up draws first on whoever has given fewest per plant" {
  counts: [(Int, Int, Int)] = [(90, 999, 10), (100, 999, 20), (0, 999, 30)]
  expect topped_up(counts, 150) == [0, 0, 150]
  expect topped_up(counts, 200) == [0, 20, 180]
  expect topped_up(counts, 410) == [10, 100, 300]
}

test "leaving out one who is above the level can leave another above it" {
  expect topped_up([(900, 99, 1), (50, 999, 1), (0, 999, 1)], 40) == [0, 0, 40]
}

test "a shortage can raise the level past someone who was above it" {
  expect topped_up([(50, 999, 1), (0, 10, 1)], 40) == [30, 10]
}

test "a top-up's odd seeds go to the largest remainders, and then to the earliest" {
  expect topped_up([(1, 99, 1), (1, 99, 2), (1, 99, 4)], 7) == [0, 2, 5]
  expect topped_up([(9, 99, 5), (3, 99, 5), (2, 99, 5)], 2) == [0, 1, 1]
}

test "a top-up takes all that can be spared if that isn't enough" {
  expect topped_up([(500, 3, 1), (0, 4, 50), (7, 0, 2)], each(7, 8, 9_000)) == [3, 4, 0]
  expect topped_up([], 5).is_empty()
}

test "a top-up of the most stocks that a batch may have doesn't overflow" {
  counts = List.filled(max_stocks - 1, (1, 99_999_999, 100_000)) + [(100_111, 9, 1)]
  expect topped_up(counts, (max_stocks - 1) * 110) == List.filled(max_stocks - 1, 110) + [0]
}

type Few = Int where 0 <= it <= 40
type FewPlants = Int where 1 <= it <= 4
type FewGivers = List<(Few, Few, FewPlants)> where it.size <= 5

// Finds the highest level that takes no more than is missing, by trial. It's in drops per plant,
// and a seed has so many drops that these growers' plants, which are 20 at most, divide it evenly.
fn poured_by_hand(counts: FewGivers, missing: Int) -> List<Int> {
  drops = 232_792_560
  var level = 0
  var poured = List.filled(counts.size, 0)
  for bit in reverse 0..36 {
    trial = level + (1 << bit)
    taken = counts.map(
      ((given, spare, plants)) => (trial * plants - Int(given) * drops).clamp(0, Int(spare) * drops)
    )
    if taken.sum() <= missing * drops { (level, poured) = (trial, taken) }
  }

  var whole = poured.map(it => it / drops)
  in_line = List.filled_by(counts.size, i => i).sorted_by(i => (-(poured[i] % drops), i))
  for i in in_line[..poured.sum() / drops - whole.sum()] { whole[i] += 1 }
  whole
}

test "each further draw is the one that's worked out by hand" (counts: FewGivers, missing: u8) {
  within_reach = Int(missing) % (counts.sum(it => it.1) + 2)
  expect topped_up(counts.map(it => (Int(it.0), Int(it.1), Int(it.2))), within_reach)
    == poured_by_hand(counts, within_reach)
}
