// Decides how many seeds to draw from each grower's stock.
//
// Every plant is asked for the same number of seeds, which is the *rate*. A stock that's short of
// that gives all that it has, and the rate rises until the others have made up the shortage. The
// exact shares are then rounded to whole seeds.
import ./seeds { PlantCount }

// The limits of SeedCount and PlantCount. If those are raised alone, the proofs here fail.
const max_seeds = 100_000_000
const max_plants = 100_000

// With more stocks than this, the largest counts could overflow.
pub const max_stocks = 900_000

// The seed that a grower has to give, and how many plants they saved it from. Once they've handed
// some over, that may be fewer seeds than plants, or none.
pub data Stock { seeds: Int, plants: PlantCount } where 0 <= seeds <= max_seeds

// So many seeds for so many plants. It's a fraction, so that nothing is rounded until the end.
data Rate { seeds: Int, plants: Int }
  where 0 <= seeds <= max_seeds and 1 <= plants <= max_stocks * max_plants

// Returns the number of seeds to draw from each stock, for a batch of `size` seeds.
pub fn draws(stocks: [Stock], size: Size) -> List<Int> {
  require stocks.size <= max_stocks and size <= max_seeds
  claim terminates
  claim never panics
  claim result.size == stocks.size
  claim every i in 0..result.size { 0 <= result[i] <= stocks[i].seeds }
  claim result.sum() == min(size, stocks.sum(it => it.seeds))

  // Nobody gives more for each plant than someone who has seed left, give or take a seed each.
  claim every i in 0..result.size {
    every j in 0..result.size {
      if result[i] < stocks[i].seeds {
        (result[j] - 1) * stocks[i].plants < (result[i] + 1) * stocks[j].plants
      }
    }
  }

  // Nobody gives more seeds than they have plants until everybody has given that many, or run out.
  claim (every i in 0..result.size { result[i] >= min(stocks[i].plants, stocks[i].seeds) })
    or (every i in 0..result.size { result[i] <= stocks[i].plants })

  if stocks.sum(it => it.seeds) <= size { return stocks.map(it => it.seeds) }

  rate = fair_rate(stocks, size)
  drawn = round_to_total(stocks.map(it => quota(it, rate)), rate.plants, size)
  prove every i in 0..drawn.size {
    every j in 0..drawn.size {
      if drawn[i] < stocks[i].seeds {
        (drawn[j] - 1) * stocks[i].plants < (drawn[i] + 1) * stocks[j].plants
      }
    }
  } by {
    nobody_gives_more(stocks[i], drawn[i], stocks[j], drawn[j], rate)
  }

  drawn
}

// A stock's exact share at this rate, multiplied by `rate.plants` to keep it whole.
fn quota(stock: Stock, rate: Rate) -> Int {
  min(stock.seeds * rate.plants, stock.plants * rate.seeds)
}

fn is_short(stock: Stock, rate: Rate) -> Bool {
  stock.seeds * rate.plants < stock.plants * rate.seeds
}

// Finds the rate at which the exact shares add up to `size`. Each round finds at least one more
// stock that's short, so there are no more rounds than stocks.
fn fair_rate(stocks: [Stock], size: Size) -> Rate {
  proved require stocks.size <= max_stocks and size <= max_seeds
  proved require size < stocks.sum(it => it.seeds)
  claim stocks.sum(it => quota(it, result)) == size * result.plants

  var rate = Rate { seeds: 0, plants: 1 }
  while stocks.sum(it => quota(it, rate)) != size * rate.plants {
    invariant stocks.sum(it => quota(it, rate)) <= size * rate.plants
    decreases rounds_left(stocks, size, rate)

    proof seed_is_left(stocks, size, rate)
    next = Rate {
      seeds: size - stocks.filter(it => is_short(it, rate)).sum(it => it.seeds),
      plants: stocks.filter(it => not is_short(it, rate)).sum(it => it.plants),
    }

    proof each_round_gains(stocks, size, rate, next)
    rate = next
  }

  rate
}

// Divides each quota by `unit`, rounding down, and then rounds up those with the largest remainders
// until they come to `total`. The earlier of two equal remainders goes first.
fn round_to_total(quotas: [Int], unit: Int, total: Int) -> List<Int> {
  proved require unit >= 1 and quotas.sum() == total * unit
  proved require every exact in quotas { exact >= 0 }
  claim result.size == quotas.size and result.sum() == total
  claim every i in 0..result.size { (result[i] - 1) * unit < quotas[i] < (result[i] + 1) * unit }

  var rounded = quotas.map(exact => exact / unit), remainders = quotas.map(exact => exact % unit)
  for given in rounded.sum()..total {
    invariant rounded.size == quotas.size and remainders.size == quotas.size
    invariant rounded.sum() == given and remainders.sum() == (total - given) * unit
    invariant every i in 0..quotas.size {
      quotas[i] == rounded[i] * unit + remainders[i] and -unit < remainders[i] < unit
    }

    largest = position_of_largest(remainders)
    prove remainders[largest] > 0
    rounded[largest] += 1
    remainders[largest] -= unit
  }

  rounded
}

fn position_of_largest(numbers: [Int]) -> Int {
  claim if numbers.sum() > 0 { 0 <= result < numbers.size and numbers[result] > 0 }

  var largest = 0
  for i, number in numbers {
    if number > numbers[largest] { largest = i }
  }

  largest
}

// ## Why the search for a rate ends

spec fn short_seeds(stocks: [Stock], rate: Rate) -> Int {
  stocks.filter(it => is_short(it, rate)).sum(it => it.seeds)
}

spec fn other_plants(stocks: [Stock], rate: Rate) -> Int {
  stocks.filter(it => not is_short(it, rate)).sum(it => it.plants)
}

spec fn rounds_left(stocks: [Stock], size: Int, rate: Rate) -> Int {
  if stocks.sum(it => quota(it, rate)) == size * rate.plants { return 0 }
  1 + stocks.count(it => not is_short(it, rate))
}

// A stock's quota at `next`, if the same stocks were short there as at `rate`.
spec fn expected_quota(stock: Stock, rate: Rate, next: Rate) -> Int {
  if is_short(stock, rate) { stock.seeds * next.plants } else { stock.plants * next.seeds }
}

proof fn expected_total(stocks: [Stock], rate: Rate, next: Rate) {
  claim stocks.sum(it => expected_quota(it, rate, next))
    == short_seeds(stocks, rate) * next.plants + other_plants(stocks, rate) * next.seeds

  if stocks.size > 0 { expected_total(stocks[..stocks.size - 1], rate, next) }
}

// While the quotas come to too little, someone isn't short, and there's seed left to ask them for.
proof fn seed_is_left(stocks: [Stock], size: Size, rate: Rate) {
  require size < stocks.sum(it => it.seeds)
  require stocks.sum(it => quota(it, rate)) < size * rate.plants
  claim 0 <= short_seeds(stocks, rate) < size
  claim 1 <= other_plants(stocks, rate) <= stocks.size * max_plants
  claim other_plants(stocks, rate) * rate.seeds < (size - short_seeds(stocks, rate)) * rate.plants

  expected_total(stocks, rate, rate)
  sum_same(stocks, it => quota(it, rate), it => expected_quota(it, rate, rate))
  prove short_seeds(stocks, rate) >= 0 and other_plants(stocks, rate) >= 0
}

// The next rate is higher, and never too high. Either it's the answer, or another stock is short.
proof fn each_round_gains(stocks: [Stock], size: Size, rate: Rate, next: Rate) {
  require stocks.sum(it => quota(it, rate)) < size * rate.plants
  require next.seeds == size - short_seeds(stocks, rate)
  require next.plants == other_plants(stocks, rate)
  require next.plants * rate.seeds < next.seeds * rate.plants
  claim stocks.sum(it => quota(it, next)) <= size * next.plants
  claim rounds_left(stocks, size, next) < rounds_left(stocks, size, rate)

  expected_total(stocks, rate, next)
  sum_le(stocks, it => quota(it, next), it => expected_quota(it, rate, next))
  shortages_grow(stocks, rate, next)
}

// A stock that is short stays short at a higher rate.
proof fn shortages_grow(stocks: [Stock], rate: Rate, next: Rate) {
  require next.plants * rate.seeds < next.seeds * rate.plants

  spec (before, after) =
    (stocks.count(it => not is_short(it, rate)), stocks.count(it => not is_short(it, next)))
  claim after <= before
  claim if after == before {
    stocks.sum(it => quota(it, next)) == stocks.sum(it => expected_quota(it, rate, next))
  }

  if stocks.last() is some(last) { shortages_grow(stocks[..stocks.size - 1], rate, next) }
}

// ## Why the draws are fair

// If `a` has seed left, it wasn't short, so it was asked for the full rate. Nobody is asked for
// more.
proof fn nobody_gives_more(a: Stock, from_a: Int, b: Stock, from_b: Int, rate: Rate) {
  require quota(a, rate) < (from_a + 1) * rate.plants
  require (from_b - 1) * rate.plants < quota(b, rate)
  claim if from_a < a.seeds { (from_b - 1) * a.plants < (from_a + 1) * b.plants }

  if from_a < a.seeds { prove a.plants * rate.seeds < (from_a + 1) * rate.plants }
}
