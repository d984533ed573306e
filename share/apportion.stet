// Decides how many seeds to draw from each grower's stock.
//
// Every plant is asked for the same number of seeds, which is the *rate*. A stock that's short of
// that gives all that it has, and the rate rises until the others have made up the shortage. The
// exact shares are then rounded to whole seeds.
//
// A top-up counts what has been handed over toward the rate. That's never handed back, so the rate
// falls to allow for anyone who has already given more.
import ./seeds { PlantCount }

// The limits of SeedCount and PlantCount. If those are raised alone, the proofs here fail.
const max_seeds = 100_000_000
const max_plants = 100_000

// With more stocks than this, the largest counts could overflow.
pub const max_stocks = 900_000

// The most seed that a grower can give, and how many plants they saved it from. That may be fewer
// seeds than plants, or none.
pub data Stock { seeds: Int, plants: PlantCount } where 0 <= seeds <= max_seeds

// A grower's stock, and how much of it they've already handed over.
pub data Giver { stock: Stock, given: Int } where 0 <= given <= stock.seeds

pub fn Giver.spare(self) -> Int { @stock.seeds - @given }

// So many seeds for so many plants. It's a fraction, so that nothing is rounded until the end.
data Rate { seeds: Int, plants: Int }
  where 0 <= seeds <= max_seeds and 1 <= plants <= max_stocks * max_plants

// Returns the number of seeds to draw from each stock, for a batch of `size` seeds.
pub fn draws(stocks: [Stock], size: Size) -> List<Int> {
  require stocks.size <= max_stocks and size <= max_seeds
  claim terminates
  claim never panics
  claim result.size == stocks.size
  claim every i in 0..result.size { 0 <= result[i] <= stocks[i].seeds }
  claim result.sum() == min(size, stocks.sum(it => it.seeds))

  // Nobody gives more for each plant than someone who has seed left, give or take a seed each.
  claim every i in 0..result.size {
    every j in 0..result.size {
      if result[i] < stocks[i].seeds {
        (result[j] - 1) * stocks[i].plants < (result[i] + 1) * stocks[j].plants
      }
    }
  }

  // Nobody gives more seeds than they have plants until everybody has given that many, or run out.
  claim (every i in 0..result.size { result[i] >= min(stocks[i].plants, stocks[i].seeds) })
    or (every i in 0..result.size { result[i] <= stocks[i].plants })

  if stocks.sum(it => it.seeds) <= size { return stocks.map(it => it.seeds) }

  rate = fair_rate(stocks, size)
  drawn = round_to_total(stocks.map(it => quota(it, rate)), rate.plants, size)
  prove every i in 0..drawn.size {
    every j in 0..drawn.size {
      if drawn[i] < stocks[i].seeds {
        (drawn[j] - 1) * stocks[i].plants < (drawn[i] + 1) * stocks[j].plants
      }
    }
  } by {
    nobody_gives_more(stocks[i], drawn[i], stocks[j], drawn[j], rate)
  }

  drawn
}

// A stock's exact share at this rate, multiplied by `rate.plants` to keep it whole.
fn quota(stock: Stock, rate: Rate) -> Int {
  min(stock.seeds * rate.plants, stock.plants * rate.seeds)
}

fn is_short(stock: Stock, rate: Rate) -> Bool {
  stock.seeds * rate.plants < stock.plants * rate.seeds
}

// Finds the rate at which the exact shares add up to `size`. Each round finds at least one more
// stock that's short, so there are no more rounds than stocks.
fn fair_rate(stocks: [Stock], size: Size) -> Rate {
  proved require stocks.size <= max_stocks and size <= max_seeds
  proved require size < stocks.sum(it => it.seeds)
  claim stocks.sum(it => quota(it, result)) == size * result.plants

  var rate = Rate { seeds: 0, plants: 1 }
  while stocks.sum(it => quota(it, rate)) != size * rate.plants {
    invariant stocks.sum(it => quota(it, rate)) <= size * rate.plants
    decreases rounds_left(stocks, size, rate)

    proof seed_is_left(stocks, size, rate)
    next = Rate {
      seeds: size - stocks.filter(it => is_short(it, rate)).sum(it => it.seeds),
      plants: stocks.filter(it => not is_short(it, rate)).sum(it => it.plants),
    }

    proof each_round_gains(stocks, size, rate, next)
    rate = next
  }

  rate
}

// Divides each quota by `unit`, rounding down, and then rounds up those with the largest remainders
// until they come to `total`. The earlier of two equal remainders goes first.
fn round_to_total(quotas: [Int], unit: Int, total: Int) -> List<Int> {
  proved require unit >= 1 and quotas.sum() == total * unit
  proved require every exact in quotas { exact >= 0 }
  claim result.size == quotas.size and result.sum() == total
  claim every i in 0..result.size { (result[i] - 1) * unit < quotas[i] < (result[i] + 1) * unit }

  var rounded = quotas.map(exact => exact / unit), remainders = quotas.map(exact => exact % unit)
  for given in rounded.sum()..total {
    invariant rounded.size == quotas.size and remainders.size == quotas.size
    invariant rounded.sum() == given and remainders.sum() == (total - given) * unit
    invariant every i in 0..quotas.size {
      quotas[i] == rounded[i] * unit + remainders[i] and -unit < remainders[i] < unit
    }

    largest = position_of_largest(remainders)
    prove remainders[largest] > 0
    rounded[largest] += 1
    remainders[largest] -= unit
  }

  rounded
}

fn position_of_largest(numbers: [Int]) -> Int {
  claim if numbers.sum() > 0 { 0 <= result < numbers.size and numbers[result] > 0 }

  var largest = 0
  for i, number in numbers {
    if number > numbers[largest] { largest = i }
  }

  largest
}

// ## Top-ups

// Returns how many more seeds to draw from each giver, for a jar that's missing this many.
pub fn further_draws(givers: [Giver], missing: Size) -> List<Int> {
  require givers.size <= max_stocks and missing + givers.sum(it => it.given) <= max_seeds
  claim terminates
  claim never panics
  claim result.size == givers.size
  claim every i in 0..result.size { 0 <= result[i] <= givers[i].spare() }
  claim result.sum() == min(missing, givers.sum(it => it.spare()))

  // Nobody is asked to go higher per plant than someone who has seed left, give or take a seed
  // each.
  claim every i in 0..result.size {
    every j in 0..result.size {
      if result[i] < givers[i].spare() and result[j] > 0 {
        (givers[j].given + result[j] - 1) * givers[i].stock.plants
          < (givers[i].given + result[i] + 1) * givers[j].stock.plants
      }
    }
  }

  // Nobody is asked to go past a seed a plant until everybody has given that many, or run out.
  claim (every i in 0..result.size {
    givers[i].given + result[i] >= min(givers[i].stock.plants, givers[i].stock.seeds)
  })
    or (every i in 0..result.size {
      result[i] == 0 or givers[i].given + result[i] <= givers[i].stock.plants
    })

  if givers.sum(it => it.spare()) <= missing { return givers.map(it => it.spare()) }

  rate = common_level(givers, missing)
  drawn = round_to_total(givers.map(it => still_due(it, rate)), rate.plants, missing)
  prove every i in 0..drawn.size {
    every j in 0..drawn.size {
      if drawn[i] < givers[i].spare() and drawn[j] > 0 {
        (givers[j].given + drawn[j] - 1) * givers[i].stock.plants
          < (givers[i].given + drawn[i] + 1) * givers[j].stock.plants
      }
    }
  } by {
    if drawn[j] > 0 {
      nobody_gives_more(
        givers[i].stock,
        givers[i].given + drawn[i],
        givers[j].stock,
        givers[j].given + drawn[j],
        rate,
      )
    }
  }

  drawn
}

// What a giver has yet to give of their quota, which is likewise multiplied by `rate.plants`.
fn still_due(giver: Giver, rate: Rate) -> Int {
  max(0, quota(giver.stock, rate) - giver.given * rate.plants)
}

fn is_above(giver: Giver, rate: Rate) -> Bool {
  giver.given * rate.plants > giver.stock.plants * rate.seeds
}

// Finds the rate at which what's still due adds up to `missing`. It starts from one that nobody is
// above, and each round blends afresh without those who are, until it finds no more of them.
fn common_level(givers: [Giver], missing: Size) -> Rate {
  proved require givers.size <= max_stocks and missing + givers.sum(it => it.given) <= max_seeds
  proved require missing < givers.sum(it => it.spare())
  claim givers.sum(it => still_due(it, result)) == missing * result.plants

  var rate = Rate { seeds: max_seeds, plants: 1 }
  while givers.sum(it => still_due(it, rate)) != missing * rate.plants {
    invariant givers.sum(it => still_due(it, rate)) >= missing * rate.plants
    decreases levels_left(givers, missing, rate)

    proof below_can_spare(givers, rate)
    below = givers.filter(it => not is_above(it, rate))
    next = fair_rate(below.map(it => it.stock), missing + below.sum(it => it.given))
    proof each_level_is_lower(givers, missing, rate, next)
    rate = next
  }

  rate
}

// ## Why the search for a rate ends

spec fn short_seeds(stocks: [Stock], rate: Rate) -> Int {
  stocks.filter(it => is_short(it, rate)).sum(it => it.seeds)
}

spec fn other_plants(stocks: [Stock], rate: Rate) -> Int {
  stocks.filter(it => not is_short(it, rate)).sum(it => it.plants)
}

spec fn rounds_left(stocks: [Stock], size: Int, rate: Rate) -> Int {
  if stocks.sum(it => quota(it, rate)) == size * rate.plants { return 0 }
  1 + stocks.count(it => not is_short(it, rate))
}

// A stock's quota at `next`, if the same stocks were short there as at `rate`.
spec fn expected_quota(stock: Stock, rate: Rate, next: Rate) -> Int {
  if is_short(stock, rate) { stock.seeds * next.plants } else { stock.plants * next.seeds }
}

proof fn expected_total(stocks: [Stock], rate: Rate, next: Rate) {
  claim stocks.sum(it => expected_quota(it, rate, next))
    == short_seeds(stocks, rate) * next.plants + other_plants(stocks, rate) * next.seeds

  if stocks.size > 0 { expected_total(stocks[..stocks.size - 1], rate, next) }
}

// While the quotas come to too little, someone isn't short, and there's seed left to ask them for.
proof fn seed_is_left(stocks: [Stock], size: Size, rate: Rate) {
  require size < stocks.sum(it => it.seeds)
  require stocks.sum(it => quota(it, rate)) < size * rate.plants
  claim 0 <= short_seeds(stocks, rate) < size
  claim 1 <= other_plants(stocks, rate) <= stocks.size * max_plants
  claim other_plants(stocks, rate) * rate.seeds < (size - short_seeds(stocks, rate)) * rate.plants

  expected_total(stocks, rate, rate)
  sum_same(stocks, it => quota(it, rate), it => expected_quota(it, rate, rate))
  prove short_seeds(stocks, rate) >= 0 and other_plants(stocks, rate) >= 0
}

// The next rate is higher, and never too high. Either it's the answer, or another stock is short.
proof fn each_round_gains(stocks: [Stock], size: Size, rate: Rate, next: Rate) {
  require stocks.sum(it => quota(it, rate)) < size * rate.plants
  require next.seeds == size - short_seeds(stocks, rate)
  require next.plants == other_plants(stocks, rate)
  require next.plants * rate.seeds < next.seeds * rate.plants
  claim stocks.sum(it => quota(it, next)) <= size * next.plants
  claim rounds_left(stocks, size, next) < rounds_left(stocks, size, rate)

  expected_total(stocks, rate, next)
  sum_le(stocks, it => quota(it, next), it => expected_quota(it, rate, next))
  shortages_grow(stocks, rate, next)
}

// A stock that is short stays short at a higher rate.
proof fn shortages_grow(stocks: [Stock], rate: Rate, next: Rate) {
  require next.plants * rate.seeds < next.seeds * rate.plants

  spec (before, after) =
    (stocks.count(it => not is_short(it, rate)), stocks.count(it => not is_short(it, next)))
  claim after <= before
  claim if after == before {
    stocks.sum(it => quota(it, next)) == stocks.sum(it => expected_quota(it, rate, next))
  }

  if stocks.last() is some(last) { shortages_grow(stocks[..stocks.size - 1], rate, next) }
}

// ## Why the search for a common level ends

spec fn levels_left(givers: [Giver], missing: Int, rate: Rate) -> Int {
  if givers.sum(it => still_due(it, rate)) == missing * rate.plants { return 0 }
  1 + givers.count(it => not is_above(it, rate))
}

// What's due at `next`, if the same givers were above it as are above `rate`.
spec fn expected_due(giver: Giver, rate: Rate, next: Rate) -> Int {
  if is_above(giver, rate) { 0 } else { quota(giver.stock, next) - giver.given * next.plants }
}

// All that's due is from those who aren't above the rate, and is seed that they can spare.
proof fn below_can_spare(givers: [Giver], rate: Rate) {
  spec below = givers.filter(it => not is_above(it, rate))
  claim 0 <= below.sum(it => it.given) <= givers.sum(it => it.given)
  claim givers.sum(it => still_due(it, rate))
    <= (below.sum(it => it.stock.seeds) - below.sum(it => it.given)) * rate.plants

  if givers.size > 0 { below_can_spare(givers[..givers.size - 1], rate) }
}

proof fn expected_total_due(givers: [Giver], rate: Rate, next: Rate) {
  spec below = givers.filter(it => not is_above(it, rate))
  claim givers.sum(it => expected_due(it, rate, next))
    == below.sum(it => quota(it.stock, next)) - below.sum(it => it.given) * next.plants

  if givers.size > 0 { expected_total_due(givers[..givers.size - 1], rate, next) }
}

// The next rate is lower, and never too low. Either it's the answer, or another giver is above it.
proof fn each_level_is_lower(givers: [Giver], missing: Size, rate: Rate, next: Rate) {
  spec below = givers.filter(it => not is_above(it, rate))

  require givers.sum(it => still_due(it, rate)) > missing * rate.plants
  require below.sum(it => quota(it.stock, next))
    == (missing + below.sum(it => it.given)) * next.plants

  claim givers.sum(it => still_due(it, next)) >= missing * next.plants
  claim levels_left(givers, missing, next) < levels_left(givers, missing, rate)

  expected_total_due(givers, rate, next)
  sum_le(givers, it => expected_due(it, rate, next), it => still_due(it, next))
  if rate.seeds * next.plants <= next.seeds * rate.plants {
    dues_grow(givers, rate, next)
  } else {
    more_are_above(givers, rate, next)
  }
}

// No less is due at a higher rate.
proof fn dues_grow(givers: [Giver], rate: Rate, next: Rate) {
  require rate.seeds * next.plants <= next.seeds * rate.plants
  claim givers.sum(it => still_due(it, rate)) * next.plants
    <= givers.sum(it => expected_due(it, rate, next)) * rate.plants

  if givers.last() is some(last) {
    dues_grow(givers[..givers.size - 1], rate, next)
    prove still_due(last, rate) * next.plants <= expected_due(last, rate, next) * rate.plants
  }
}

// A giver who is above a rate is above any lower one.
proof fn more_are_above(givers: [Giver], rate: Rate, next: Rate) {
  require next.seeds * rate.plants < rate.seeds * next.plants

  spec (before, after) =
    (givers.count(it => not is_above(it, rate)), givers.count(it => not is_above(it, next)))
  claim after <= before
  claim if after == before {
    givers.sum(it => still_due(it, next)) == givers.sum(it => expected_due(it, rate, next))
  }

  if givers.last() is some(last) { more_are_above(givers[..givers.size - 1], rate, next) }
}

// ## Why the draws are fair

// If `a` has seed left, it wasn't short, so it was asked for the full rate. Nobody is asked for
// more.
proof fn nobody_gives_more(a: Stock, from_a: Int, b: Stock, from_b: Int, rate: Rate) {
  require quota(a, rate) < (from_a + 1) * rate.plants
  require (from_b - 1) * rate.plants < quota(b, rate)
  claim if from_a < a.seeds { (from_b - 1) * a.plants < (from_a + 1) * b.plants }

  if from_a < a.seeds { prove a.plants * rate.seeds < (from_a + 1) * rate.plants }
}
