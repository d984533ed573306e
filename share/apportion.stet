// Decides how many seeds to draw from each harvest.
//
// Every plant is asked for the same number of seeds, which is the *rate*. A harvest that's short of
// that gives all that it has, and the rate rises until the others have made up the shortage. The
// exact shares are then rounded to whole seeds.
import ./seeds { Harvest }

// The limits of SeedCount and PlantCount. If those are raised alone, the proofs here fail.
const max_seeds = 100_000_000
const max_plants = 100_000

// With more harvests than this, the largest counts could overflow.
pub const max_harvests = 900_000

// So many seeds for so many plants. It's a fraction, so that nothing is rounded until the end.
data Rate { seeds: Int, plants: Int }
  where 0 <= seeds <= max_seeds and 1 <= plants <= max_harvests * max_plants

// Returns the number of seeds to draw from each harvest, for a batch of `size` seeds.
pub fn draws(harvests: [Harvest], size: Size) -> List<Int> {
  require harvests.size <= max_harvests and size <= max_seeds
  claim terminates
  claim never panics
  claim result.size == harvests.size
  claim every i in 0..result.size { 0 <= result[i] <= harvests[i].seeds }
  claim result.sum() == min(size, harvests.sum(it => it.seeds))

  // Nobody gives more for each plant than someone who has seed left, give or take a seed each.
  claim every i in 0..result.size {
    every j in 0..result.size {
      if result[i] < harvests[i].seeds {
        (result[j] - 1) * harvests[i].plants < (result[i] + 1) * harvests[j].plants
      }
    }
  }

  // Nobody gives more seeds than they have plants until everybody has given that many.
  claim (every i in 0..result.size { result[i] >= harvests[i].plants })
    or (every i in 0..result.size { result[i] <= harvests[i].plants })

  if harvests.sum(it => it.seeds) <= size { return harvests.map(it => Int(it.seeds)) }

  rate = fair_rate(harvests, size)
  drawn = round_to_total(harvests.map(it => quota(it, rate)), rate.plants, size)
  prove every i in 0..drawn.size {
    every j in 0..drawn.size {
      if drawn[i] < harvests[i].seeds {
        (drawn[j] - 1) * harvests[i].plants < (drawn[i] + 1) * harvests[j].plants
      }
    }
  } by {
    nobody_gives_more(harvests[i], drawn[i], harvests[j], drawn[j], rate)
  }

  drawn
}

// A harvest's exact share at this rate, multiplied by `rate.plants` to keep it whole.
fn quota(harvest: Harvest, rate: Rate) -> Int {
  min(harvest.seeds * rate.plants, harvest.plants * rate.seeds)
}

fn is_short(harvest: Harvest, rate: Rate) -> Bool {
  harvest.seeds * rate.plants < harvest.plants * rate.seeds
}

// Finds the rate at which the exact shares add up to `size`. Each round finds at least one more
// harvest that's short, so there are no more rounds than harvests.
fn fair_rate(harvests: [Harvest], size: Size) -> Rate {
  proved require harvests.size <= max_harvests and size <= max_seeds
  proved require size < harvests.sum(it => it.seeds)
  claim harvests.sum(it => quota(it, result)) == size * result.plants

  var rate = Rate { seeds: 0, plants: 1 }
  while harvests.sum(it => quota(it, rate)) != size * rate.plants {
    invariant harvests.sum(it => quota(it, rate)) <= size * rate.plants
    decreases rounds_left(harvests, size, rate)

    proof seed_is_left(harvests, size, rate)
    next = Rate {
      seeds: size - harvests.filter(it => is_short(it, rate)).sum(it => it.seeds),
      plants: harvests.filter(it => not is_short(it, rate)).sum(it => it.plants),
    }

    proof each_round_gains(harvests, size, rate, next)
    rate = next
  }

  rate
}

// Divides each quota by `unit`, rounding down, and then rounds up those with the largest remainders
// until they come to `total`. The earlier of two equal remainders goes first.
fn round_to_total(quotas: [Int], unit: Int, total: Int) -> List<Int> {
  proved require unit >= 1 and quotas.sum() == total * unit
  proved require every exact in quotas { exact >= 0 }
  claim result.size == quotas.size and result.sum() == total
  claim every i in 0..result.size { (result[i] - 1) * unit < quotas[i] < (result[i] + 1) * unit }

  var rounded = quotas.map(exact => exact / unit), remainders = quotas.map(exact => exact % unit)
  for given in rounded.sum()..total {
    invariant rounded.size == quotas.size and remainders.size == quotas.size
    invariant rounded.sum() == given and remainders.sum() == (total - given) * unit
    invariant every i in 0..quotas.size {
      quotas[i] == rounded[i] * unit + remainders[i] and -unit < remainders[i] < unit
    }

    largest = position_of_largest(remainders)
    prove remainders[largest] > 0
    rounded[largest] += 1
    remainders[largest] -= unit
  }

  rounded
}

fn position_of_largest(numbers: [Int]) -> Int {
  claim if numbers.sum() > 0 { 0 <= result < numbers.size and numbers[result] > 0 }

  var largest = 0
  for i, number in numbers {
    if number > numbers[largest] { largest = i }
  }

  largest
}

// ## Why the search for a rate ends

spec fn short_seeds(harvests: [Harvest], rate: Rate) -> Int {
  harvests.filter(it => is_short(it, rate)).sum(it => it.seeds)
}

spec fn other_plants(harvests: [Harvest], rate: Rate) -> Int {
  harvests.filter(it => not is_short(it, rate)).sum(it => it.plants)
}

spec fn rounds_left(harvests: [Harvest], size: Int, rate: Rate) -> Int {
  if harvests.sum(it => quota(it, rate)) == size * rate.plants { return 0 }
  1 + harvests.count(it => not is_short(it, rate))
}

// A harvest's quota at `next`, if the same harvests were short there as at `rate`.
spec fn expected_quota(harvest: Harvest, rate: Rate, next: Rate) -> Int {
  if is_short(harvest, rate) { harvest.seeds * next.plants } else { harvest.plants * next.seeds }
}

proof fn expected_total(harvests: [Harvest], rate: Rate, next: Rate) {
  claim harvests.sum(it => expected_quota(it, rate, next))
    == short_seeds(harvests, rate) * next.plants + other_plants(harvests, rate) * next.seeds

  if harvests.size > 0 { expected_total(harvests[..harvests.size - 1], rate, next) }
}

// While the quotas come to too little, someone isn't short, and there's seed left to ask them for.
proof fn seed_is_left(harvests: [Harvest], size: Size, rate: Rate) {
  require size < harvests.sum(it => it.seeds)
  require harvests.sum(it => quota(it, rate)) < size * rate.plants
  claim 0 <= short_seeds(harvests, rate) < size
  claim 1 <= other_plants(harvests, rate) <= harvests.size * max_plants
  claim other_plants(harvests, rate) * rate.seeds
    < (size - short_seeds(harvests, rate)) * rate.plants

  expected_total(harvests, rate, rate)
  sum_same(harvests, it => quota(it, rate), it => expected_quota(it, rate, rate))
  prove short_seeds(harvests, rate) >= 0 and other_plants(harvests, rate) >= 0
}

// The next rate is higher, and never too high. Either it's the answer, or another harvest is short.
proof fn each_round_gains(harvests: [Harvest], size: Size, rate: Rate, next: Rate) {
  require harvests.sum(it => quota(it, rate)) < size * rate.plants
  require next.seeds == size - short_seeds(harvests, rate)
  require next.plants == other_plants(harvests, rate)
  require next.plants * rate.seeds < next.seeds * rate.plants
  claim harvests.sum(it => quota(it, next)) <= size * next.plants
  claim rounds_left(harvests, size, next) < rounds_left(harvests, size, rate)

  expected_total(harvests, rate, next)
  sum_le(harvests, it => quota(it, next), it => expected_quota(it, rate, next))
  shortages_grow(harvests, rate, next)
}

// A harvest that is short stays short at a higher rate.
proof fn shortages_grow(harvests: [Harvest], rate: Rate, next: Rate) {
  require next.plants * rate.seeds < next.seeds * rate.plants

  spec (before, after) =
    (harvests.count(it => not is_short(it, rate)), harvests.count(it => not is_short(it, next)))
  claim after <= before
  claim if after == before {
    harvests.sum(it => quota(it, next)) == harvests.sum(it => expected_quota(it, rate, next))
  }

  if harvests.last() is some(last) { shortages_grow(harvests[..harvests.size - 1], rate, next) }
}

// ## Why the draws are fair

// If `a` has seed left, it wasn't short, so it was asked for the full rate. Nobody is asked for
// more.
proof fn nobody_gives_more(a: Harvest, from_a: Int, b: Harvest, from_b: Int, rate: Rate) {
  require quota(a, rate) < (from_a + 1) * rate.plants
  require (from_b - 1) * rate.plants < quota(b, rate)
  claim if from_a < a.seeds { (from_b - 1) * a.plants < (from_a + 1) * b.plants }

  if from_a < a.seeds { prove a.plants * rate.seeds < (from_a + 1) * rate.plants }
}
