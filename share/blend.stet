// A blend says how many of each grower's seeds go into a batch.
import ./apportion { Stock }
import ./seeds { Harvest, Target, plants_text, seeds_text }

// A grower offers all of their harvest, apart from what they hold back to sow.
pub data Offer { grower_id: Text, harvest: Harvest, held_back: Int = 0 }
  where 0 <= held_back <= harvest.seeds

// The part of a grower's harvest that's drawn for the library. They keep the rest. `held_back` is
// as it was when the blend was worked out, though they may have altered it since.
pub data Share { grower_id: Text, harvest: Harvest, drawn: Int, held_back: Int = 0 }
  where 0 <= drawn <= harvest.seeds and 0 <= held_back <= harvest.seeds

pub fn Share.offered(self) -> Int { @harvest.seeds - @held_back }

pub data Blend { target: Target, shares: List<Share> }

pub fn Blend.new(target: Target, offers: [Offer]) -> Blend {
  require offers.size <= apportion.max_stocks
  claim terminates
  claim never panics
  claim result.target == target and result.shares.size == offers.size
  claim every i in 0..offers.size {
    result.shares[i].grower_id == offers[i].grower_id
      and result.shares[i].harvest == offers[i].harvest
      and result.shares[i].held_back == offers[i].held_back
      and result.shares[i].drawn + offers[i].held_back <= offers[i].harvest.seeds
  }

  claim result.is_fair()

  // It only falls short if the growers offer too few seeds, or seed of too few plants, between
  // them.
  claim result.is_on_target()
    == (result.shares.sum(share => share.offered()) >= target.seeds
      and result.shares.sum(share => min(share.harvest.plants, share.offered()))
        >= target.fewest_plants)

  stocks = offers.map(offer => Stock {
    seeds: offer.harvest.seeds - offer.held_back,
    plants: offer.harvest.plants,
  })

  draws = apportion.draws(stocks, target.seeds)
  shares = List.filled_by(offers.size, i => Share {
    grower_id: offers[i].grower_id,
    harvest: offers[i].harvest,
    drawn: draws[i],
    held_back: offers[i].held_back,
  })

  prove shares.map(share => share.offered()) == stocks.map(stock => stock.seeds)
  prove shares.sum(share => share.drawn) == min(target.seeds, shares.sum(share => share.offered()))
  Blend { target, shares }
}

// It has exactly the batch's size in seeds, and at least its fewest parent plants.
pub spec fn Blend.is_on_target(self) -> Bool {
  @shares.sum(share => share.drawn) == @target.seeds
    and @shares.sum(share => min(share.harvest.plants, share.drawn)) >= @target.fewest_plants
}

// Nobody gives more for each plant than someone who offered more, give or take a seed each.
pub spec fn Blend.is_fair(self) -> Bool {
  every a in @shares {
    every b in @shares {
      if a.drawn + a.held_back < a.harvest.seeds {
        (b.drawn - 1) * a.harvest.plants < (a.drawn + 1) * b.harvest.plants
      }
    }
  }
}

// The shares are in order of their growers' ids, so one that came twice would be next to itself.
pub spec fn Blend.has_each_grower_once(self) -> Bool {
  every i in 1..@shares.size { @shares[i - 1].grower_id < @shares[i].grower_id }
}

// All the seed that it takes from one grower.
pub spec fn Blend.taken_from(self, grower_id: Str) -> Int {
  @shares.sum(share => if share.grower_id == grower_id { share.drawn } else { 0 })
}

pub fn Blend.with_nothing_drawn(self) -> Blend {
  claim every grower_id: Text { result.taken_from(grower_id) == 0 }

  Blend { target: @target, shares: @shares.map(share => Share { ..share, drawn: 0 }) }
}

pub fn Blend.share_of(self, grower_id: Str) -> Share? {
  copy @shares.first_where(share => share.grower_id == grower_id)
}

pub fn Blend.drawn_from(self, grower_id: Str) -> Int {
  claim if @has_each_grower_once() { result == @taken_from(grower_id) }
  claim result == 0
    or any share in @shares { share.grower_id == grower_id and share.drawn == result }

  @share_of(grower_id)?.drawn else 0
}

pub fn Blend.seeds_saved(self) -> Int { @shares.sum(share => share.harvest.seeds) }
pub fn Blend.seeds_offered(self) -> Int { @shares.sum(share => share.offered()) }
pub fn Blend.seeds_drawn(self) -> Int { @shares.sum(share => share.drawn) }

// Someone who holds all their seed back offers none of their plants.
pub fn Blend.plants_offered(self) -> Int {
  @shares.sum(share => if share.offered() > 0 { share.harvest.plants } else { 0 })
}

// Three seeds can't stand for more than three plants.
fn Share.parent_plants(self) -> Int { min(@harvest.plants, @drawn) }

pub fn Blend.parent_plants(self) -> Int { @shares.sum(share => share.parent_plants()) }

pub fn Blend.missing_seeds(self) -> Int { @target.seeds - @seeds_drawn() }
pub fn Blend.missing_plants(self) -> Int { max(0, @target.fewest_plants - @parent_plants()) }

pub fn Blend.meets_target(self) -> Bool {
  claim result == @is_on_target()

  @missing_seeds() == 0 and @missing_plants() == 0
}

// Such as "70 seeds and 8 plants", or none if it meets its target.
pub fn Blend.what_it_lacks(self) -> Text? {
  claim (result is none) == @is_on_target()

  (seeds, plants) = (@missing_seeds(), @missing_plants())
  if seeds == 0 and plants == 0 { return none }
  if plants == 0 { return seeds_text(seeds) }
  if seeds == 0 { plants_text(plants) } else { "{seeds_text(seeds)} and {plants_text(plants)}" }
}

// How many plants, all counting equally, would make a batch as varied as this one. It's one over
// the chance that two seeds from the jar have the same parent, and falls as a blend grows lopsided.
pub fn Blend.effective_plants(self) -> Int {
  var same_parent_pairs = 0.0
  for share in @shares {
    if share.drawn == 0 { continue }
    same_parent_pairs += F64(share.drawn * share.drawn) / F64(share.parent_plants())
  }

  if same_parent_pairs == 0.0 { return 0 }
  all_pairs = F64(@seeds_drawn() * @seeds_drawn())
  (all_pairs / same_parent_pairs).round().to_int() else panic("it's at most the number of plants")
}

// Whether it has enough plants, but shortages have left it less varied than the target intends.
pub fn Blend.is_lopsided(self) -> Bool {
  @missing_plants() == 0
    and @largest_even_size() < @seeds_drawn()
    and @effective_plants() < @target.fewest_plants
}

// The size of the largest batch for which nobody who offers seed would be short.
pub fn Blend.largest_even_size(self) -> Int {
  (plants, offering) = (@plants_offered(), @shares.filter(share => share.offered() > 0))
  offering.map(share => share.offered() * plants / share.harvest.plants).min() else 0
}
