// A jar is what has become of a confirmed blend: what each grower was asked for, and what came.
//
// Seed is asked for in *rounds*. The blend is round 0, and each top-up begins another, which makes
// all the earlier counts final.
import json { Json }
import ./apportion { Giver, Stock }
import ./blend { Blend, Share }
import ./seeds { Target }

// How much of one grower's seed has come in.
pub data Tally {
  top_ups: List<Int> = [],  // What they were asked for by each top-up that drew on them.
  settled: Int = 0,         // What came in the earlier rounds.
  was_short: Bool = false,  // Whether they came short in one of those.
  asked: Int,               // What the latest round asks of them.
  came: Int? = none,        // This is none until that's ticked off or counted.
} where 0 <= settled and 0 <= (came else 0) <= asked

pub fn Tally.handed_over(self) -> Int { @settled + (@came else 0) }

pub fn Tally.awaited(self) -> Int {
  if @came is none { @asked } else { 0 }
}

pub fn Tally.in_or_awaited(self) -> Int { @handed_over() + @awaited() }
pub fn Tally.has_come_short(self) -> Bool { @was_short or (@came is some(came) and came < @asked) }
pub fn Tally.was_ever_asked(self) -> Bool { @in_or_awaited() > 0 or @has_come_short() }

// The share is the confirmed blend's, and never changes.
pub data Part { share: Share, tally: Tally }
  where tally.settled + tally.asked <= share.harvest.seeds

pub data Jar { target: Target, round: Int = 0, parts: List<Part> } where 0 <= round

// A librarian is sent all of a top-up, just as it would be saved.
pub Jar is Json

pub fn Jar.new(blend: Blend) -> Jar {
  parts = blend.shares.map(share => Part { share, tally: Tally { asked: share.drawn } })
  Jar { target: blend.target, parts }
}

// It has a part for each of the blend's shares, and no round has asked for more than would fill it.
pub spec fn Jar.fits(self, blend: Blend, size: Int) -> Bool {
  @parts.map(part => part.share) == blend.shares
    and @parts.sum(part => part.tally.settled + part.tally.asked) <= size
}

// Nothing is asked of someone who isn't in the blend.
pub fn Jar.tally_of(self, grower_id: Str) -> Tally {
  claim (any part in @parts { part.share.grower_id == grower_id and part.tally == result })
    or (result == Tally { asked: 0 } and every part in @parts { part.share.grower_id != grower_id })

  @parts.first_where(part => part.share.grower_id == grower_id)?.tally else Tally { asked: 0 }
}

pub fn Jar.is_waiting(self) -> Bool { @parts.any(part => part.tally.awaited() > 0) }

// Nobody is awaited, and it has fewer seeds than the batch's size.
pub fn Jar.is_short(self) -> Bool {
  // The rules rest on this, so only this claim would notice a mistake in it.
  claim result
    == ((every part in @parts { part.tally.asked == 0 or part.tally.came is not none })
      and @parts.sum(part => part.tally.settled + (part.tally.came else 0)) < @target.seeds)

  not @is_waiting() and @parts.sum(part => part.tally.handed_over()) < @target.seeds
}

// What has come in, plus what's awaited. It's measured as any blend is.
pub fn Jar.contents(self) -> Blend {
  shares = @parts.map(part => Share { ..part.share, drawn: part.tally.in_or_awaited() })
  Blend { target: @target, shares }
}

// The next round, which asks for the missing seeds, or for as many of them as can be had.
// `held_back` has what growers hold back now, by their ids.
pub fn Jar.topped_up(self, disabled: Set<Text>, held_back: Map<Text, Int>) -> Jar {
  require @parts.size <= apportion.max_stocks and @is_short() and @round < Int.max_value()
  require every part in @parts {
    0
      <= (held_back.get(part.share.grower_id) else 0)
      <= part.share.harvest.seeds - part.tally.handed_over()
  }

  claim terminates
  claim never panics
  claim result.target == @target and result.round == @round + 1
  claim result.parts.size == @parts.size
  claim every i in 0..@parts.size { result.parts[i].carries_on(@parts[i]) }

  // It asks nothing of anyone who is left out, and falls short only if the rest have too little.
  claim every i in 0..@parts.size {
    result.parts[i].tally.asked <= @parts[i].limit(disabled, held_back)
  }

  claim result.parts.sum(part => part.tally.settled + part.tally.asked) == min(
    @target.seeds,
    @parts.sum(part => part.tally.handed_over())
      + @parts.sum(part => part.limit(disabled, held_back)),
  )

  // Counting all that they've handed over, nobody is asked to go higher per plant than someone who
  // could give more, give or take a seed each.
  claim every i in 0..@parts.size {
    every j in 0..@parts.size {
      if result.parts[i].tally.asked < @parts[i].limit(disabled, held_back)
          and result.parts[j].tally.asked > 0 {
        (@parts[j].tally.handed_over() + result.parts[j].tally.asked - 1)
            * @parts[i].share.harvest.plants
          < (@parts[i].tally.handed_over() + result.parts[i].tally.asked + 1)
            * @parts[j].share.harvest.plants
      }
    }
  }

  // If any way of drawing on those who can be asked would meet the target, then this one does.
  claim every other: Blend {
    if @could_become(other, disabled, held_back) and other.is_on_target() {
      result.contents().is_on_target()
    }
  }

  givers = @parts.map(part => part.giver(disabled, held_back))
  handed_over = @parts.map(part => part.tally.handed_over())
  prove every seeds in handed_over { 0 <= seeds <= 100_000_000 }
  prove givers.map(it => it.given) == handed_over
  prove givers.map(it => it.spare()) == @parts.map(part => part.limit(disabled, held_back))
  asks = apportion.further_draws(givers, @target.seeds - handed_over.sum())
  parts = List.filled_by(@parts.size, i => @parts[i].asked_for(asks[i]))
  next = Jar { target: @target, round: @round + 1, parts }
  prove every other: Blend {
    if @could_become(other, disabled, held_back) and other.is_on_target() {
      next.contents().is_on_target()
    }
  } by {
    if @could_become(other, disabled, held_back) {
      no_worse_than(other.shares, next.contents().shares, givers, asks)
    }
  }

  next
}

// Compares the top-up's shares with any others that the givers could make up. Either it has as many
// plants from each giver, or each seed that it asks for adds a plant.
proof fn no_worse_than(other: [Share], ours: [Share], givers: [Giver], asks: [Int]) {
  require other.size == givers.size and ours.size == givers.size and asks.size == givers.size
  require every i in 0..givers.size {
    other[i].harvest.plants == givers[i].stock.plants
      and ours[i].harvest.plants == givers[i].stock.plants
      and givers[i].given <= other[i].drawn <= givers[i].stock.seeds
      and ours[i].drawn == givers[i].given + asks[i]
  }

  spec (seeds, other_seeds) = (ours.sum(share => share.drawn), other.sum(share => share.drawn))
  spec plants = ours.sum(share => min(share.harvest.plants, share.drawn))
  spec other_plants = other.sum(share => min(share.harvest.plants, share.drawn))
  claim seeds == givers.sum(it => it.given) + asks.sum()
  claim other_seeds <= givers.sum(it => it.given) + givers.sum(it => it.spare())
  claim if every i in 0..asks.size {
    givers[i].given + asks[i] >= min(givers[i].stock.plants, givers[i].stock.seeds)
  } {
    plants >= other_plants
  }

  claim if every i in 0..asks.size {
    asks[i] == 0 or givers[i].given + asks[i] <= givers[i].stock.plants
  } {
    seeds - plants <= other_seeds - other_plants
  }

  if givers.size > 0 {
    last = givers.size - 1
    no_worse_than(other[..last], ours[..last], givers[..last], asks[..last])
  }
}

// The most that a top-up may ask of a grower.
spec fn Part.limit(self, disabled: Set<Text>, held_back: Map<Text, Int>) -> Int {
  came = @tally.came else @tally.asked
  if @tally.was_short or came < @tally.asked or disabled.has(@share.grower_id) { return 0 }
  @share.harvest.seeds - @tally.settled - came - (held_back.get(@share.grower_id) else 0)
}

// The jar would have these contents if each grower gave anything from nothing more up to their
// limit.
spec fn Jar.could_become(
  self,
  contents: Blend,
  disabled: Set<Text>,
  held_back: Map<Text, Int>,
) -> Bool {
  contents.target == @target and contents.shares.size == @parts.size and every i in 0..@parts.size {
    contents.shares[i].harvest == @parts[i].share.harvest
      and 0
        <= contents.shares[i].drawn - @parts[i].tally.handed_over()
        <= @parts[i].limit(disabled, held_back)
  }
}

// It's the same grower's part in the next round, with just what has come in, and nothing counted
// yet.
pub spec fn Part.carries_on(self, earlier: Part) -> Bool {
  @share == earlier.share
    and @tally.settled == earlier.tally.settled + (earlier.tally.came else 0)
    and @tally.was_short
      == (earlier.tally.was_short
        or (earlier.tally.came else earlier.tally.asked) < earlier.tally.asked)
    and @tally.came is none
    and if @tally.was_short { @tally.asked == 0 }
}

// What a top-up may draw on. Someone with nothing to spare has no effect on what others are asked.
fn Part.giver(self, disabled: Set<Text>, held_back: Map<Text, Int>) -> Giver {
  is_left_out = @tally.has_come_short() or disabled.has(@share.grower_id)
  given = @tally.handed_over()
  offered = @share.harvest.seeds - (held_back.get(@share.grower_id) else 0)
  stock = Stock { seeds: if is_left_out { given } else { offered }, plants: @share.harvest.plants }
  Giver { stock, given }
}

fn Part.asked_for(self, more: Int) -> Part {
  proved require 0 <= more <= @share.harvest.seeds - @tally.handed_over()

  tally = Tally {
    top_ups: if more > 0 { @tally.top_ups + [more] } else { @tally.top_ups },
    settled: @tally.handed_over(),
    was_short: @tally.has_come_short(),
    asked: more,
  }

  Part { share: @share, tally }
}

// All that a librarian's decision about a short jar rests on. For each of the blend's shares, it
// has what has come in and what a top-up would ask for.
pub data Shortfall { round: Int, seeds: List<(Int, Int)> }

pub fn Shortfall.new(top_up: Jar) -> Shortfall {
  seeds = top_up.parts.map(part => (part.tally.settled, part.tally.asked))
  Shortfall { round: top_up.round, seeds }
}
