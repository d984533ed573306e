// A jar is what has become of a confirmed blend: what each grower was asked for, and what came.
//
// Seed is asked for in *rounds*. The blend is round 0, and each top-up begins another, which makes
// all the earlier counts final.
import json { Json }
import ./apportion { Stock }
import ./blend { Blend, Share }
import ./seeds { Target }

// How much of one grower's seed has come in.
pub data Tally {
  top_ups: List<Int> = [],  // What they were asked for by each top-up that drew on them.
  settled: Int = 0,         // What came in the earlier rounds.
  was_short: Bool = false,  // Whether they came short in one of those.
  asked: Int,               // What the latest round asks of them.
  came: Int? = none,        // This is none until that's ticked off or counted.
} where 0 <= settled and 0 <= (came else 0) <= asked

pub fn Tally.handed_over(self) -> Int { @settled + (@came else 0) }

pub fn Tally.awaited(self) -> Int {
  if @came is none { @asked } else { 0 }
}

pub fn Tally.in_or_awaited(self) -> Int { @handed_over() + @awaited() }
pub fn Tally.has_come_short(self) -> Bool { @was_short or (@came is some(came) and came < @asked) }

pub fn Tally.was_ever_asked(self) -> Bool { @in_or_awaited() > 0 or @has_come_short() }

// The share is the confirmed blend's, and never changes.
pub data Part { share: Share, tally: Tally }
  where tally.settled + tally.asked <= share.harvest.seeds

pub data Jar { target: Target, round: Int = 0, parts: List<Part> }

// A librarian is sent all of a top-up, just as it would be saved.
pub Jar is Json

pub fn Jar.new(blend: Blend) -> Jar {
  parts = blend.shares.map(share => Part { share, tally: Tally { asked: share.drawn } })
  Jar { target: blend.target, parts }
}

// Nothing is asked of someone who isn't in the blend.
pub fn Jar.tally_of(self, grower_id: Str) -> Tally {
  @parts.first_where(part => part.share.grower_id == grower_id)?.tally else Tally { asked: 0 }
}

fn Jar.seeds_in(self) -> Int { @parts.sum(part => part.tally.handed_over()) }
pub fn Jar.is_waiting(self) -> Bool { @parts.any(part => part.tally.awaited() > 0) }

// Nobody is awaited, and it has fewer seeds than the batch's size.
pub fn Jar.is_short(self) -> Bool { not @is_waiting() and @seeds_in() < @target.seeds }

// What has come in, plus what's awaited. It's measured as any blend is.
pub fn Jar.contents(self) -> Blend {
  shares = @parts.map(part => Share { ..part.share, drawn: part.tally.in_or_awaited() })
  Blend { target: @target, shares }
}

// The next round, which asks for the missing seeds, or for as many of them as can be had.
pub fn Jar.topped_up(self, disabled: Set<Text>) -> Jar {
  require @parts.size <= apportion.max_stocks and @is_short()

  stocks = @parts.map(part => part.stock(disabled))
  asks = apportion.draws(stocks, @target.seeds - @seeds_in())
  parts = List.filled_by(@parts.size, i => @parts[i].asked_for(asks[i]))
  Jar { target: @target, round: @round + 1, parts }
}

// What a top-up may draw on. An empty stock has no effect on what's drawn from the others.
fn Part.stock(self, disabled: Set<Text>) -> Stock {
  is_left_out = @tally.has_come_short() or disabled.has(@share.grower_id)
  spare = if is_left_out { 0 } else { @share.harvest.seeds - @tally.handed_over() }
  Stock { seeds: spare, plants: @share.harvest.plants }
}

fn Part.asked_for(self, more: Int) -> Part {
  tally = Tally {
    top_ups: if more > 0 { @tally.top_ups + [more] } else { @tally.top_ups },
    settled: @tally.handed_over(),
    was_short: @tally.has_come_short(),
    asked: more,
  }

  Part { share: @share, tally }
}

// All that a librarian's decision about a short jar rests on. For each of the blend's shares, it
// has what has come in and what a top-up would ask for.
pub data Shortfall { round: Int, seeds: List<(Int, Int)> }

pub fn Shortfall.new(top_up: Jar) -> Shortfall {
  seeds = top_up.parts.map(part => (part.tally.settled, part.tally.asked))
  Shortfall { round: top_up.round, seeds }
}
