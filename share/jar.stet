// A jar is what has become of a confirmed blend: what each grower was asked for, and what came.
import ./blend { Blend, Share }
import ./seeds { Target }

// How much of one grower's seed has come in.
pub data Tally {
  asked: Int,
  came: Int? = none,  // This is none until what was asked for is ticked off or counted.
} where 0 <= (came else 0) <= asked

pub fn Tally.handed_over(self) -> Int { @came else 0 }

pub fn Tally.awaited(self) -> Int {
  if @came is none { @asked } else { 0 }
}

pub fn Tally.in_or_awaited(self) -> Int { @handed_over() + @awaited() }
pub fn Tally.has_come_short(self) -> Bool { @came is some(came) and came < @asked }

// The share is the confirmed blend's, and never changes.
pub data Part { share: Share, tally: Tally } where tally.asked <= share.harvest.seeds

pub data Jar { target: Target, parts: List<Part> }

pub fn Jar.new(blend: Blend) -> Jar {
  parts = blend.shares.map(share => Part { share, tally: Tally { asked: share.drawn } })
  Jar { target: blend.target, parts }
}

// Nothing is asked of someone who isn't in the blend.
pub fn Jar.tally_of(self, grower_id: Str) -> Tally {
  @parts.first_where(part => part.share.grower_id == grower_id)?.tally else Tally { asked: 0 }
}

pub fn Jar.is_waiting(self) -> Bool { @parts.any(part => part.tally.awaited() > 0) }

// Nobody is awaited, and it has fewer seeds than the batch's size.
pub fn Jar.is_short(self) -> Bool {
  not @is_waiting() and @parts.sum(part => part.tally.handed_over()) < @target.seeds
}

// What has come in, plus what's awaited. It's measured as any blend is.
pub fn Jar.contents(self) -> Blend {
  shares = @parts.map(part => Share { ..part.share, drawn: part.tally.in_or_awaited() })
  Blend { target: @target, shares }
}
