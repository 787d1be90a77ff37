// What a Sender remembers of its last few calls, so that its next send can be quicker. It only
// affects the speed, and never what's sent, so a save leaves it out.

import ./budget { Budget, LimitTooSmall }
import ./choice { Choice }
import ./density { Density }
import ./floor { Floor }
import ./select { Shortlist }
import ./vector { Overflow, all_fit }

pub type Hints {
  last_density: Density = density.typical,
  forecast: Forecast? = none,
  adds_since_send: Size = 0,
  shortlist: Shortlist? = none,
}

// The next send will probably come after as many adds as the last did, and have the same limit.
data Forecast { adds: Size, byte_limit: Size }

pub fn Hints.new() -> Hints { Hints {} }

// Whether they may be used with this remainder. Only a shortlist can be out of date.
pub spec fn Hints.are_for(self, remainder: [Int]) -> Bool {
  select.is_current(@shortlist, remainder)
}

// Adds an update to the remainder. If a send is likely to come next, the same pass makes its
// shortlist.
pub fn Hints.add(edit self, edit remainder: [Int], update: [Int]) fails Overflow {
  require update.size == remainder.size

  claim succeeds == all_fit(old remainder, update)
  claim if succeeds {
    @are_for(remainder) and every i, held in remainder { held == (old remainder)[i] + update[i] }
  }

  claim if fails { remainder == old remainder and identical(self, old self) }

  cutoff: Floor? = if @forecast is some(next) and next.adds == @adds_since_send + 1 {
    floor.estimate(remainder, @last_density.count_for(next.byte_limit, update.size), update)
  } else {
    none
  }

  @shortlist = select.add_and_shortlist(edit remainder, update, cutoff)
  @adds_since_send = Size.of(@adds_since_send + 1) else 0  // It's only a hint.
}

// Chooses a message's entries, as `Budget.choose` does, and uses up any shortlist.
internal inline fn Hints.choose(edit self, allowed: Budget, remainder: [Int]) -> Choice?
    fails LimitTooSmall {
  require allowed.header.dimension == remainder.size
  proved require @are_for(remainder)

  if @adds_since_send > 0 {
    @forecast = Forecast { adds: @adds_since_send, byte_limit: allowed.limit }
  }

  @adds_since_send = 0
  allowed.choose(remainder, edit @last_density, @shortlist.take())
}

// A rejected message has gone back into the remainder.
pub fn Hints.note_return(edit self) { @shortlist = none }

// A logged message has been taken out of the remainder, which counts as a send.
pub fn Hints.note_catch_up(edit self) { (@shortlist, @adds_since_send) = (none, 0) }
