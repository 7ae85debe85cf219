// The ten seconds for which the customer watches his saucepan, once it has been handed back.
import ./kitchen { Kitchen }
import ./pan { Pan }
import ./stuff { Stuff }

const ticks_watched = 10 * 60

// `sealed` says, of each spot of the saucepan's tin, whether it has been fully sealed all along.
pub type Watch { pub readonly sealed: List<Bool>, pub readonly ticks: Int = 0 }
  claim 0 <= @ticks <= ticks_watched

pub fn Watch.new(saucepan: Pan) -> Watch {
  claim result.ticks == 0 and result.sealed.size == saucepan.spots.size
  claim every index, spot in saucepan.spots { result.sealed[index] == spot.is_tight() }

  Watch { sealed: saucepan.spots.map(spot => spot.opening() == 0) }
}

pub fn Watch.is_over(self) -> Bool {
  claim result == (@ticks == 600)

  @ticks == ticks_watched
}

pub fn Watch.seconds_left(self) -> Int { (ticks_watched - @ticks).ceil_div(60) }

// Lets a tick pass in the kitchen, under his eye. Once he has seen enough, the kitchen stops.
pub fn Watch.advance(edit self, edit kitchen: Kitchen) {
  require @sealed.size == kitchen.pans[0].spots.size
  claim if old @ticks == 600 {
    identical(self, old self) and identical(kitchen, old kitchen)
  } else {
    @ticks == old @ticks + 1 and kitchen.room.tick == old kitchen.room.tick + 1
  }

  // A hole counts as sealed for just as long as it stays so, and never again after that.
  claim @sealed.size == old @sealed.size
  claim if old @ticks < 600 {
    every index, spot in kitchen.pans[0].spots {
      @sealed[index] == (old @sealed[index] and spot.has_stayed_tight())
    }
  }

  // He's never shown a pan as sound while it leaks: below its rim, all that it loses is steam.
  claim if not @sealed.has(false) and kitchen.pans[0].can_hold(old kitchen.pans[0].soup) {
    every stuff: Stuff {
      kitchen.pans[0].count_unspilled(kitchen.room, stuff)
        >= (old kitchen.pans[0]).count_unspilled(old kitchen.room, stuff)
    }
  }

  if @is_over() { return }
  kitchen.advance()
  @ticks += 1
  for index, spot in kitchen.pans[0].spots {
    // A patch of no age has lodged since this tick began, so the hole was open before it.
    is_fresh = spot.bore > 0 and (spot.patch?.age else 0) < 1
    if spot.opening() > 0 or is_fresh { @sealed[index] = false }
  }
}
