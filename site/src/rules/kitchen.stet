// The whole workshop, and the account of every drop that has been brought into it. What can be
// done in it is in kitchen/, and the claims here bind every one of those parts.
import ./aim
import ./fire { Fire }
import ./flight { Fate, carried, fate_of }
import ./job { Job }
import ./noise { jitter, scatter }
import ./pan { Pan, landing_takes_nothing, position_of }
import ./placement
import ./point { Point }
import ./room { Drop, Motion, Report, Room, count_at_height, count_drops }
import ./stuff { Sort, Stuff }
import ./tally { Tally }
import ./vessel { Model, Vessel }

part kitchen/tick
part kitchen/pouring
part kitchen/tools
part kitchen/moving
part kitchen/hanging
part kitchen/taking_down
part kitchen/tipping
part specs/kitchen

// The first pan is the customer's. `poured` is the soup that came in it, and all that's been added.
pub type Kitchen {
  pub readonly pans: List<Pan>,
  pub readonly fire: Fire,
  pub readonly room: Room,
  pub readonly poured: Tally,
}
  // Every drop is in a pan, on the paper, gone as steam or still falling. That's true of the total,
  // and of each stuff by itself.
  claim every sort: Sort { @poured.count(sort) == count_all(@pans, @room, sort) }
  // Nothing else can balance the account by changing what it says was poured.
  claim every method except [pour, dab] { @poured == old @poured }
  // Only these two change which pans hang, and each claims that it leaves the others as they were.
  claim every method except [hang_pan, take_down] {
    @pans.size == old @pans.size
      and every index, pan in old @pans { @pans[index].vessel.model == pan.vessel.model }
  }
  // Only time takes anything out of a hanging pan's soup, apart from tipping it back.
  claim every method except [advance, advance_pans, tip_back, hang_pan, take_down] {
    @pans.size >= old @pans.size
      and every index, pan in old @pans { @pans[index].soup.has_all_of(pan.soup) }
  }
  // Only time, the punch or another patch takes a patch off, and each of those claims when it may.
  claim every method except [advance, advance_pans, punch, pour, dab, hang_pan, take_down] {
    @pans.size >= old @pans.size
      and every index, pan in old @pans { @pans[index].keeps_patches_of(pan, none) }
  }
  // Only time or the punch takes solder off. No dab or pour does, and no drop that lands on it.
  claim every method except [advance, advance_pans, punch, hang_pan, take_down] {
    @pans.size >= old @pans.size
      and every index, pan in old @pans { @pans[index].keeps_solder_of(pan) }
  }
  // The customer's saucepan is never taken down.
  claim @pans.size > 0 and @pans[0].vessel.model == :saucepan
  // The pans are in the order of their models, whenever they were hung, and none hangs twice.
  claim every later in 0..@pans.size {
    every earlier in 0..later {
      Int(@pans[earlier].vessel.model) < Int(@pans[later].vessel.model)
    }
  }
  claim every pan in @pans { pan.vessel.is_on_sheet() }
  // Of any two pans, the one that was hung or moved last kept clear of the other.
  claim every first in @pans {
    every second in @pans { are_clear(first.vessel, second.vessel) }
  }

pub fn Kitchen.new(job: Job) -> Kitchen {
  soup = Tally.from(job.recipe)
  var saucepan = Pan(Vessel { model: :saucepan, at: Point(450.0, 150.0) }, soup)
  saucepan.heat = 85.0
  for hole in job.holes {
    invariant every sort: Sort { saucepan.count(sort) == soup.count(sort) }

    saucepan.punch(hole)
  }

  Kitchen { pans: [saucepan], fire: Fire { at: Point(450.0, 420.0) }, room: Room(), poured: soup }
}

pub data Ledger { in_pans: Int, falling: Int, on_paper: Int, as_steam: Int, poured: Int }

pub fn Kitchen.ledger(self) -> Ledger {
  claim result.in_pans + result.falling + result.on_paper + result.as_steam == result.poured

  prove @poured.count(:everything) == count_all(@pans, @room, :everything)
  Ledger {
    in_pans: @pans.sum(pan => pan.drops()),
    falling: @room.falling.size,
    on_paper: @room.paper.total(),
    as_steam: @room.steam.total(),
    poured: @poured.total(),
  }
}

// What has happened since this was last asked.
pub fn Kitchen.take_reports(edit self) -> List<Report> { @room.take_reports() }
