// The terms and lemmas that the claims about the kitchen are written in. None of this runs.
part of kitchen

spec fn count_all(pans: [Pan], room: Room, sort: Sort) -> Int {
  pans.sum(pan => pan.count(sort)) + room.count(sort)
}

spec fn are_clear(first: Vessel, second: Vessel) -> Bool {
  first.model == second.model or not first.crowds(second) or not second.crowds(first)
}

// No two pans overlap: there's no point that's inside both.
pub proof fn pans_share_no_point(kitchen: Kitchen, first: Size, second: Size, point: Point) {
  require first < second < kitchen.pans.size
  claim not (kitchen.pans[first].vessel.contains(point)
    and kitchen.pans[second].vessel.contains(point))

  (one, other) = (kitchen.pans[first].vessel, kitchen.pans[second].vessel)
  prove one.model != other.model
    and are_clear(one, other)
    and one.is_on_sheet()
    and other.is_on_sheet()
  prove not (one.contains(point) and other.contains(point)) by { cases one.model, other.model }
}

// Pans stay clear of each other when one that's clear of them all is put among them.
proof fn stay_clear(before: [Pan], index: Int, hung: Pan, after: [Pan]) {
  require 0 <= index <= before.size and identical(after, before[..index] + [hung] + before[index..])
  require every first in before {
    every second in before { are_clear(first.vessel, second.vessel) }
  }

  require every pan in before {
    are_clear(pan.vessel, hung.vessel) and are_clear(hung.vessel, pan.vessel)
  }

  claim every first in after {
    every second in after { are_clear(first.vessel, second.vessel) }
  }
}

// If the first `count` models all hang, in order, then they're the first `count` pans.
proof fn goes_at_its_number(model: Model, pans: [Pan], count: Int) {
  require 0 <= count <= Int(model)
  require every later in 0..pans.size {
    every earlier in 0..later {
      Int(pans[earlier].vessel.model) < Int(pans[later].vessel.model)
    }
  }

  require every earlier: Model {
    Int(earlier) >= Int(model) or any pan in pans { pan.vessel.model == earlier }
  }

  claim count <= pans.size
  claim every index, pan in pans { (index < count) == (Int(pan.vessel.model) < count) }

  if count > 0 { goes_at_its_number(model, pans, count - 1) }
}

// Unless the hand is right on a hole, what it lets go in a pan starts its fall there, and what it
// lets go in a pan or over its mouth does nothing to that pan's tin.
spec fn Kitchen.has_kept_inside(self, stuff: Stuff, at: Point, before: Kitchen) -> Bool {
  if any pan in before.pans { pan.has_hole_at(at) } { return true }
  (not before.is_in_a_pan(at) or @room.has_let_fall(stuff, at, before.room))
    and every index, pan in before.pans {
      not pan.vessel.encloses(at) or identical(@pans[index], pan)
    }
}

// Unless the hand is right on a hole that's open or weeping, what it lets go in a pan either starts
// its fall there, or is at once in that pan's soup or one of its patches.
spec fn Kitchen.has_let_nothing_through(self, stuff: Stuff, at: Point, before: Kitchen) -> Bool {
  if not before.is_in_a_pan(at) or any pan in before.pans { pan.has_leak_at(at) } { return true }
  @room.has_let_fall(stuff, at, before.room) or any index, pan in before.pans {
    pan.vessel.contains(at) and @pans[index].count(:everything) == pan.count(:everything) + 1
  }
}

spec fn count_enclosed(drops: [Drop], vessel: Vessel, stuff: Stuff) -> Int {
  drops.count(drop => drop.stuff == stuff and vessel.encloses(drop.motion.at))
}

spec fn count_inside(drops: [Drop], vessel: Vessel, stuff: Stuff) -> Int {
  drops.count(drop => drop.stuff == stuff and vessel.contains(drop.motion.at))
}
