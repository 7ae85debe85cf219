// Moving the fire or a pan, as the tongs do.
part of kitchen

pub fn Kitchen.move_fire(edit self, to: Point) {
  at = to.on_sheet(90.0)
  if not @pans.any(pan => placement.crowds_fire(pan.vessel, at)) { @fire.at = at }
}

// A falling drop that the pan runs into is smeared on the paper.
pub fn Kitchen.move_pan(edit self, index: Size, to: Point, is_paused: Bool = false) {
  // Whatever is still falling or sinking inside the pan goes with it.
  claim every stuff: Stuff {
    count_enclosed(@room.falling, @pans[index].vessel, stuff)
      >= count_inside(old @room.falling, old @pans[index].vessel, stuff)
  }

  claim if is_paused {
    every place, pan in old @pans { @pans[place].rocks_like(pan) }
  }

  before = @pans[index].vessel
  moved = before.hung_at(to)
  if not placement.has_room(moved, @pans, @fire.at) { return }
  @pans[index].move_to(moved.at, is_paused: is_paused)
  drops = replace(edit @room.falling, [])
  for done, drop in drops {
    invariant every sort: Sort {
      @poured.count(sort)
        == count_all(@pans, @room, sort)
          + count_drops(drops, sort)
          - count_drops(drops[..done], sort)
    }

    invariant every stuff: Stuff {
      count_enclosed(@room.falling, moved, stuff) >= count_inside(drops[..done], before, stuff)
    }

    if carried(drop.motion, before, moved) is some(motion) {
      @room.let_fall(Drop { ..drop, motion })
    } else {
      @room.soak_up(drop.stuff, drop.motion.at)
    }
  }
}
