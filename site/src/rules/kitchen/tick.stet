// A tick of the kitchen, in which each pan cooks and each falling drop moves on.
part of kitchen

// Lets a sixtieth of a second pass. It can reach no clock and no source of chance.
pub fn Kitchen.advance(edit self) uses nothing {
  // A sound or mended pan, whose soup is below its rim, loses no more than has gone as steam.
  claim every index, pan in @pans { pan.has_only_steamed(old @pans[index], @room, old @room) }

  // Every patch ages, and comes off only if it has failed, or is raw egg that has run.
  claim every index, pan in @pans { pan.has_aged_from(old @pans[index]) }

  @room.tick += 1
  @fire.recover()
  @advance_pans()
  spec cooked = self
  @advance_drops()
  prove every index, pan in @pans { pan.has_only_steamed(old @pans[index], @room, old @room) } by {
    landing_takes_nothing(old @pans[index], cooked.pans[index], pan, old @room, cooked.room, @room)
  }
}

fn Kitchen.advance_pans(edit self) {
  claim @pans.size == old @pans.size
  claim every index, pan in @pans { pan.has_only_steamed(old @pans[index], @room, old @room) }
  claim every index, pan in @pans { pan.has_aged_from(old @pans[index]) }

  for index in 0..@pans.size {
    invariant every done in 0..index { @pans[done].has_aged_from(old @pans[done]) }
    invariant @room.steam.has_all_of(old @room.steam)
    invariant every later in index..@pans.size { identical(@pans[later], old @pans[later]) }
    invariant every done in 0..index {
      @pans[done].has_only_steamed(old @pans[done], @room, old @room)
    }

    @pans[index].advance(@fire, edit @room)
  }
}

fn Kitchen.advance_drops(edit self) {
  claim @pans.size == old @pans.size
  claim every index, pan in @pans { pan.has_only_gained(old @pans[index]) }
  claim @room.steam.has_all_of(old @room.steam)

  drops = replace(edit @room.falling, [])
  for index, drop in drops {
    invariant every sort: Sort {
      @poured.count(sort)
        == count_all(@pans, @room, sort)
          + count_drops(drops, sort)
          - count_drops(drops[..index], sort)
    }

    invariant @pans.size == old @pans.size
    invariant every place, pan in @pans { pan.has_only_gained(old @pans[place]) }

    deliver(drop, fate_of(drop, @pans, @fire), edit @pans, edit @fire, edit @room)
  }
}

fn deliver(drop: Drop, fate: Fate, edit pans: List<Pan>, edit fire: Fire, edit room: Room) {
  claim every sort: Sort {
    count_all(pans, room, sort) == count_all(old pans, old room, sort) + sort.among(drop.stuff, 1)
  }

  claim pans.size == old pans.size
  claim every index, pan in pans { pan.has_only_gained(old pans[index]) }

  // The drop goes where its fate says.
  claim match fate {
    :falling(next) => room.has_let_fall(drop.stuff, next.at, old room)
    :through_flame(_) => identical(pans, old pans) and room.paper == old room.paper
    :into_soup(index) => pans[index].soup.of(drop.stuff) > old pans[index].soup.of(drop.stuff)
    :onto_tin(tin) => pans[tin.pan].count(:everything) > old pans[tin.pan].count(:everything)
    :onto_paper(_) => room.paper.of(drop.stuff) > old room.paper.of(drop.stuff)
  }

  match fate {
    :falling(motion) => room.let_fall(Drop { ..drop, motion })
    :through_flame(motion) => pass_through_flame(Drop { ..drop, motion }, edit fire, edit room)
    :into_soup(pan) => pans[pan].stir_in(drop)
    :onto_tin(place) => pans[place.pan].settle(place.spot, drop.stuff, edit room)
    :onto_paper(at) => room.soak_up(drop.stuff, at)
  }
}

// A drip dampens the flame, and the stronger that is, the more drips it turns to steam.
fn pass_through_flame(drop: Drop, edit fire: Fire, edit room: Room) {
  claim every sort: Sort {
    room.count(sort) == (old room).count(sort) + sort.among(drop.stuff, 1)
  }

  if drop.stuff is :sugar | :cheese | :pitch { fire.fan(0.04) }
  if not drop.stuff.is_liquid() { return room.let_fall(drop) }
  if scatter(room.tick, 5) < fire.strength * 0.7 {
    room.turn_to_steam(drop.stuff, :hissed, drop.motion.at)
  } else {
    room.let_fall(drop)
  }

  fire.dampen()
}
