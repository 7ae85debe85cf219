// Tipping the caught soup back into the saucepan, as that's handed back.
part of kitchen

pub fn Kitchen.has_caught_soup(self) -> Bool { @pans[1..].any(pan => pan.soup.total() > 0) }

// Empties every other pan's soup into the saucepan. What doesn't fit spills in fair shares.
pub fn Kitchen.tip_back(edit self) {
  // Tipping neither makes nor loses a drop of any stuff. Each is in the saucepan, or over its rim.
  spec rim = old @pans[0].vessel.at.y
  claim every stuff: Stuff {
    @pans[0].soup.of(stuff) + count_at_height(@room.falling, rim, stuff)
      == (old @pans).sum(pan => pan.soup.of(stuff)) + count_at_height(old @room.falling, rim, stuff)
  }

  // It keeps as much as fits, which leaves nothing for a later tick to spill by chance, and each
  // stuff is within a drop of its fair share of that.
  spec tipped = (old @pans).sum(pan => pan.soup.count(:everything))
  claim @pans[0].soup.count(:everything) == min(tipped, 1800)
  claim if tipped > 1800 {
    every stuff: Stuff {
      (@pans[0].soup.of(stuff) * tipped - (old @pans).sum(pan => pan.soup.of(stuff)) * 1800).abs()
        < tipped
    }
  }

  claim every index in 1..@pans.size { @pans[index].soup.total() == 0 }

  // Patches and falling drops stay where they are, as does everything else.
  claim @pans.size == old @pans.size and every index, pan in @pans {
    identical(pan, Pan { ..old @pans[index], soup: pan.soup, heat: pan.heat })
  }

  claim @room.has_only_added_drops_to(old @room) and identical(@fire, old @fire)
  claim if tipped <= 1800 { identical(@room, old @room) }

  for index in 1..@pans.size {
    // The saucepan has the soup of every pan so far.
    invariant every stuff: Stuff {
      @pans[0].soup.of(stuff) == (old @pans)[..index].sum(pan => pan.soup.of(stuff))
    }

    invariant @pans[0].soup.count(:everything)
      == (old @pans)[..index].sum(pan => pan.soup.count(:everything))
    invariant every later in index..@pans.size { identical(@pans[later], old @pans[later]) }

    caught = replace(edit @pans[index].soup, Tally())
    @pans[0].mix_in(caught, @pans[index].heat)
  }

  @pans[0].overflow(edit @room)
}
