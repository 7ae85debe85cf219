// The terms that the claims about a pan are written in. None of this runs.
part of pan

// A patch counts as being in its pan.
pub spec fn Pan.count(self, sort: Sort) -> Int {
  @soup.count(sort) + @spots.sum(spot => spot.count(sort))
}

pub spec fn Pan.count_with(self, room: Room, sort: Sort) -> Int { @count(sort) + room.count(sort) }

// Whether a point that's inside it is right on one of its holes.
pub spec fn Pan.has_hole_at(self, point: Point) -> Bool {
  @vessel.contains(point) and any spot in @spots { spot.has_hole_at(point) }
}

// Whether it's right on one that isn't fully sealed.
pub spec fn Pan.has_leak_at(self, point: Point) -> Bool {
  @vessel.contains(point) and any spot in @spots { spot.has_hole_at(point) and not spot.is_tight() }
}

pub spec fn Pan.is_tight(self) -> Bool {
  every spot in @spots { spot.is_tight() }
}

pub spec fn Pan.is_as_new(self) -> Bool {
  @soup.total() == 0 and every spot in @spots { spot.bore == 0 and spot.patch is none }
}

// Whether a soup would stay below the rim, at this pan's tilt.
pub spec fn Pan.can_hold(self, soup: Tally) -> Bool {
  capacity = @vessel.model.capacity
  0 <= soup.total() <= capacity
    and @vessel.height() * F64(soup.total()) / F64(capacity) + @tilt.abs() <= @vessel.height()
}

pub spec fn Pan.rocks_like(self, other: Pan) -> Bool {
  identical(@tilt, other.tilt) and identical(@sway, other.sway)
}

proof fn less_soup_fits(pan: Pan, more: Tally, less: Tally) {
  require less.total() <= more.total()
  claim if pan.can_hold(more) { pan.can_hold(less) }

  prove if pan.can_hold(more) { pan.can_hold(less) } by { cases pan.vessel.model }
}

// The drops of a stuff that are in the soup or gone as steam.
pub spec fn Pan.count_unspilled(self, room: Room, stuff: Stuff) -> Int {
  @soup.of(stuff) + room.steam.of(stuff)
}

// Those, and the ones that are falling from the height of the rim.
spec fn Pan.count_unleaked(self, room: Room, stuff: Stuff) -> Int {
  @count_unspilled(room, stuff) + count_at_height(room.falling, @vessel.at.y, stuff)
}

// If it has stayed tight, with its soup below the rim, then all that it has lost is in the steam.
pub spec fn Pan.has_only_steamed(self, before: Pan, room: Room, room_before: Room) -> Bool {
  if @can_hold(before.soup) and every spot in @spots { spot.has_stayed_tight() } {
    every stuff: Stuff {
      @count_unspilled(room, stuff) >= before.count_unspilled(room_before, stuff)
    }
  } else {
    true
  }
}

// Whatever has left its soup is falling from the height of the rim, and nothing else has changed.
spec fn Pan.has_only_spilled(self, before: Pan, room: Room, room_before: Room) -> Bool {
  identical(self, Pan { ..before, soup: @soup })
    and room.has_only_added_drops_to(room_before)
    and (every sort: Sort {
      @count_with(room, sort) == before.count_with(room_before, sort)
    })
    and every stuff: Stuff {
      @soup.of(stuff) + count_at_height(room.falling, @vessel.at.y, stuff)
        == before.soup.of(stuff) + count_at_height(room_before.falling, @vessel.at.y, stuff)
    }
}

// All that a drop can do by landing is add to the soup or to a patch, or start a new patch.
pub spec fn Pan.has_only_gained(self, before: Pan) -> Bool {
  identical(self, Pan { ..before, soup: @soup, spots: @spots, heat: @heat })
    and @soup.has_all_of(before.soup)
    and @spots.size == before.spots.size
    and every index, spot in @spots { spot.has_only_gained(before.spots[index]) }
}

pub spec fn Pan.has_aged_from(self, before: Pan) -> Bool {
  @spots.size == before.spots.size
    and every index, spot in @spots { spot.has_aged_from(before.spots[index]) }
}

// `struck` is a spot that the punch has hit, which is left out.
pub spec fn Pan.keeps_patches_of(self, before: Pan, struck: Size?) -> Bool {
  @spots.size == before.spots.size and every index, spot in @spots {
    struck == some(index) or spot.keeps_patch_of(before.spots[index])
  }
}

pub spec fn Pan.keeps_solder_of(self, before: Pan) -> Bool {
  @spots.size == before.spots.size and every index, spot in before.spots {
    spot.patch?.material != some(:solder) or @spots[index].keeps_patch_of(spot)
  }
}

pub spec fn Pan.keeps_or_betters_patches_of(self, before: Pan, stuff: Stuff) -> Bool {
  @spots.size == before.spots.size and every index, spot in @spots {
    spot.keeps_patch_of(before.spots[index])
      or spot.has_replaced_patch_of(before.spots[index], stuff)
  }
}

pub proof fn landing_takes_nothing(
  first: Pan,
  cooked: Pan,
  last: Pan,
  first_room: Room,
  cooked_room: Room,
  last_room: Room,
) {
  require cooked.has_only_steamed(first, cooked_room, first_room)
  require last.has_only_gained(cooked) and last_room.steam.has_all_of(cooked_room.steam)
  claim last.has_only_steamed(first, last_room, first_room)

  prove every index, spot in cooked.spots {
    spot.has_stayed_tight() or not last.spots[index].has_stayed_tight()
  }
}
