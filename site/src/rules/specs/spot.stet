// The terms that the claims about a spot are written in. None of this runs.
part of spot

pub spec fn Spot.count(self, sort: Sort) -> Int {
  if @patch is some(patch) { sort.among(patch.material.stuff, patch.drops) } else { 0 }
}

// The drops in the three places that a spot can move them between.
pub spec fn count_around(spot: Spot, soup: Tally, room: Room, sort: Sort) -> Int {
  spot.count(sort) + soup.count(sort) + room.count(sort)
}

pub spec fn Spot.is_tight(self) -> Bool {
  @bore == 0 or (@patch is some(patch) and patch.seal() == 100)
}

// A patch that lodged during this tick doesn't count, since the hole may have dripped first.
pub spec fn Spot.has_stayed_tight(self) -> Bool {
  @bore == 0 or (@patch is some(patch) and patch.seal() == 100 and patch.age > 0)
}

pub spec fn Spot.has_only_gained(self, before: Spot) -> Bool {
  identical(self, Spot { ..before, patch: @patch }) and match before.patch {
    some(patch) => @holds(patch)
    none => (@patch?.age else 0) == 0
  }
}

// Whether this patch is on the tin, just as it is or with more drops added.
pub spec fn Spot.holds(self, patch: Patch) -> Bool {
  @patch is some(held)
    and held.drops >= patch.drops
    and held == Patch { ..patch, drops: held.drops }
}

// Whether the patch that was here has aged by a tick, at the heat and the weight that are here now.
// A drip can wet the tin later in the same tick, so the patch may have been either dry or soaked.
pub spec fn Spot.has_aged_from(self, before: Spot) -> Bool {
  patch = before.patch else return true
  @shows(patch.after(Conditions { ..@conditions(), wetness: 0 }))
    or @shows(patch.after(Conditions { ..@conditions(), wetness: 100 }))
}

// A patch that has failed is gone, and any other is still here, unless it's egg that's running.
pub spec fn Spot.shows(self, aged: Patch) -> Bool {
  if aged.failure() is not none { return (@patch?.age else 0) == 0 }
  aged.is_dripping() or @holds(aged)
}

pub spec fn Spot.keeps_patch_of(self, before: Spot) -> Bool {
  patch = before.patch else return true
  @holds(patch)
}

// Whether a fresh patch of this stuff has taken the place of one that was no stronger.
pub spec fn Spot.has_replaced_patch_of(self, before: Spot, stuff: Stuff) -> Bool {
  before.patch is some(weaker)
    and @patch is some(fresh)
    and fresh.material.stuff == stuff
    and fresh.material != weaker.material
    and strength(fresh.material).set >= strength(weaker.material).set
}

spec fn left_of(patch: Patch) -> Patch? {
  if patch.failure() is not none { return none }
  if not patch.is_dripping() { return patch }
  if patch.drops == 1 { none } else { Patch { ..patch, drops: patch.drops - 1 } }
}
