// Pouring and dabbing, which are the only ways to bring a drop into the kitchen.
part of kitchen

// Lets go of one drop. It lands on the tin if that's at hand, and otherwise it falls.
pub fn Kitchen.pour(edit self, stuff: Stuff, at: Point) {
  claim every sort: Sort {
    @poured.count(sort) == (old @poured).count(sort) + sort.among(stuff, 1)
  }

  claim @has_kept_inside(stuff, at, old self)
  claim @has_let_nothing_through(stuff, at, old self)
  claim every index, pan in old @pans { @pans[index].keeps_or_betters_patches_of(pan, stuff) }

  number = @poured.total()
  tin = @tin_for(stuff, at)
  is_inside = @is_in_a_pan(at)
  start = if is_inside { at } else { @fire.onto_coals(at) }
  @poured.add(stuff, 1)
  if tin is some(place) {
    @pans[place.pan].dab(place.spot, stuff, number, edit @room, is_hand_inside: is_inside)
  } else {
    @room.let_fall(Drop { stuff, motion: from_the_hand(start, number) })
  }
}

// The tin that a drop would land on. From the soup's side, only a solid can reach that, and only
// right on a hole, since it then counts as a dab on the outside.
pub fn Kitchen.tin_for(self, stuff: Stuff, at: Point) -> aim.Place? {
  claim if result is some(place) and @is_in_a_pan(at) {
    @pans[place.pan].vessel.contains(at) and @pans[place.pan].spots[place.spot].has_hole_at(at)
  }

  place = try aim.touched(@pans, at)
  pan = @pans[place.pan]
  if not @is_in_a_pan(at) and not pan.vessel.is_open_to(at) { return place }
  is_at_its_hole = pan.vessel.contains(at) and pan.spots[place.spot].has_hole_at(at)
  if is_at_its_hole and not stuff.is_liquid() { place } else { none }
}

fn from_the_hand(at: Point, number: Int) -> Motion {
  velocity = Point(0.35 * jitter(number, 6), 0.5 + scatter(number, 7))
  Motion { at, velocity, reach: 12 + number % 5 }
}

// As `pour`, except that it marks bare paper just where it touches, whatever is below.
pub fn Kitchen.dab(edit self, stuff: Stuff, at: Point) {
  claim every sort: Sort {
    @poured.count(sort) == (old @poured).count(sort) + sort.among(stuff, 1)
  }

  claim @has_kept_inside(stuff, at, old self)
  claim @has_let_nothing_through(stuff, at, old self)
  claim every index, pan in old @pans { @pans[index].keeps_or_betters_patches_of(pan, stuff) }

  if @is_in_a_pan(at) or aim.touched(@pans, at) is not none or @fire.is_around(at) {
    return @pour(stuff, at)
  }

  @poured.add(stuff, 1)
  @room.soak_up(stuff, at)
}

pub fn Kitchen.is_in_a_pan(self, at: Point) -> Bool { @pans.any(pan => pan.vessel.contains(at)) }
