// A count of whole drops of each stuff, such as a soup, a spoonful or all that has boiled away.
import ./stuff { Sort, Stuff }

pub type Tally { counts: List<Int> }
  claim @counts.size == Stuff.all.size
  claim every count in @counts { count >= 0 }

pub fn Tally.new() -> Tally {
  claim every stuff: Stuff { result.of(stuff) == 0 }
  claim every sort: Sort { result.count(sort) == 0 }

  Tally { counts: List.filled(Stuff.all.size, 0) }
}

pub fn Tally.from(recipe: [(Stuff, Size)]) -> Tally {
  var tally = Tally()
  for (stuff, drops) in recipe { tally.add(stuff, drops) }
  tally
}

pub fn Tally.filled_by(drops_of: pure fn(Stuff) -> Size) -> Tally {
  claim every stuff: Stuff { result.of(stuff) == drops_of(stuff) }

  Tally { counts: Stuff.all.map(stuff => Int(drops_of(stuff))) }
}

pub fn Tally.of(self, stuff: Stuff) -> Int { @counts[Int(stuff)] }
pub fn Tally.total(self) -> Int { @counts.sum() }

pub spec fn Tally.count(self, sort: Sort) -> Int {
  match sort {
    :everything => @counts.sum()
    :poured_as(:sugar) => @of(:sugar) + @of(:cinder)
    :poured_as(:cinder) => 0
    :poured_as(stuff) => @of(stuff)
  }
}

pub spec fn Tally.has_all_of(self, other: Tally) -> Bool {
  every stuff: Stuff { @of(stuff) >= other.of(stuff) }
}

pub spec fn Tally.is_chiefly(self, chief: Stuff) -> Bool {
  @of(chief) > 0 and every stuff: Stuff { @of(chief) >= @of(stuff) }
}

pub fn Tally.liquid(self) -> Int {
  Stuff.all.sum(stuff => if stuff.is_liquid() { @of(stuff) } else { 0 })
}

// How many drops the two have in common, stuff by stuff.
pub fn Tally.shared_with(self, other: Tally) -> Int {
  claim 0 <= result <= @total()

  Stuff.all.sum(stuff => min(other.of(stuff), @of(stuff)))
}

// So many of its drops, with each stuff within one of its fair share. What's lost in rounding one
// share down is carried on to the next.
pub fn Tally.portion(self, drops: Size) -> Tally {
  proved require 0 < drops <= @total()
  claim result.count(:everything) == drops and @has_all_of(result)
  claim every stuff: Stuff {
    (result.of(stuff) * @total() - @of(stuff) * drops).abs() < @total()
  }

  total = @total()
  var counts = List<Int>(), carried = 0
  for index, count in @counts {
    invariant counts.size == index and 0 <= carried < total
    invariant counts.sum() * total + carried == @counts[..index].sum() * drops
    invariant every done, share in counts {
      0 <= share <= @counts[done] and (share * total - @counts[done] * drops).abs() < total
    }

    due = count * drops + carried
    counts.push(due / total)
    carried = due % total
  }

  Tally { counts }
}

pub fn Tally.add(edit self, stuff: Stuff, drops: Size) {
  claim @of(stuff) == old @of(stuff) + drops
  claim every other: Stuff { other == stuff or @of(other) == (old self).of(other) }
  claim every sort: Sort {
    @count(sort) == (old self).count(sort) + sort.among(stuff, drops)
  }

  @counts[Int(stuff)] += drops
}

pub fn Tally.add_all(edit self, more: Tally) {
  claim every stuff: Stuff { @of(stuff) == (old self).of(stuff) + more.of(stuff) }
  claim every sort: Sort { @count(sort) == (old self).count(sort) + more.count(sort) }

  for index, drops in more.counts { @counts[index] += drops }
}

pub fn Tally.remove_one(edit self, stuff: Stuff) {
  proved require @of(stuff) > 0
  claim @of(stuff) == old @of(stuff) - 1
  claim every other: Stuff { other == stuff or @of(other) == (old self).of(other) }
  claim every sort: Sort {
    @count(sort) == (old self).count(sort) - sort.among(stuff, 1)
  }

  @counts[Int(stuff)] -= 1
}

// A hole or a rim lets out one stuff for a spell, and then moves its `pick` on by this much. It's
// about the golden section of 100, which puts each pick far from the last few.
pub const stride_between_spells = 38

// Lines up the drops of these stuffs, and gives the one that's `percent` of the way along. Past a
// hundred it starts again, so steady strides pick each stuff about as often as it's in the soup.
pub fn Tally.pick(self, choices: [Stuff], percent: Int) -> Stuff? {
  claim if result is some(stuff) { choices.has(stuff) and @of(stuff) > 0 }

  var ahead = choices.sum(stuff => @of(stuff)) * percent.floor_mod(100) / 100
  for stuff in choices {
    if 0 <= ahead < @of(stuff) { return stuff }
    ahead -= @of(stuff)
  }

  none
}
