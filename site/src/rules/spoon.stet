// The customer's spoon, and what he can taste in it. He tips it back afterward, since he still
// declines to take the soup out.
import ./stuff { Stuff }
import ./tally { Tally }

pub const spoon_size = 24

// He stirs, so each stuff gets its share of the spoon, rounded down. He also scrapes the bottom, so
// he finds even a single rivet.
fn share_of(stuff: Stuff, drops: Size, total: Size) -> Size {
  if total <= spoon_size { return drops }
  max(drops * spoon_size / total, if stuff.is_liquid() { 0 } else { min(drops, 1) })
}

pub fn spoonful(soup: Tally) -> Tally {
  // The spoon has nothing that the pan hasn't.
  claim every stuff: Stuff { result.of(stuff) <= soup.of(stuff) }

  // It misses no solid, and no liquid that's a twenty-fourth of the soup.
  claim every stuff: Stuff {
    if soup.of(stuff) > 0 and (not stuff.is_liquid() or soup.of(stuff) * 24 >= soup.total()) {
      result.of(stuff) > 0
    }
  }

  // Each stuff is within a drop of its fair share.
  claim every stuff: Stuff {
    if soup.total() >= 24 {
      (result.of(stuff) * soup.total() - soup.of(stuff) * 24).abs() < soup.total()
    }
  }

  // A soup that fits in the spoon is tasted whole.
  claim every stuff: Stuff { soup.total() > 24 or result.of(stuff) == soup.of(stuff) }

  total = soup.total()
  Tally.filled_by(stuff => share_of(stuff, soup.of(stuff), total))
}

// All that's in the spoon and nothing else, with the most plentiful first.
pub fn flavors(spoon: Tally) -> List<Stuff> {
  claim every stuff: Stuff { result.has(stuff) == (spoon.of(stuff) > 0) }
  claim every index in 1..result.size { spoon.of(result[index - 1]) >= spoon.of(result[index]) }
  claim result.size == Stuff.all.count(stuff => spoon.of(stuff) > 0)
  claim if result.first() is some(chief) { spoon.is_chiefly(chief) }

  Stuff.all.filter(stuff => spoon.of(stuff) > 0).sorted_by(stuff => -spoon.of(stuff))
}
