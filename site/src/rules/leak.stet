// Finds the leak that most needs a pan under it. "Uncaught" has two meanings, because a floor's
// drips fall straight down, while a wall's spurt as far as the soup behind them pushes.
import ./fire { Fire }
import ./flight { fate_of }
import ./pan { Pan }
import ./point { Point }
import ./room { Drop, Motion }
import ./spot { Spot }

// About how far out from a wall its drips have got, by the time that they reach a pan.
const usual_throw = 40.0

pub type Leak = in_floor(Point) | in_wall(Jet)

// A leak in a wall, which spurts further for more `weight` of soup above it.
pub type Jet { spot: Spot, weight: F64 }

// Floors come first, since they can drain a pan dry. Then it goes by the notebook's order.
pub fn first_uncaught(pans: [Pan], fire: Point) -> Leak? {
  if uncaught_floor_leak(pans) is some(hole) { return :in_floor(hole) }
  :in_wall(try uncaught_wall_leak(pans, fire))
}

// The breeze can't take a drop that has a pan under it, so any pan below a hole catches its drips.
// That needs no soup to judge, so even a dry pan's hole counts, and gets a pan before it's filled.
fn uncaught_floor_leak(pans: [Pan]) -> Point? {
  for pan in pans {
    for spot in pan.spots {
      is_caught = pans.any(other => other.vessel.spans(spot.at.x) and other.vessel.at.y > spot.at.y)
      if spot.side == :floor and spot.opening() > 0 and not is_caught { return spot.at }
    }
  }

  none
}

// A wall's drips spurt sideways, so they have to be followed to see where they land. A hole with no
// soup behind it has none to follow, and doesn't count.
fn uncaught_wall_leak(pans: [Pan], fire: Point) -> Jet? {
  for pan in pans {
    for spot in pan.spots {
      jet = Jet { spot, weight: (spot.at.y - pan.surface()).ceil() }
      is_leaking = spot.opening() > 0 and jet.weight > 0.0 and pan.soup.liquid() > 0
      if spot.side != :floor and is_leaking and not jet.is_caught(pans, fire) { return jet }
    }
  }

  none
}

// The point that its drips usually fall from, once they're clear of the wall.
pub fn Jet.crest(self) -> Point { @spot.face() + @spot.side.outward * usual_throw }

// The same jet, once the soup has sunk almost to its hole.
pub fn Jet.last_dribble(self) -> Jet { Jet { ..self, weight: 1.0 } }

// Whether its drips land in a pan, whatever the breeze.
pub fn Jet.is_caught(self, pans: [Pan], fire: Point) -> Bool {
  @spot.wildest_drips(@weight).all(drip => lands_in_a_pan(drip, pans, Fire { at: fire }))
}

fn lands_in_a_pan(take motion: Motion, pans: [Pan], fire: Fire) -> Bool {
  loop {
    match fate_of(Drop { stuff: :water, motion }, pans, fire) {
      :falling(next) | :through_flame(next) => motion = next
      :into_soup(_) | :onto_tin(_) => return true
      :onto_paper(_) => return false
    }
  }
}
