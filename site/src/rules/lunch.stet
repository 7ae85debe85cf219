// Lunch: the customer tastes his saucepan, and then each other pan that has anything in it.
import ./pan { Pan, position_of }
import ./spoon { spoonful }
import ./tally { Tally }
import ./verdict { Verdict, taste }
import ./vessel { Model }

const ticks_to_reach = 50
const ticks_to_speak = 240
const ticks_to_linger = 600

pub type Lunch {
  pub readonly pan: Model = :saucepan,
  pub readonly spoon: Tally = Tally(),
  pub readonly verdict: Verdict? = none,
  heat: F64 = 0.0,
  ticks: Int = 0,
}
  // He speaks once the spoon is at his mouth, and what he says is his verdict on that spoon.
  claim (@verdict is not none) == (@ticks >= 2 * ticks_to_reach)
  claim if @verdict is some(verdict) { verdict == taste(@spoon, @heat) }

pub fn Lunch.new() -> Lunch {
  claim result.pan == :saucepan and result.ticks == 0

  Lunch {}
}

pub fn Lunch.advance(edit self, pans: [Pan]) {
  // He fills his spoon once at each pan, from that pan's soup as it is at that moment.
  claim if @ticks == ticks_to_reach {
    any pan in pans {
      pan.vessel.model == @pan and @spoon == spoonful(pan.soup) and identical(@heat, pan.heat)
    }
  }

  claim if @ticks > ticks_to_reach { @spoon == old @spoon and identical(@heat, old @heat) }
  claim @ticks == if @pan == old @pan { old @ticks + 1 } else { 0 }

  // When he has had his say, he goes on to the next pan that has anything in it, if there is one.
  spec has_spoken = old @ticks + 1 == 2 * ticks_to_reach + ticks_to_speak
  claim @pan == if has_spoken { next_after(old @pan, pans) else old @pan } else { old @pan }

  @ticks += 1
  if @ticks == ticks_to_reach {
    pan = pans[position_of(@pan, pans)]
    @spoon = spoonful(pan.soup)
    @heat = pan.heat
  } else if @ticks == 2 * ticks_to_reach {
    @verdict = taste(@spoon, @heat)
  } else if @ticks == 2 * ticks_to_reach + ticks_to_speak {
    next = next_after(@pan, pans) else return
    self = Lunch { pan: next }
  }
}

// What's left of lunch once a pan is taken down. If he was at it, he gives it up and goes on.
pub fn Lunch.without(self, gone: Model, pans: [Pan]) -> Lunch? {
  claim if @pan != gone { identical(result, some(self)) }
  claim if @pan == gone { result?.pan == next_after(gone, pans) }

  // He's never left at a pan that has gone, and never speaks of its soup at another.
  claim if result is some(rest) { rest.pan != gone and (@pan != gone or rest.ticks == 0) }

  if @pan != gone { return self }
  Lunch { pan: try next_after(gone, pans) }
}

// The next pan that has anything in it, in the notebook's order.
fn next_after(model: Model, pans: [Pan]) -> Model? {
  claim if result is some(next) {
    Int(next) > Int(model) and any pan in pans { pan.vessel.model == next and pan.soup.total() > 0 }
  }

  claim every pan in pans {
    if Int(pan.vessel.model) > Int(model) and pan.soup.total() > 0 {
      result is some(next) and Int(next) <= Int(pan.vessel.model)
    }
  }

  Model.all.first_where(later => {
    Int(later) > Int(model) and pans.any(pan => pan.vessel.model == later and pan.soup.total() > 0)
  })
}

pub fn Lunch.is_over(self) -> Bool {
  // Lunch doesn't end before he has looked for another pan.
  claim if result { @ticks >= 2 * ticks_to_reach + ticks_to_speak }

  @ticks >= 2 * ticks_to_reach + ticks_to_linger
}

// Where the spoon is: 0 in his fist, 1 in the pan and 2 at his mouth.
pub fn Lunch.journey(self) -> F64 { min(F64(@ticks) / F64(ticks_to_reach), 2.0) }
