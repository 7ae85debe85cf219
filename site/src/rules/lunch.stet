// Lunch: the customer tastes his saucepan, and then each other pan that has anything in it.
import ./pan { Pan }
import ./spoon { spoonful }
import ./tally { Tally }
import ./verdict { Verdict, taste }

const ticks_to_reach = 50
const ticks_to_speak = 240
const ticks_to_linger = 600

pub type Lunch {
  pub readonly pan: Size = 0,
  pub readonly spoon: Tally = Tally(),
  pub readonly verdict: Verdict? = none,
  heat: F64 = 0.0,
  ticks: Int = 0,
}

pub fn Lunch.new() -> Lunch { Lunch {} }

pub fn Lunch.advance(edit self, pans: [Pan]) {
  @ticks += 1
  if @ticks == ticks_to_reach {
    @spoon = spoonful(pans[@pan].soup)
    @heat = pans[@pan].heat
  } else if @ticks == 2 * ticks_to_reach {
    @verdict = taste(@spoon, @heat)
  } else if @ticks == 2 * ticks_to_reach + ticks_to_speak {
    skipped = pans[@pan + 1..].find_where(pan => pan.soup.total() > 0) else return
    self = Lunch { pan: @pan + 1 + skipped }
  }
}

pub fn Lunch.is_over(self) -> Bool { @ticks >= 2 * ticks_to_reach + ticks_to_linger }

// Where the spoon is: 0 in his fist, 1 in the pan and 2 at his mouth.
pub fn Lunch.journey(self) -> F64 { min(F64(@ticks) / F64(ticks_to_reach), 2.0) }
