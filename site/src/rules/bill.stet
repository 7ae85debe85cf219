// What the customer pays, once he has watched his saucepan and tasted it. Money is in pence.
import ./aside { Mood }
import ./job { Job }
import ./pan { Pan }
import ./stuff { Stuff }
import ./tally { Tally }
import ./watch { Watch }

pub const price_of_a_hole = 6
pub const usual_tip = 3

// The hole at a spot of the saucepan. It's his if the pan came with it, however wide it is now.
pub data Hole { spot: Size, is_his: Bool, has_held: Bool }

// The saucepan's holes, in the notebook's order.
pub fn holes_of(saucepan: Pan, job: Job, watch: Watch) -> List<Hole> {
  require watch.is_over() and watch.sealed.size == saucepan.spots.size
  claim result == holes_before(saucepan.spots.size, saucepan, job, watch)

  saucepan.holes()
    .map(spot => Hole { spot, is_his: job.holes.has(spot), has_held: watch.sealed[spot] })
}

spec fn holes_before(end: Int, saucepan: Pan, job: Job, watch: Watch) -> [Hole] {
  range_list(0, end)
    .filter(index => saucepan.spots[index].bore > 0)
    .map(index => Hole { spot: index, is_his: job.holes.has(index), has_held: watch.sealed[index] })
}

// `mended` counts his holes that held, and `botched` the tinker's own that didn't. `brought` and
// `returned` are drops of his soup, and `twentieths` is how much of it is missing.
pub data Bill {
  mended: Int,
  botched: Int,
  brought: Int,
  returned: Int,
  twentieths: Int,
  tip: Int,
  total: Int,
}

pub fn bill_for(holes: [Hole], brought: Tally, soup: Tally, mood: Mood) -> Bill {
  claim result.mended == holes.count(hole => hole.is_his and hole.has_held)
  claim result.botched == holes.count(hole => not hole.is_his and not hole.has_held)

  // Of each stuff, no more counts than he brought.
  claim result.brought == brought.total()
  claim result.returned == Stuff.all.sum(stuff => min(soup.of(stuff), brought.of(stuff)))

  // Only full twentieths count.
  spec missing = result.brought - result.returned
  claim if result.brought == 0 {
    result.twentieths == 0
  } else {
    result.twentieths * result.brought <= 20 * missing < (result.twentieths + 1) * result.brought
  }

  claim result.tip == if mood == :pleased and every hole in holes { hole.has_held } { 3 } else { 0 }
  claim result.total
    == if mood == :appalled {
      0
    } else {
      max(6 * result.mended - 6 * result.botched - result.twentieths + result.tip, 0)
    }

  // The tinker never owes him anything, and he pays for no hole but his own that held, however
  // many are made and mended, and whatever is poured in.
  claim 0 <= result.total <= 6 * holes.count(hole => hole.is_his and hole.has_held) + 3
  claim if not holes.is_empty() and every hole in holes { not hole.has_held } { result.total == 0 }

  mended = holes.count(hole => hole.is_his and hole.has_held)
  botched = holes.count(hole => not hole.is_his and not hole.has_held)
  drops = brought.total()
  returned = brought.shared_with(soup)
  twentieths = if drops == 0 { 0 } else { (drops - returned) * 20 / drops }
  tip = if mood == :pleased and holes.all(hole => hole.has_held) { usual_tip } else { 0 }
  sum = (mended - botched) * price_of_a_hole - twentieths + tip
  total = if mood == :appalled { 0 } else { max(sum, 0) }
  Bill { mended, botched, brought: drops, returned, twentieths, tip, total }
}
