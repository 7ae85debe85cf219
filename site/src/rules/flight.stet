// Where a falling drop goes next. This only proposes, and it's the kitchen that moves the drop.
import ./aim { Place }
import ./fire { Fire }
import ./pan { Pan }
import ./point { Point, sheet_size }
import ./room { Drop, Motion }
import ./vessel { Vessel }

const gravity = 0.16
const fastest_fall = 5.0
const sinking_speed = 1.3
const reach_of_the_current = 190.0

// A drop that gets this near to the edge of the sheet soaks in there.
const margin = 28.0

pub type Fate =
  | falling(Motion)
  | through_flame(Motion)
  | into_soup(pan: Size)
  | onto_tin(Place)
  | onto_paper(Point)

pub spec fn Fate.stays_with(self, vessel: Vessel, index: Int) -> Bool {
  match self {
    :falling(next) => vessel.encloses(next.at)
    :into_soup(pan) => pan == index
    :onto_tin(place) => place.pan == index
    :through_flame(_) | :onto_paper(_) => false
  }
}

pub fn fate_of(drop: Drop, pans: [Pan], fire: Fire) -> Fate {
  spec start = drop.motion.at
  spec inside = pans.find_where(pan => pan.vessel.contains(start))

  // A drop that's outside the pans only gets into one from over its mouth.
  claim if inside is none {
    match result {
      :falling(next) | :through_flame(next) => every pan in pans {
        if pan.vessel.contains(next.at) { pan.vessel.is_open_to(start) }
      }
      :onto_paper(_) => true
      :into_soup(_) | :onto_tin(_) => false
    }
  }

  // One that's in a pan comes to rest in that pan, and on the way it never crosses the tin.
  claim if inside is some(index) and pans[index].vessel.is_on_sheet() {
    result.stays_with(pans[index].vessel, index)
  }

  from = drop.motion.at
  if pans.find_where(pan => pan.vessel.contains(from)) is some(index) {
    return fate_in_pan(drop, pans[index], index)
  }

  is_sheltered = fire.is_under(from) or pans.any(pan => is_bound_for(drop.motion, pan))
  motion = bounced(moved(drop.motion, is_sheltered), from, pans)
  if fire.is_under(from) and motion.at.y >= fire.at.y { return :through_flame(motion) }
  is_at_edge =
    not (margin <= motion.at.x <= sheet_size - margin) or motion.at.y > sheet_size - margin
  if motion.reach <= 0 or is_at_edge { :onto_paper(motion.at) } else { :falling(motion) }
}

// Where a drop is once the tongs have moved a pan, or none if the outside of the pan runs into it.
// What's in the pan goes with it, and what's over its mouth may be scooped up.
pub fn carried(motion: Motion, from: Vessel, to: Vessel) -> Motion? {
  claim if from.contains(motion.at) and to.is_on_sheet() {
    result is some(next) and to.encloses(next.at)
  }

  claim if result is some(next) and to.contains(next.at) { from.encloses(motion.at) }

  if from.contains(motion.at) {
    return Motion { ..motion, at: to.confine(motion.at + (to.at - from.at)) }
  }

  if to.contains(motion.at) and not from.is_open_to(motion.at) { none } else { motion }
}

// Whether it's over a pan, or soon will be.
fn is_bound_for(motion: Motion, pan: Pan) -> Bool {
  is_in_line =
    pan.vessel.spans(motion.at.x) or pan.vessel.spans(motion.at.x + motion.velocity.x * 25.0)
  is_in_line and motion.at.y <= pan.vessel.at.y
}

// The breeze only takes a drop that has neither a pan nor the fire under it.
fn moved(take motion: Motion, is_sheltered: Bool) -> Motion {
  if motion.skitter > 0 {
    motion.skitter -= 1
  } else {
    wind = if is_sheltered { 0.0 } else { motion.drift }
    motion.velocity.x += (wind - motion.velocity.x) * 0.022
    motion.velocity.y = min(motion.velocity.y + gravity, fastest_fall)
    if not is_sheltered { motion.reach -= 1 }
  }

  motion.at += motion.velocity
  motion
}

// A drop that hits the outside of a pan glances off its wall, or is stopped by its floor.
fn bounced(take motion: Motion, from: Point, pans: [Pan]) -> Motion {
  if pans.any(pan => pan.vessel.bars(from, motion.at)) {
    motion.at.x = from.x
    motion.velocity.x *= -0.3
    if pans.any(pan => pan.vessel.bars(from, motion.at)) {
      motion.at = from
      motion.velocity.y = 0.0
    }
  }

  motion
}

// A liquid joins the soup at its surface. A solid sinks, and a leak draws it in.
fn fate_in_pan(drop: Drop, pan: Pan, index: Size) -> Fate {
  from = drop.motion.at
  is_submerged = from.y >= pan.surface()
  is_at_floor = from.y >= pan.vessel.floor() - 2.0 * fastest_fall
  if drop.stuff.is_liquid() and (is_submerged or is_at_floor) { return :into_soup(index) }

  var motion = moved(drop.motion, true)
  if is_submerged {
    motion.velocity = Point(0.0, sinking_speed)
    if nearest_leak(pan, from) is some(spot) {
      toward = pan.spots[spot].at - from
      if toward.length() < 8.0 { return :onto_tin(Place { pan: index, spot }) }
      motion.at = pan.vessel.confine(from + toward * (sinking_speed / toward.length()))
      return :falling(motion)
    }

    motion.at = from + motion.velocity
  }

  if is_at_floor {
    return :onto_tin(Place { pan: index, spot: pan.vessel.spot_under(from.x) })
  }

  motion.at = pan.vessel.confine(motion.at)
  :falling(motion)
}

fn nearest_leak(pan: Pan, point: Point) -> Size? {
  var nearest: Size? = none, distance = reach_of_the_current
  for index, spot in pan.spots {
    is_leaking = spot.opening() > 0 and spot.conditions().is_under_soup()
    if is_leaking and spot.at.distance_to(point) < distance {
      nearest = index
      distance = spot.at.distance_to(point)
    }
  }

  nearest
}
