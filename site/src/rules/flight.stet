// Where a falling drop goes next. This only proposes, and it's the kitchen that moves the drop.
import ./aim { Place }
import ./fire { Fire }
import ./pan { Pan }
import ./point { Point, sheet_size }
import ./room { Drop, Motion }

const gravity = 0.16
const fastest_fall = 5.0
const sinking_speed = 1.3
const reach_of_the_current = 190.0

// A drop that gets this near to the edge of the sheet soaks in there.
const margin = 28.0

pub type Fate =
  | falling(Motion)
  | through_flame(Motion)
  | into_soup(pan: Size)
  | onto_tin(Place)
  | onto_paper(Point)

pub fn fate_of(drop: Drop, pans: [Pan], fire: Fire) -> Fate {
  from = drop.motion.at
  if pans.find_where(pan => pan.vessel.contains(from)) is some(index) {
    return fate_in_pan(drop, pans[index], index)
  }

  is_sheltered = fire.is_under(from) or pans.any(pan => is_bound_for(drop.motion, pan))
  var motion = moved(drop.motion, is_sheltered)
  if pans.any(pan => pan.vessel.contains(motion.at) and from.y > pan.vessel.at.y) {
    // It has hit the outside of a pan.
    motion.at.x = from.x
    motion.velocity.x *= -0.3
  }

  if fire.is_under(from) and motion.at.y >= fire.at.y { return :through_flame(motion) }
  is_at_edge =
    not (margin <= motion.at.x <= sheet_size - margin) or motion.at.y > sheet_size - margin
  if motion.reach <= 0 or is_at_edge {
    :onto_paper(motion.at.on_sheet(0.0))
  } else {
    :falling(motion)
  }
}

// Whether it's over a pan, or soon will be.
fn is_bound_for(motion: Motion, pan: Pan) -> Bool {
  is_in_line =
    pan.vessel.spans(motion.at.x) or pan.vessel.spans(motion.at.x + motion.velocity.x * 25.0)
  is_in_line and motion.at.y <= pan.vessel.at.y
}

// The breeze only takes a drop that has neither a pan nor the fire under it.
fn moved(take motion: Motion, is_sheltered: Bool) -> Motion {
  if motion.skitter > 0 {
    motion.skitter -= 1
  } else {
    wind = if is_sheltered { 0.0 } else { motion.drift }
    motion.velocity.x += (wind - motion.velocity.x) * 0.022
    motion.velocity.y = min(motion.velocity.y + gravity, fastest_fall)
    if not is_sheltered { motion.reach -= 1 }
  }

  motion.at += motion.velocity
  motion
}

// A liquid joins the soup at its surface. A solid sinks, and a leak draws it in.
fn fate_in_pan(drop: Drop, pan: Pan, index: Size) -> Fate {
  from = drop.motion.at
  is_submerged = from.y >= pan.surface()
  is_at_floor = from.y >= pan.vessel.floor() - 2.0 * fastest_fall
  if drop.stuff.is_liquid() and (is_submerged or is_at_floor) { return :into_soup(index) }

  var motion = moved(drop.motion, true)
  if is_submerged {
    motion.velocity = Point(0.0, sinking_speed)
    if nearest_leak(pan, from) is some(spot) {
      toward = pan.spots[spot].at - from
      if toward.length() < 8.0 { return :onto_tin(Place { pan: index, spot }) }
      return :falling(Motion { ..motion, at: from + toward * (sinking_speed / toward.length()) })
    }

    motion.at = from + motion.velocity
  }

  if is_at_floor {
    return :onto_tin(Place { pan: index, spot: pan.vessel.spot_under(from.x) })
  }

  motion.at.x = motion.at.x.clamp(pan.vessel.left() + 4.0, pan.vessel.right() - 4.0)
  :falling(motion)
}

fn nearest_leak(pan: Pan, point: Point) -> Size? {
  var nearest: Size? = none, distance = reach_of_the_current
  for index, spot in pan.spots {
    if spot.weight > 0 and spot.opening() > 0 and spot.at.distance_to(point) < distance {
      nearest = index
      distance = spot.at.distance_to(point)
    }
  }

  nearest
}
