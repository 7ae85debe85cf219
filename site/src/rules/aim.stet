// Finds the tin that a hand or a drop is near.
import ./pan { Pan }
import ./point { Point }

// Which pan, and which of its spots.
pub data Place { pan: Size, spot: Size }

// The nearest spot within `reach`. A hole counts as being nearer than it is by `pull`.
fn nearest(pans: [Pan], point: Point, reach: F64, pull: F64) -> Place? {
  var best: Place? = none, best_distance = reach
  for pan_index, pan in pans {
    for index, spot in pan.spots {
      distance = spot.at.distance_to(point) - (if spot.bore > 0 { pull } else { 0.0 })
      if distance < best_distance {
        best = Place { pan: pan_index, spot: index }
        best_distance = distance
      }
    }
  }

  best
}

// Where a dab, a rag or a blowlamp lands. A near miss of a hole is taken to be meant for it.
pub fn touched(pans: [Pan], point: Point) -> Place? { nearest(pans, point, 20.0, 20.0) }

// The punch is long enough to find the tin from anywhere inside a pan.
pub fn struck(pans: [Pan], point: Point) -> Place? {
  // From inside a pan, it never reaches another.
  claim if result is some(place) and pans.any(pan => pan.vessel.contains(point)) {
    pans[place.pan].vessel.contains(point)
  }

  pull = 4.0
  inside =
    pans.find_where(pan => pan.vessel.contains(point)) else return nearest(pans, point, 40.0, pull)
  place = try nearest(pans[inside..inside + 1], point, F64.infinity(), pull)
  Place { pan: inside, spot: place.spot }
}
