// Where there's room to hang a pan.
import ./fire { basket_half_width }
import ./pan { Pan }
import ./point { Point }
import ./vessel { Model, Vessel }

pub fn crowds_fire(vessel: Vessel, fire: Point) -> Bool {
  (vessel.at.x - fire.x).abs() < vessel.width() / 2.0 + basket_half_width
    and vessel.at.y - 80.0 < fire.y < vessel.floor() + 30.0
}

// There's only one pan of each model, so a pan that's being moved isn't in its own way.
pub fn has_room(vessel: Vessel, pans: [Pan], fire: Point) -> Bool {
  not crowds_fire(vessel, fire)
    and pans.all(pan => pan.vessel.model == vessel.model or not pan.vessel.crowds(vessel))
}

pub spec fn is_free_for(model: Model, vessel: Vessel, pans: [Pan], fire: Point) -> Bool {
  vessel.model == model and vessel.is_on_sheet() and has_room(vessel, pans, fire)
}

// The free place that's most nearly under a leak.
pub fn place_for(model: Model, pans: [Pan], fire: Point) -> Vessel? {
  claim if result is some(vessel) { is_free_for(model, vessel, pans, fire) }

  leak = uncaught_leak(pans)
    else Point(pans[pans.size - 1].vessel.at.x, pans[pans.size - 1].vessel.floor())
  var places = List<Vessel>()
  for down in 0..90 {
    invariant every vessel in places { is_free_for(model, vessel, pans, fire) }

    for across in -40..=40 {
      place =
        Vessel { model, at: leak }.hung_at(Point(leak.x + F64(across) * 20.0, F64(down) * 10.0))
      if has_room(place, pans, fire) { places.push(place) }
    }
  }

  places.min_by(place => awkwardness(place.at - leak).to_int_clamped())
}

fn awkwardness(offset: Point) -> F64 {
  5.0 * offset.x.abs() + (offset.y - 70.0).abs() + if offset.y < 0.0 { 2000.0 } else { 0.0 }
}

// A hole in the floor of a pan that has no other pan under it.
fn uncaught_leak(pans: [Pan]) -> Point? {
  for pan in pans {
    for spot in pan.spots {
      is_caught = pans.any(other => other.vessel.spans(spot.at.x) and other.vessel.at.y > spot.at.y)
      if spot.side == :floor and spot.opening() > 0 and not is_caught { return spot.at }
    }
  }

  none
}
