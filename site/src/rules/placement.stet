// Where there's room to hang a pan.
import ./fire { Fire, basket_half_width }
import ./flight { fate_of }
import ./pan { Pan }
import ./point { Point }
import ./room { Drop, Motion }
import ./spot { Spot }
import ./tally { Tally }
import ./vessel { Model, Vessel }

// About how far out from a wall its drips have got, by the time that they reach a pan.
const usual_throw = 40.0

pub fn crowds_fire(vessel: Vessel, fire: Point) -> Bool {
  (vessel.at.x - fire.x).abs() < vessel.width() / 2.0 + basket_half_width
    and vessel.at.y - 80.0 < fire.y < vessel.floor() + 30.0
}

// There's only one pan of each model, so a pan that's being moved isn't in its own way.
pub fn has_room(vessel: Vessel, pans: [Pan], fire: Point) -> Bool {
  not crowds_fire(vessel, fire)
    and pans.all(pan => pan.vessel.model == vessel.model or not pan.vessel.crowds(vessel))
}

pub spec fn is_free_for(model: Model, vessel: Vessel, pans: [Pan], fire: Point) -> Bool {
  vessel.model == model and vessel.is_on_sheet() and has_room(vessel, pans, fire)
}

// The free place that best catches a leak. With none to catch, it's under the last pan.
pub fn place_for(model: Model, pans: [Pan], fire: Point) -> Vessel? {
  claim if result is some(vessel) { is_free_for(model, vessel, pans, fire) }

  floor_leak = uncaught_floor_leak(pans)
  if floor_leak is none and uncaught_wall_leak(pans, fire) is some(jet) {
    return place_to_catch(jet, model, pans, fire)
  }

  last = pans[pans.size - 1].vessel
  aim = floor_leak else Point(last.at.x, last.floor())
  free_places(aim, model, pans, fire).min_by(place => awkwardness(place.at - aim))
}

// They're on a grid that's in line with `aim`.
fn free_places(aim: Point, model: Model, pans: [Pan], fire: Point) -> List<Vessel> {
  claim every vessel in result { is_free_for(model, vessel, pans, fire) }

  var places = List<Vessel>()
  for down in 0..90 {
    for across in -40..=40 {
      place = Vessel { model, at: aim }.hung_at(Point(aim.x + F64(across) * 20.0, F64(down) * 10.0))
      if has_room(place, pans, fire) { places.push(place) }
    }
  }

  places
}

fn awkwardness(offset: Point) -> Int {
  distance = 5.0 * offset.x.abs() + (offset.y - 70.0).abs()
  (distance + if offset.y < 0.0 { 2000.0 } else { 0.0 }).to_int_clamped()
}

// A hole in the floor of a pan that has no other pan under it.
fn uncaught_floor_leak(pans: [Pan]) -> Point? {
  for pan in pans {
    for spot in pan.spots {
      is_caught = pans.any(other => other.vessel.spans(spot.at.x) and other.vessel.at.y > spot.at.y)
      if spot.side == :floor and spot.opening() > 0 and not is_caught { return spot.at }
    }
  }

  none
}

// A leak in a wall, which spurts further for more `weight` of soup above it.
data Jet { spot: Spot, weight: F64 }

fn uncaught_wall_leak(pans: [Pan], fire: Point) -> Jet? {
  for pan in pans {
    for spot in pan.spots {
      jet = Jet { spot, weight: (spot.at.y - pan.surface()).ceil() }
      is_leaking = spot.opening() > 0 and jet.weight > 0.0 and pan.soup.liquid() > 0
      if spot.side != :floor and is_leaking and not jet.is_caught(pans, fire) { return jet }
    }
  }

  none
}

// Whether its drips land in a pan, whatever the breeze.
fn Jet.is_caught(self, pans: [Pan], fire: Point) -> Bool {
  @spot.wildest_drips(@weight).all(drip => lands_in_a_pan(drip, pans, Fire { at: fire }))
}

fn lands_in_a_pan(take motion: Motion, pans: [Pan], fire: Fire) -> Bool {
  loop {
    match fate_of(Drop { stuff: :water, motion }, pans, fire) {
      :falling(next) | :through_flame(next) => motion = next
      :into_soup(_) | :onto_tin(_) => return true
      :onto_paper(_) => return false
    }
  }
}

// A jet dwindles as the soup sinks, so the best place catches its last dribble too.
fn place_to_catch(jet: Jet, model: Model, pans: [Pan], fire: Point) -> Vessel? {
  claim if result is some(vessel) { is_free_for(model, vessel, pans, fire) }

  dribble = Jet { ..jet, weight: 1.0 }
  aim = jet.spot.face() + jet.spot.side.outward * usual_throw
  places = free_places(aim, model, pans, fire).sorted_by(place => awkwardness(place.at - aim))
  var trial = pans + [Pan(try places.first(), Tally())]
  var catching: Vessel? = none
  for place in places {
    trial[pans.size].vessel = place
    if not jet.is_caught(trial, fire) { continue }
    if dribble.is_caught(trial, fire) { return place }
    if catching is none { catching = place }
  }

  if catching is not none { return catching }
  places.min_by(place => place.at.distance_to(aim).to_int_clamped())
}
