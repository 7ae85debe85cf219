// Where there's room for a pan, and which of those places is the best one to hang it.
import ./fire { basket_half_width }
import ./leak { Jet }
import ./pan { Pan }
import ./point { Point }
import ./tally { Tally }
import ./vessel { Model, Vessel }

// How near the top of the fire's basket may come to a pan. It needs more room above one, where the
// basket itself hangs between them.
const fire_gap_above_rim = 80.0
const fire_gap_below_floor = 30.0

// The places that are tried are on a grid. Its rows go from the top of the sheet to its foot, and
// its columns go far enough each way to cross it.
const rows = 90
const row_height = 10.0
const columns_each_way = 40
const column_width = 20.0

// A pan looks best this far below a leak. To be off to one side is worse than to be too high or too
// low, since that misses the drips, and to be above the leak is a last resort.
const best_drop = 70.0
const cost_of_a_step_aside = 5.0
const cost_of_being_above = 2000.0

pub fn crowds_fire(vessel: Vessel, fire: Point) -> Bool {
  (vessel.at.x - fire.x).abs() < vessel.width() / 2.0 + basket_half_width
    and vessel.at.y - fire_gap_above_rim < fire.y < vessel.floor() + fire_gap_below_floor
}

// There's only one pan of each model, so a pan that's being moved isn't in its own way.
pub fn has_room(vessel: Vessel, pans: [Pan], fire: Point) -> Bool {
  not crowds_fire(vessel, fire)
    and pans.all(pan => pan.vessel.model == vessel.model or not pan.vessel.crowds(vessel))
}

pub spec fn is_free_for(model: Model, vessel: Vessel, pans: [Pan], fire: Point) -> Bool {
  vessel.model == model and vessel.is_on_sheet() and has_room(vessel, pans, fire)
}

// The free place that best catches a leak. With none to catch, it's under the last pan.
pub fn place_for(model: Model, pans: [Pan], fire: Point) -> Vessel? {
  claim if result is some(vessel) { is_free_for(model, vessel, pans, fire) }

  match leak.first_uncaught(pans, fire) {
    some(:in_floor(hole)) => place_under(hole, model, pans, fire)
    some(:in_wall(jet)) => place_to_catch(jet, model, pans, fire)
    none => {
      last = pans[pans.size - 1].vessel
      place_under(Point(last.at.x, last.floor()), model, pans, fire)
    }
  }
}

fn place_under(aim: Point, model: Model, pans: [Pan], fire: Point) -> Vessel? {
  free_places(aim, model, pans, fire).min_by(place => awkwardness(place.at - aim))
}

// A jet dwindles as the soup sinks, so the best place catches its last dribble too.
fn place_to_catch(jet: Jet, model: Model, pans: [Pan], fire: Point) -> Vessel? {
  claim if result is some(vessel) { is_free_for(model, vessel, pans, fire) }

  dribble = jet.last_dribble()
  aim = jet.crest()
  places = free_places(aim, model, pans, fire).sorted_by(place => awkwardness(place.at - aim))
  var trial = pans + [Pan(try places.first(), Tally())]
  var catching: Vessel? = none
  for place in places {
    trial[pans.size].vessel = place
    if not jet.is_caught(trial, fire) { continue }
    if dribble.is_caught(trial, fire) { return place }
    if catching is none { catching = place }
  }

  if catching is not none { return catching }
  places.min_by(place => place.at.distance_to(aim).to_int_clamped())
}

// The grid's middle column is in line with `aim`.
fn free_places(aim: Point, model: Model, pans: [Pan], fire: Point) -> List<Vessel> {
  claim every vessel in result { is_free_for(model, vessel, pans, fire) }

  var places = List<Vessel>()
  for row in 0..rows {
    for column in -columns_each_way..=columns_each_way {
      rim = Point(aim.x + F64(column) * column_width, F64(row) * row_height)
      place = Vessel { model, at: aim }.hung_at(rim)
      if has_room(place, pans, fire) { places.push(place) }
    }
  }

  places
}

// How poor a place is, given how far its rim is from the point that it's meant to be under.
fn awkwardness(offset: Point) -> Int {
  distance = cost_of_a_step_aside * offset.x.abs() + (offset.y - best_drop).abs()
  (distance + if offset.y < 0.0 { cost_of_being_above } else { 0.0 }).to_int_clamped()
}
