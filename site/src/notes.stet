// What the tinker's notebook says about each pan and each hole.
import ./rules/material { Material }
import ./rules/pan { Pan }
import ./rules/patch { Conditions, Patch }
import ./rules/point { Point }
import ./rules/spot { Spot }
import ./rules/stuff { Stuff }
import ./rules/tally { Tally }
import ./rules/vessel { Model }
import ./rules/words { capitalized }

pub data HoleNote {
  key id: Int,
  at: Point,
  place: Text,
  state: Text,
  readings: Text,
  is_open: Bool,
}

pub data PanNote {
  key model: Model,
  name: Text,
  state: Text,
  contents: Text,
  holes: List<HoleNote>,
}

pub fn note_on(pan: Pan) -> PanNote {
  PanNote {
    model: pan.vessel.model,
    name: capitalized(pan.vessel.model.noun),
    state: state_of(pan),
    contents: contents_of(pan),
    holes: hole_names(pan).map((index, name) => note_on_hole(pan.spots[index], name)),
  }
}

// What each hole is called, by its spot. Those that would share a name are numbered from 1.
pub fn hole_names(pan: Pan) -> Map<Size, Text> {
  holes = pan.holes()
  places = holes.map(index => place_of(pan.spots[index], pan))
  var names = Map<Size, Text>()
  for position, place in places {
    is_shared = places.count(other => other == place) > 1
    names[holes[position]] = if is_shared {
      "{place} {places[..=position].count(other => other == place)}"
    } else {
      place
    }
  }

  names
}

fn state_of(pan: Pan) -> Text {
  if pan.open_holes() > 0 { return pan.open_holes().with_noun("leak", "leaks") }
  if pan.spots.all(spot => spot.bore == 0) { return "sound" }
  if pan.soup.liquid() > 0 { "mended, with the soup in" } else { "mended, too late" }
}

fn contents_of(pan: Pan) -> Text {
  if pan.soup.total() == 0 { return "Empty" }
  drops = pan.soup.total().with_noun("drop", "drops")
  "{capitalized(chief_ingredients(pan.soup))}, {drops}, {pan.heat.to_fixed(0)}°"
}

// The most plentiful stuff, and the next if there's at least half as much of that.
pub fn chief_ingredients(tally: Tally) -> Text {
  ranked = Stuff.all.sorted_by(stuff => -tally.of(stuff))
  (first, second) = (ranked[0], ranked[1])
  if tally.of(second) * 2 >= max(tally.of(first), 1) {
    "{first.noun} and {second.noun}"
  } else {
    first.noun
  }
}

fn note_on_hole(spot: Spot, place: Str) -> HoleNote {
  tin = spot.conditions()
  state = match spot.patch {
    some(patch) => "{patch.material.name}, {state_of_patch(patch, tin)}"
    none if not tin.is_under_soup() => "open"
    none if spot.staunched > 0 => "held by the rag"
    none => ["dripping", "dribbling", "gushing"][tin.bore - 1]
  }

  HoleNote {
    id: spot.seed,
    at: spot.face(),
    place,
    state,
    readings: readings_of(spot),
    is_open: spot.opening() > 0,
  }
}

fn place_of(spot: Spot, pan: Pan) -> Literal {
  across = (spot.at.x - pan.vessel.left()) / pan.vessel.width()
  match spot.side {
    :left => "Left wall"
    :right => "Right wall"
    :floor if across < 0.33 => "Left floor"
    :floor if across > 0.67 => "Right floor"
    :floor => "Mid floor"
  }
}

fn readings_of(spot: Spot) -> Text {
  tin = spot.conditions()
  wetness = if tin.wetness > Material.solder.wettest {
    "wet"
  } else if tin.wetness > 0 {
    "damp"
  } else {
    "dry"
  }

  limit = spot.patch.map(patch => ", bears {patch.bears(tin)}") else ""
  "{tin.heat}°, {wetness}, weight {tin.weight}{limit}"
}

fn state_of_patch(patch: Patch, tin: Conditions) -> Text {
  if patch.is_aflame() { return "on fire" }
  if patch.material == :egg and not patch.is_set() { return "running" }
  if patch.suffers(:weight, tin) {
    return if patch.material == :cheese { "descending" } else { "bulging" }
  }

  if patch.suffers(:heat, tin) and not patch.is_doused(tin) { return overheating(patch.material) }
  if patch.suffers(:wetness, tin) { return "going soggy" }
  match patch.material {
    :rivet if tin.is_under_soup() => "weeping"
    :barley if not patch.is_set() => if patch.is_setting(tin) { "swelling" } else { "dry" }
    :dough if not patch.is_set() => if patch.is_setting(tin) { "baking" } else { "raw" }
    else => "holding"
  }
}

table overheating(material: Material) -> Str {
  :solder or :pitch => "melting"
  :rivet            => "rattling"
  :barley           => "overcooking"
  :sugar            => "browning"
  else              => "scorching"
}
