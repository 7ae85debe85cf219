import ./rules/room { Room }
import ./rules/vessel { Model, Vessel }

fn holed_pan(patch: Patch?, heat: F64, wetness: F64, weight: Size) -> Pan {
  var pan =
    Pan(Vessel { model: :mug, at: Point(450.0, 500.0) }, Tally.from([(:leek, 20), (:beet, 41)]))
  pan.spots[5] = Spot { ..pan.spots[5], bore: 1, patch, heat, wetness, weight }
  pan
}

test "a note names whatever is happening to the patch" {
  (heat, wetness, weight, state) = each(
    (20.0, 0.0, 10, "dough, raw"),
    (120.0, 0.0, 10, "dough, baking"),
    (190.0, 0.0, 10, "dough, scorching"),
    (20.0, 50.0, 10, "dough, going soggy"),
    (20.0, 0.0, 90, "dough, bulging"),
  )
  expect note_on(
    holed_pan(Patch { material: :dough, drops: 4 }, heat, wetness, weight)
  ).holes[0].state == state
}

test "a note gives the pan's contents, and the three things that its patch feels" {
  note = note_on(holed_pan(Patch { material: :pitch, drops: 4 }, 64.5, 12.0, 38))
  expect (note.name, note.state, note.contents)
    == ("Tin mug", "mended, with the soup in", "Beet, 61 drops, 20°")
  expect (note.holes[0].place, note.holes[0].readings)
    == ("Left floor", "64°, damp, weight 38, bears 120")
}

test "a weeping rivet isn't a mend" {
  expect note_on(holed_pan(Patch { material: :rivet }, 20.0, 0.0, 38)).state == "1 leak"
}

test "dry barley isn't swelling, a rivet above the soup isn't weeping, and wet sugar isn't browning" {
  pans = [
    holed_pan(Patch { material: :barley }, 20.0, 0.0, 0),
    holed_pan(Patch { material: :rivet }, 20.0, 0.0, 0),
    holed_pan(Patch { material: :sugar }, 180.0, 90.0, 10),
  ]
  expect pans.map(pan => note_on(pan).holes[0].state)
    == ["barley, dry", "rivet, holding", "sugar, going soggy"]
}

test "what a note says of any patch is borne out by the next tick" {
  material = Material.all[each(0..Material.all.size)]
  (heat, wetness, weight) = (each(20.0, 110.0, 180.0, 260.0), each(0.0, 90.0), each(0, 10, 160))
  var pan = holed_pan(Patch { material }, heat, wetness, weight), room = Room()
  said = note_on(pan).holes[0].state
  edit spot = pan.spots[5]
  spot.wear(edit pan.soup, edit room)
  spot.leak(pan.heat, edit pan.soup, edit room)
  patch = spot.patch else panic("no fresh patch fails in a tick")
  is_unharmed = patch.strain + patch.scorch + patch.sog == 0
  expect match said.strip_prefix("{material.name}, ") else "" {
    "bulging" | "descending" => patch.strain > 0
    "melting" | "rattling" | "overcooking" | "browning" | "scorching" => patch.scorch > 0
    "going soggy" => patch.sog > 0
    "running" => material == :egg
    "swelling" | "baking" => is_unharmed and patch.set > 0
    "dry" | "raw" => is_unharmed and patch.set == 0
    "weeping" => is_unharmed and spot.seepage > 0.0
    "holding" => is_unharmed and spot.seepage == 0.0
    else => false
  }
}

test "however a pan is holed, each place names one hole, or else numbers them all in order" (
  model: Model,
  punches: List<u8>,
) {
  var pan = Pan(Vessel { model, at: Point(450.0, 500.0) }, Tally())
  for punch in punches { pan.punch(Int(punch) % pan.spots.size) }
  names = note_on(pan).holes.map(hole => hole.place)
  for place in ["Left wall", "Left floor", "Mid floor", "Right floor", "Right wall"] {
    there = names.filter(name => name.starts_with(place))
    if there.size == 1 {
      expect there[0] == place
    } else {
      expect there == List.filled_by(there.size, index => "{place} {index + 1}")
    }
  }
}
