const mild = Conditions { heat: 110, wetness: 0, weight: 60 }
const over_the_flame = Conditions { heat: 190, wetness: 0, weight: 120 }
const cold_and_wet = Conditions { heat: 20, wetness: 80, weight: 40 }

fn dab(material: Material) -> Patch { Patch { material, drops: 4 } }

fn aged(take patch: Patch, tin: Conditions, seconds: Int) -> Patch {
  for _ in 0..seconds * 60 { patch = patch.after(tin) }
  patch
}

// Why a patch fails and after how many whole seconds, or none if it lasts five minutes.
fn end_of(take patch: Patch, tin: Conditions) -> (Cause, Int)? {
  for tick in 0..5 * 60 * 60 {
    if patch.failure() is some(cause) { return (cause, tick / 60) }
    patch = patch.after(tin)
  }

  none
}

test "solder wants hot, dry tin, and then only a pan that has boiled dry melts it" {
  expect refusal(:solder, Conditions { ..mild, wetness: 21 }) == some(:too_wet)
  expect refusal(:solder, Conditions { ..mild, heat: 89 }) == some(:too_cold)
  expect refusal(:solder, mild) is none
  expect end_of(dab(:solder), over_the_flame) is none
  expect end_of(dab(:solder), Conditions { ..mild, heat: 300 }) == some((:heat, 2))
}

test "barley needs a hole, and swells shut only in soup" {
  expect refusal(:barley, Conditions { ..mild, bore: 0 }) == some(:no_hole)
  expect dab(:barley).seal() == 30
  expect aged(dab(:barley), mild, 6).seal() == 100
  expect aged(dab(:barley), Conditions { ..mild, weight: 0 }, 6).seal() == 30
}

test "egg runs until the heat sets it" {
  expect aged(dab(:egg), mild, 1).is_dripping()
  expect not aged(dab(:egg), mild, 3).is_dripping()
  expect aged(dab(:egg), cold_and_wet, 3).is_dripping()
}

test "warm cheese sags for half a minute, longer under less soup, and cold cheese holds" {
  expect end_of(dab(:cheese), over_the_flame) == some((:weight, 33))
  expect end_of(dab(:cheese), mild) == some((:weight, 55))
  expect end_of(dab(:cheese), cold_and_wet) is none
}

test "sugar seals until it catches fire, and then burns on unless it's wetted" {
  expect end_of(dab(:sugar), mild) is none
  burning = aged(dab(:sugar), over_the_flame, 10)
  expect burning.is_aflame() and burning.seal() == 100
  expect end_of(burning, mild) == some((:heat, 3))
  expect not burning.after(cold_and_wet).is_aflame()
}

test "dough can fail in each of the three ways" {
  expect end_of(dab(:dough), mild) is none
  expect end_of(dab(:dough), over_the_flame) == some((:heat, 55))
  expect end_of(dab(:dough), cold_and_wet) == some((:wetness, 20))
  expect end_of(dab(:dough), Conditions { heat: 20, wetness: 0, weight: 140 }) == some((:weight, 7))
}

test "a thicker patch bears more, and one over a wider hole bears less" {
  expect dab(:dough).bears(mild) == 80
  expect Patch { material: :dough, drops: 6 }.bears(mild) == 100
  expect dab(:dough).bears(Conditions { ..mild, bore: 2 }) == 64
}
