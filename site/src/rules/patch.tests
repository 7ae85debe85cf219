const mild = Conditions { heat: 110, wetness: 0, weight: 60 }
const over_the_flame = Conditions { heat: 190, wetness: 0, weight: 120 }
const cold_and_wet = Conditions { heat: 20, wetness: 80, weight: 40 }

fn dab(material: Material) -> Patch { Patch { material, drops: 4 } }

fn aged(take patch: Patch, tin: Conditions, seconds: Int) -> Patch {
  for _ in 0..seconds * 60 { patch = patch.after(tin) }
  patch
}

// Why a patch fails and after how many whole seconds, or none if it lasts five minutes.
fn end_of(take patch: Patch, tin: Conditions) -> (Cause, Int)? {
  for tick in 0..5 * 60 * 60 {
    if patch.failure() is some(cause) { return (cause, tick / 60) }
    patch = patch.after(tin)
  }

  none
}

test "solder wants hot, dry tin, and then only a pan that has boiled dry melts it" {
  expect refusal(:solder, Conditions { ..mild, wetness: 21 }) == some(:too_wet)
  expect refusal(:solder, Conditions { ..mild, heat: 89 }) == some(:too_cold)
  expect refusal(:solder, mild) is none
  expect end_of(dab(:solder), over_the_flame) is none
  expect end_of(dab(:solder), Conditions { ..mild, heat: 300 }) == some((:heat, 2))
}

test "barley needs a hole, and swells shut only in soup" {
  expect refusal(:barley, Conditions { ..mild, bore: 0 }) == some(:no_hole)
  expect dab(:barley).seal() == 30
  expect aged(dab(:barley), mild, 6).seal() == 100
  expect aged(dab(:barley), Conditions { ..mild, weight: 0 }, 6).seal() == 30
}

test "egg runs until the heat sets it" {
  expect aged(dab(:egg), mild, 1).is_dripping()
  expect not aged(dab(:egg), mild, 3).is_dripping()
  expect aged(dab(:egg), cold_and_wet, 3).is_dripping()
}

test "warm cheese sags for half a minute, longer under less soup, and cold cheese holds" {
  expect end_of(dab(:cheese), over_the_flame) == some((:weight, 33))
  expect end_of(dab(:cheese), mild) == some((:weight, 55))
  expect end_of(dab(:cheese), cold_and_wet) is none
  expect end_of(dab(:cheese), Conditions { ..mild, heat: 50 }) == some((:weight, 55))
  expect end_of(dab(:cheese), Conditions { ..mild, heat: 49 }) is none
}

test "sugar seals until it catches fire, and then burns on unless it's wetted" {
  expect end_of(dab(:sugar), mild) is none
  burning = aged(dab(:sugar), over_the_flame, 10)
  expect burning.is_aflame() and burning.seal() == 100
  expect end_of(burning, mild) == some((:heat, 3))
  expect not burning.after(cold_and_wet).is_aflame()
}

test "dough can fail in each of the three ways" {
  expect end_of(dab(:dough), mild) is none
  expect end_of(dab(:dough), over_the_flame) == some((:heat, 55))
  expect end_of(dab(:dough), cold_and_wet) == some((:wetness, 20))
  expect end_of(dab(:dough), Conditions { heat: 20, wetness: 0, weight: 140 }) == some((:weight, 7))
}

test "a thicker patch bears more, and one over a wider hole bears less" {
  expect dab(:dough).bears(mild) == 80
  expect Patch { material: :dough, drops: 6 }.bears(mild) == 100
  expect dab(:dough).bears(Conditions { ..mild, bore: 2 }) == 64
}

const still = Conditions { heat: 20, wetness: 0, weight: 0 }

test "each material lasts forever just below its heat, and only so many seconds at it" {
  (material, heat, seconds) = each(
    (Material.solder, 250, 2),
    (Material.rivet, 150, 33),
    (Material.pitch, 80, 5),
    (Material.dough, 180, 55),
    (Material.barley, 130, 41),
    (Material.egg, 175, 33),
    (Material.cheese, 240, 8),
    (Material.sugar, 165, 13),
  )
  expect end_of(dab(material), Conditions { ..still, heat: heat - 1 }) is none
  expect end_of(dab(material), Conditions { ..still, heat }) == some((:heat, seconds))
}

test "only dough, egg and sugar go soggy, and only on tin that's soaking" {
  material = Material.all[each(0..Material.all.size)]
  end: (Cause, Int)? = match material {
    :dough => (:wetness, 20)
    :egg => (:wetness, 16)
    :sugar => (:wetness, 11)
    else => none
  }

  expect end_of(dab(material), Conditions { ..still, wetness: 29 }) is none
  expect end_of(dab(material), Conditions { ..still, wetness: 30 }) == end
}

test "each material bears just so much over a hole, and anything over sound tin" {
  (material, when_raw, weight) = each(
    (Material.solder, 500, 500),
    (Material.rivet, 500, 500),
    (Material.pitch, 120, 200),
    (Material.dough, 80, 140),
    (Material.barley, 160, 200),
    (Material.egg, 100, 170),
    (Material.cheese, 110, 110),
    (Material.sugar, 150, 300),
  )
  hard = Patch { ..dab(material), set: complete }
  expect dab(material).bears(still) == when_raw
  expect end_of(hard, Conditions { ..still, weight }) is none
  expect end_of(hard, Conditions { ..still, weight: weight + 1 }) == some((:weight, 166))
  expect end_of(hard, Conditions { ..still, weight: 999, bore: 0 }) is none
}

test "each material sets in its own time, and seals only so well until then" {
  (material, heat, ticks, raw_seal) = each(
    (Material.solder, 20, 34, 100),
    (Material.rivet, 20, 12, 90),
    (Material.pitch, 20, 100, 100),
    (Material.dough, 100, 334, 80),
    (Material.barley, 20, 334, 30),
    (Material.egg, 55, 143, 30),
    (Material.cheese, 20, 50, 100),
    (Material.sugar, 20, 67, 100),
  )
  tin = Conditions { ..still, heat, weight: 10 }
  var patch = dab(material)
  expect patch.seal() == raw_seal
  expect heat == 20 or patch.after(Conditions { ..tin, heat: heat - 1 }).set == 0
  for _ in 1..ticks { patch = patch.after(tin) }
  expect not patch.is_set() and patch.after(tin).is_set()
}

test "solder, sugar and cheese need warm tin, and only solder needs it dry" {
  material = Material.all[each(0..Material.all.size)]
  heat = match material {
    :solder | :sugar => 90
    :cheese => 35
    else => 0
  }

  tin = Conditions { ..still, heat, wetness: if material == :solder { 20 } else { 100 } }
  expect refusal(material, tin) is none
  expect heat == 0 or refusal(material, Conditions { ..tin, heat: heat - 1 }) == some(:too_cold)
  expect Material.of(Stuff.from_name(material.name) else panic("no such stuff")) == some(material)
}
