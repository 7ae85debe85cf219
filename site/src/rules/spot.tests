data Bench { spot: Spot, soup: Tally = Tally.from([(:beet, 500)]), room: Room = Room() }

fn bench(weight: Size = 121, heat: F64 = 110.0) -> Bench {
  Bench { spot: Spot { at: Point(450.0, 300.0), side: :floor, bore: 1, weight, heat } }
}

fn Bench.run(edit self, seconds: Int) {
  for _ in 0..seconds * 60 {
    @spot.wear(edit @soup, edit @room)
    @spot.leak(80.0, edit @soup, edit @room)
  }
}

fn Bench.dab(edit self, material: Material) -> Refusal? {
  @spot.stick(material, :dabbed, edit @soup, edit @room)
}

test "deeper soup drips faster" {
  (weight, drips) = each((121, 33), (16, 15), (0, 0))
  var trial = bench(weight: weight)
  trial.run(10)
  expect (trial.room.falling.size, trial.soup.total()) == (drips, 500 - drips)
}

test "a leak wets the tin, so solder only takes after the rag" {
  var trial = bench()
  trial.run(1)
  expect trial.dab(:solder) == some(:too_wet)
  trial.spot.wipe()
  trial.run(1)
  expect trial.dab(:solder) is none
  expect trial.spot.opening() == 0
}

test "a stronger patch pushes a weaker one into the soup, but not the other way round" {
  var trial = bench()
  expect trial.dab(:barley) is none
  expect trial.dab(:solder) is none
  expect trial.soup.of(:barley) == 1
  expect trial.dab(:dough) == some(:crowded)
}

fn replaced_by(material: Material) -> List<Material> {
  Material.all.filter(other => {
    var trial = bench()
    trial.spot.patch = Patch { material: other }
    other != material and trial.dab(material) is none
  })
}

test replaced_by {
  :solder => [:rivet, :pitch, :dough, :barley, :egg, :cheese, :sugar]
  :rivet  => [:pitch, :dough, :barley, :egg, :cheese, :sugar]
  :sugar  => [:pitch, :dough, :barley, :egg, :cheese]
  :pitch  => [:dough, :barley, :egg, :cheese]
  :barley => [:pitch, :dough, :egg, :cheese]
  :egg    => [:dough, :cheese]
  :dough  => [:cheese]
  :cheese => []
}

test "a rivet that rattles loose falls into the soup" {
  var trial = bench(heat: 190.0)
  expect trial.dab(:rivet) is none
  trial.run(34)
  expect trial.spot.patch is none and trial.soup.of(:rivet) == 1
}

test "sugar that has burnt through flavors the soup" {
  var trial = bench(heat: 190.0)
  expect trial.dab(:sugar) is none
  trial.run(14)
  expect trial.room.reports.map(report => report.what)
    == [:has_set(:sugar), :ignited, :failed(:sugar, :heat)]
  expect (trial.soup.of(:sugar), trial.soup.of(:cinder)) == (0, 1)
}

test "egg runs right off cold tin" {
  var trial = bench(weight: 0, heat: 20.0)
  for _ in 0..4 { expect trial.dab(:egg) is none }
  trial.run(4)
  expect trial.spot.patch is none
  expect trial.room.falling.count(drop => drop.stuff == :egg) == 4
}

test "solder that sinks to a hole doesn't take, though the outside is hot and dry" {
  var trial = bench()
  expect trial.spot.stick(:solder, :sunk, edit trial.soup, edit trial.room) == some(:too_wet)
  expect trial.spot.stick(:barley, :sunk, edit trial.soup, edit trial.room) is none
}

test "a smear of egg that runs off hot tin doesn't blame the cold" {
  var trial = bench(heat: 150.0)
  expect trial.dab(:egg) is none
  trial.run(2)
  expect trial.room.reports.map(report => report.what) == [:ran_off]
}

test "tin is warmed by the flame and the soup, and cooled by soup behind it and by wetness" {
  (warmth, soup_heat, depth, wetness, heat) = each(
    (0.0, 20.0, 50.0, 100.0, 20.0),
    (0.0, 100.0, 50.0, 0.0, 80.0),
    (1.0, 100.0, 50.0, 0.0, 190.0),
    (1.0, 100.0, 50.0, 100.0, 160.0),
    (1.0, 100.0, -5.0, 0.0, 340.0),
  )
  var spot = bench().spot
  for _ in 0..20 * 60 {
    spot.wetness = wetness
    spot.weather(warmth, soup_heat, depth, false)
  }

  expect spot.heat.is_near(heat, 0.01)
}

test "wet tin dries slowly in the cold, sooner over the flame, and at once under the blowlamp" {
  (warmth, soup_heat, degrees, seconds) =
    each((0.0, 20.0, 0.0, 14), (1.0, 100.0, 0.0, 5), (0.0, 20.0, 100.0, 0))
  var spot = Spot { ..bench(heat: 20.0).spot, wetness: 100.0 }, ticks = 0
  spot.torch(degrees)
  while spot.wetness > 0.0 and ticks < 60 * 60 {
    spot.weather(warmth, soup_heat, 50.0, false)
    ticks += 1
  }

  expect ticks / 60 == seconds
}

test "a wider hole drips faster, and a rivet stops nine drips in ten" {
  (bore, drips) = each((1, 33), (2, 67), (3, 101))
  var trial = bench()
  trial.spot.bore = bore
  var riveted = copy trial
  expect riveted.dab(:rivet) is none
  trial.run(10)
  riveted.run(10)
  expect (trial.room.falling.size, riveted.room.falling.size) == (drips, drips / 10)
}

test "a plug that bursts joins the soup, and any other patch falls off" {
  material = Material.all[each(0..Material.all.size)]
  var trial = bench(weight: 999, heat: 20.0)
  trial.spot.patch = Patch { material, drops: 3, strain: 9_999 }
  trial.spot.wear(edit trial.soup, edit trial.room)
  expect trial.room.reports.map(report => report.what) == [:failed(material, :weight)]
  expect (trial.soup.of(material.stuff), trial.room.falling.size)
    == if material is :rivet | :barley { (3, 0) } else { (0, 3) }
}

test "solder can take the place of a weeping rivet" {
  var trial = bench()
  for material in [Material.rivet, :solder] { expect trial.dab(material) is none }
  expect trial.spot.opening() == 0 and trial.soup.of(:rivet) == 1
}

test "solder that doesn't take skitters along the floor, where dough just drops" (number: u16) {
  (solder, dough) = (bench().spot.crumb(:solder, number), bench().spot.crumb(:dough, number))
  expect F64(solder.motion.skitter) * solder.motion.velocity.x.abs() >= 36.0
  expect dough.motion.skitter == 0
}

test "on sound tin, a patch that's replaced or burnt falls off, and can't reach the soup" {
  var trial = bench(heat: 190.0)
  trial.spot.bore = 0
  for material in [Material.dough, :dough, :sugar] { expect trial.dab(material) is none }
  trial.run(14)
  expect trial.room.falling.map(drop => drop.stuff) == [:dough, :dough, :cinder]
  expect trial.soup == bench().soup
}
