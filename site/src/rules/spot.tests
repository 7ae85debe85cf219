data Bench { spot: Spot, soup: Tally = Tally.from([(:beet, 500)]), room: Room = Room() }

fn bench(weight: Size = 121, heat: F64 = 110.0) -> Bench {
  Bench { spot: Spot { at: Point(450.0, 300.0), side: :floor, bore: 1, weight, heat } }
}

fn Bench.run(edit self, seconds: Int) {
  for _ in 0..seconds * 60 {
    @spot.wear(edit @soup, edit @room)
    @spot.leak(80.0, edit @soup, edit @room)
  }
}

fn Bench.dab(edit self, material: Material) -> Refusal? { @spot.stick(material, true, edit @soup) }

test "deeper soup drips faster" {
  (weight, drips) = each((121, 33), (16, 15), (0, 0))
  var trial = bench(weight: weight)
  trial.run(10)
  expect (trial.room.falling.size, trial.soup.total()) == (drips, 500 - drips)
}

test "a leak wets the tin, so solder only takes after the rag" {
  var trial = bench()
  trial.run(1)
  expect trial.dab(:solder) == some(:too_wet)
  trial.spot.wipe()
  trial.run(1)
  expect trial.dab(:solder) is none
  expect trial.spot.opening() == 0
}

test "a stronger patch pushes a weaker one into the soup, but not the other way round" {
  var trial = bench()
  expect trial.dab(:barley) is none
  expect trial.dab(:solder) is none
  expect trial.soup.of(:barley) == 1
  expect trial.dab(:dough) == some(:crowded)
}

test "a rivet that rattles loose falls into the soup" {
  var trial = bench(heat: 190.0)
  expect trial.dab(:rivet) is none
  trial.run(34)
  expect trial.spot.patch is none and trial.soup.of(:rivet) == 1
}

test "sugar that has burnt through flavors the soup" {
  var trial = bench(heat: 190.0)
  expect trial.dab(:sugar) is none
  trial.run(14)
  expect trial.room.reports.map(report => report.what)
    == [:has_set(:sugar), :ignited, :failed(:sugar, :heat)]
  expect (trial.soup.of(:sugar), trial.soup.of(:cinder)) == (0, 1)
}

test "egg runs right off cold tin" {
  var trial = bench(weight: 0, heat: 20.0)
  for _ in 0..4 { expect trial.dab(:egg) is none }
  trial.run(4)
  expect trial.spot.patch is none
  expect trial.room.falling.count(drop => drop.stuff == :egg) == 4
}

test "solder that sinks to a hole doesn't take, though the outside is hot and dry" {
  var trial = bench()
  expect trial.spot.stick(:solder, false, edit trial.soup) == some(:too_wet)
  expect trial.spot.stick(:barley, false, edit trial.soup) is none
}

test "a smear of egg that runs off hot tin doesn't blame the cold" {
  var trial = bench(heat: 150.0)
  expect trial.dab(:egg) is none
  trial.run(2)
  expect trial.room.reports.map(report => report.what) == [:ran_off]
}
