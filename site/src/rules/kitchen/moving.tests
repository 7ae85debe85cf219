import ../helpers { empty_kitchen, fully_hung, leaking_at, run }

test "neither a pan nor the fire can be moved into a pan" {
  var kitchen = leaking_at([])
  expect kitchen.hang_pan()
  before = copy kitchen
  kitchen.move_pan(1, Point(450.0, 200.0))
  kitchen.move_fire(Point(450.0, 200.0))
  expect kitchen == before
}

test "a rivet that's still sinking goes with its pan" {
  var kitchen = leaking_at([])
  kitchen.pour(:rivet, Point(350.0, 285.0))
  kitchen.move_pan(0, each(Point(600.0, 150.0), Point(450.0, 120.0)))
  expect kitchen.room.falling[0].motion.at == kitchen.pans[0].vessel.at + Point(-100.0, 135.0)
  run(edit kitchen, 2)
  expect kitchen.pans[0].soup.of(:rivet) == 1
}

test "a pan that's moved catches a drop in its mouth, but not through its wall" {
  (drop_at, pan_to, caught) = each(
    (Point(450.0, 125.0), Point(450.0, 120.0), 1),
    (Point(660.0, 220.0), Point(520.0, 150.0), 0),
    (Point(320.0, 340.0), Point(450.0, 200.0), 0),
  )
  var kitchen = leaking_at([])
  kitchen.pour(:tomato, drop_at)
  kitchen.move_pan(0, pan_to)
  run(edit kitchen, 2)
  expect (kitchen.pans[0].soup.of(:tomato), kitchen.room.paper.of(:tomato)) == (caught, 1 - caught)
}

type Handling = fill(PanNumber, Stuff) | carry(PanNumber, across: Step, down: Step) | wait

test "however sound pans are carried about, a shallow soup loses nothing but steam" (
  handlings: List<Handling>,
) {
  var kitchen = fully_hung(empty_kitchen()), model = List.filled(5, Tally())
  for handling in handlings {
    match handling {
      // A pan that was over half full could rightly slop.
      :fill(index, stuff) => if model[index].total() < 80 {
        kitchen.pour(stuff, kitchen.pans[index].vessel.at + Point(0.0, 5.0))
        model[index].add(stuff, 1)
      }
      :carry(index, across, down) => kitchen.move_pan(index, Point(F64(across), F64(down)) * 10.0)
      :wait => kitchen.advance()
    }
  }

  run(edit kitchen, 1)
  for stuff in Stuff.all {
    lost = List.filled_by(5, index => model[index].of(stuff) - kitchen.pans[index].soup.of(stuff))
    expect lost.all(drops => drops >= 0) and lost.sum() == kitchen.room.steam.of(stuff)
  }
}
