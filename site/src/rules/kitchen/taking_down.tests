import ../helpers { Spare, fully_hung, leaking_at, run }
import ../job { jobs }
import ../patch { largest_patch }

const in_the_skillet = Point { x: 450.0, y: 680.0 }
const skillet_floor = Point { x: 440.0, y: 710.0 }

test "the skillet is taken down, and no other pan moves" {
  var kitchen = fully_hung(leaking_at([]))
  before = copy kitchen.pans
  expect before[1..].map(pan => pan.vessel.at)
    == [Point(450.0, 500.0), Point(450.0, 650.0), Point(450.0, 770.0), Point(290.0, 790.0)]
  expect kitchen.spare_pan() is none
  kitchen.take_down(:skillet)
  expect kitchen.pans == [before[0], before[1], before[3], before[4]]
  expect kitchen.spare_pan() == some(:skillet)
}

test "a pan that's been taken down catches no pour, dab or punch" {
  var kitchen = fully_hung(leaking_at([]))
  kitchen.take_down(:skillet)
  for _ in 0..10 { kitchen.pour(:saffron, in_the_skillet) }
  run(edit kitchen, 3)
  expect kitchen.pans[position_of(:mug, kitchen.pans)].soup == Tally.from([(:saffron, 10)])
  kitchen.dab(:saffron, in_the_skillet)
  expect kitchen.room.paper == Tally.from([(:saffron, 1)])
  before = copy kitchen
  kitchen.punch(skillet_floor)
  expect kitchen == before
}

test "a pan that's been taken down is out of the way of other pans, and of the fire" {
  var kitchen = fully_hung(leaking_at([]))
  kitchen.move_pan(1, Point(450.0, 620.0))
  kitchen.move_fire(Point(640.0, 660.0))
  expect (kitchen.pans[1].vessel.at.y, kitchen.fire.at.y) == (500.0, 420.0)
  kitchen.take_down(:skillet)
  kitchen.move_pan(1, Point(450.0, 620.0))
  kitchen.move_fire(Point(640.0, 660.0))
  expect (kitchen.pans[1].vessel.at.y, kitchen.fire.at.y) == (620.0, 660.0)
}

test "all that's in a pan or on it falls when it's taken down, and none goes to the saucepan" {
  caught = Tally.from([(:saffron, 199), (:leek, 30), (:rivet, 1)])
  var kitchen = with_soups([(Tally(), 20.0), (caught, 30.0)])
  for _ in 0..4 { kitchen.dab(:dough, kitchen.pans[1].spots[8].face()) }
  kitchen.pour(:barley, kitchen.pans[1].vessel.at + Point(0.0, 40.0))
  expect (kitchen.ledger().in_pans, kitchen.ledger().falling) == (234, 1)
  kitchen.take_down(:milk_pan)
  expect kitchen.ledger()
    == Ledger { in_pans: 0, falling: 235, on_paper: 0, as_steam: 0, poured: 235 }
  run(edit kitchen, 3)
  expect kitchen.room.paper == kitchen.poured
}

test "a pan below catches what's spilled from one that's taken down, still hot" {
  var kitchen =
    with_soups([(Tally(), 20.0), (Tally.from([(:saffron, 200)]), 80.0), (Tally(), 20.0)])
  kitchen.move_pan(2, Point(600.0, 650.0))
  kitchen.take_down(:milk_pan)

  // Half goes over each side. It takes a second to fall, and then has a second to cool.
  run(edit kitchen, 2)
  expect kitchen.pans[1].soup.of(:saffron) == 100 and kitchen.pans[1].heat > 60.0
}

test "four brimming pans, holed and patched all over, can be taken down at once" {
  var kitchen = with_soups(Model.all.map(model => (Tally.from([(:beet, model.capacity)]), 20.0)))
  for index in 1..5 {
    for spot in copy kitchen.pans[index].spots {
      kitchen.punch(spot.at)
      for _ in 0..largest_patch { kitchen.dab(:dough, spot.face()) }
    }
  }

  for model in Model.all[1..] { kitchen.take_down(model) }
  expect kitchen.ledger().falling == kitchen.ledger().poured - 1800
  run(edit kitchen, 5)
  expect (kitchen.ledger().falling, kitchen.room.paper.of(:beet)) == (0, 980)
  expect kitchen.room.paper.of(:dough) == kitchen.poured.of(:dough)
}

test "a pan that's hung again at once doesn't get its old soup back" {
  var kitchen = with_soups([(Tally(), 20.0), (Tally.from([(:saffron, 300)]), 30.0)])
  kitchen.take_down(:milk_pan)
  expect kitchen.hang_pan()
  run(edit kitchen, 3)
  expect (kitchen.pans[1].drops(), kitchen.ledger().on_paper) == (0, 300)
}

fn Kitchen.models(self) -> List<Model> { @pans.map(pan => pan.vessel.model) }

test "pans come back in order, sound and empty, whichever went first" {
  var kitchen = fully_hung(leaking_at([]))
  kitchen.punch(skillet_floor)
  kitchen.dab(:rivet, skillet_floor)
  kitchen.pour(:tomato, in_the_skillet)
  run(edit kitchen, 1)
  expect (kitchen.pans[2].open_holes(), kitchen.pans[2].drops()) == (1, 2)
  for model in each([Model.mug, :skillet], [Model.skillet, :mug]) { kitchen.take_down(model) }
  expect kitchen.hang_pan()
  expect kitchen.models() == [:saucepan, :milk_pan, :skillet, :basin]
  run(edit kitchen, 3)
  expect kitchen.pans[2].drops() == 0 and kitchen.pans[2].spots.all(spot => spot.bore == 0)
  expect kitchen.hang_pan() and not kitchen.hang_pan()
  expect kitchen.models() == Model.all
}

type Shelving = hang | take_down(Spare) | spoil(Spare, Stuff) | wait

test "however pans come and go, those that should hang do, and the rest are left alone" (
  steps: List<Shelving>,
) {
  var kitchen = Kitchen(jobs[each(0..jobs.size)]), should_hang = [true, false, false, false, false]
  for step in steps {
    before = copy kitchen.pans
    match step {
      :hang => {
        spare = should_hang.find(false)
        expect kitchen.hang_pan() == (spare is not none)
        if spare is some(number) { should_hang[number] = true }
        expect kitchen.pans.filter(pan => some(Int(pan.vessel.model)) != spare) == before
      }
      :take_down(model) => if should_hang[Int(model)] {
        kitchen.take_down(model)
        should_hang[Int(model)] = false
        expect kitchen.pans == before.filter(pan => pan.vessel.model != model)
      }
      :spoil(model, stuff) => if should_hang[Int(model)] {
        pan = before[position_of(model, before)]
        kitchen.punch(pan.spots[8].face())
        for at in [pan.spots[8].face(), pan.vessel.at] { kitchen.pour(stuff, at) }
      }
      :wait => for _ in 0..20 { kitchen.advance() }
    }

    expect kitchen.models() == Model.all.filter(model => should_hang[Int(model)])
    ledger = kitchen.ledger()
    expect ledger.in_pans + ledger.falling + ledger.on_paper + ledger.as_steam == ledger.poured
  }
}
