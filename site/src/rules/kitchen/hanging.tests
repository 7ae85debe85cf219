import ../helpers { Spare, empty_kitchen, floor_hole, fully_hung, leaking_at, run, wall_hole }
import ../job { jobs }

test "there are four pans to spare, and room for them all" {
  var kitchen = fully_hung(Kitchen(jobs[each(0..jobs.size)]))
  expect not kitchen.hang_pan()
}

test "a newly hung pan keeps a drop that it's hung around" {
  var kitchen = empty_kitchen()
  kitchen.pour(:tomato, fully_hung(empty_kitchen()).pans[1].vessel.at + Point(0.0, 40.0))
  expect kitchen.hang_pan()
  run(edit kitchen, 1)
  expect kitchen.pans[1].soup == Tally.from([(:tomato, 1)])
}

test "a pan is hung under a leak, and a hole in that one feeds the next" {
  var kitchen = leaking_at([22])
  expect kitchen.hang_pan()
  run(edit kitchen, 20)
  milk_pan = kitchen.pans[1].vessel
  for _ in 0..40 { kitchen.pour(:saffron, milk_pan.at) }
  kitchen.punch(Point(milk_pan.at.x, milk_pan.floor()))
  expect kitchen.hang_pan()
  run(edit kitchen, 40)
  expect kitchen.pans[2].soup.of(:beet) > 0 and kitchen.pans[2].soup.of(:saffron) > 0
  expect kitchen.ledger().on_paper == 0
}

// How many drops reach the paper in this time, once those on their way down have had time to land.
fn missed_in(edit kitchen: Kitchen, seconds: Int) -> Int {
  run(edit kitchen, 3)
  before = kitchen.ledger().on_paper
  run(edit kitchen, seconds)
  kitchen.ledger().on_paper - before
}

test "the milk pan catches a leak anywhere in either wall that's under the soup" {
  var kitchen = leaking_at([each(2, 3, 4, 5, 6, 7, 24, 25, 26, 27, 28, 29)])
  run(edit kitchen, each(0, 2))
  expect kitchen.hang_pan()
  expect missed_in(edit kitchen, 20) == 0 and kitchen.pans[1].soup.of(:beet) > 15
}

test "a wall's hole that's above the soup doesn't count" {
  var kitchen = leaking_at([each(0, 1, 30, 31)])
  expect kitchen.hang_pan() and kitchen.pans[1].vessel.at == Point(450.0, 500.0)
}

test "in a dry pan, a hole in the floor gets a pan under it, and one in a wall doesn't" {
  (hole, rim) = each((floor_hole, Point(420.0, 500.0)), (wall_hole, Point(450.0, 500.0)))
  var kitchen = Kitchen(Job { recipe: [], holes: [hole] })
  expect kitchen.hang_pan() and kitchen.pans[1].vessel.at == rim
}

test "a floor's leak gets the first pan, and a wall's the next" {
  var kitchen = leaking_at([wall_hole, floor_hole])
  expect kitchen.hang_pan() and kitchen.hang_pan()
  expect kitchen.pans[1].vessel.at == Point(420.0, 500.0)
  expect missed_in(edit kitchen, 20) == 0 and kitchen.pans[2].soup.of(:beet) > 15
}

test "four pans catch all four leaks of the first saucepan" {
  var kitchen = Kitchen(jobs[0])
  run(edit kitchen, each(0, 12, 20, 45))
  for _ in 0..4 { expect kitchen.hang_pan() }
  expect missed_in(edit kitchen, 10) == 0
}

fn rims_of_spares(kitchen: Kitchen) -> List<Point> { kitchen.pans[1..].map(pan => pan.vessel.at) }

test "with a leak in each wall, a pan hangs beside each, and a third goes under the last" {
  var kitchen = leaking_at([wall_hole, 26])
  expect kitchen.pans[0].spots[26].at == Point(610.0, 260.0)
  for _ in 0..3 { expect kitchen.hang_pan() }
  expect rims_of_spares(kitchen) == [Point(241.0, 370.0), Point(659.0, 370.0), Point(659.0, 500.0)]
}

test "when the page opens, the first saucepan's floor gets two pans, and then its walls do" {
  var kitchen = Kitchen(jobs[0])
  run(edit kitchen, 12)
  expect rims_of_spares(fully_hung(kitchen))
    == [Point(420.0, 500.0), Point(580.0, 640.0), Point(241.0, 640.0), Point(401.0, 790.0)]
}

type Shift = Int where -100 <= it <= 100
type Helping = Int where 200 <= it <= 1800
type Punches = Int where 1 <= it <= 3

// The saucepan and its fire are moved aside, and the pans before `spare` hang in a row at the foot
// of the sheet, on the side that's away from the hole.
fn ready_for(spare: Spare, hole: Size, helping: Helping, shift: Shift) -> Kitchen {
  var kitchen = Kitchen(Job { recipe: [(:beet, helping)], holes: [] })
  kitchen.move_pan(0, Point(450.0 + F64(shift), 150.0), is_paused: true)
  kitchen.move_fire(Point(450.0 + F64(shift), 420.0))
  away = if hole < 16 { 1.0 } else { -1.0 }
  for index in 1..Int(spare) {
    expect kitchen.hang_pan()
    kitchen.move_pan(index, Point(450.0 + away * 450.0, 940.0 - 140.0 * F64(index)))
  }

  kitchen
}

test "whichever pan is next catches any hole's drips, however hard they spurt, in any breeze" (
  spare: Spare,
  spot: u8,
  punches: Punches,
  helping: Helping,
  shift: Shift,
  seconds_before: u8,
) {
  hole = Int(spot) % 32
  var kitchen = ready_for(spare, hole, helping, shift)
  run(edit kitchen, Int(seconds_before) % 30)
  for _ in 0..punches { kitchen.punch(kitchen.pans[0].spots[hole].at) }
  expect kitchen.hang_pan()
  expect missed_in(edit kitchen, 6) == 0
}

test "a wall's leak takes one pan, and the next hangs as it would below a sound saucepan" (
  spot: u8,
  helping: Helping,
  shift: Shift,
) {
  hole = (Int(spot) % 16 + 24) % 32
  var kitchen = ready_for(:milk_pan, hole, helping, shift)
  kitchen.punch(kitchen.pans[0].spots[hole].at)
  expect kitchen.hang_pan()
  var sound = copy kitchen.pans
  sound[0].spots[hole].bore = 0
  expect placement.place_for(:skillet, kitchen.pans, kitchen.fire.at)
    == placement.place_for(:skillet, sound, kitchen.fire.at)
}

test "a wall's leaks get their pans in the notebook's order, and solids alone don't leak" {
  (stuff, sides) = each((Stuff.beet, [-1.0, 1.0]), (Stuff.barley, [0.0, 0.0]))
  var kitchen = Kitchen(Job { recipe: [(stuff, 1400)], holes: [27, wall_hole] })
  for side in sides {
    expect kitchen.hang_pan()
    across = kitchen.pans[kitchen.pans.size - 1].vessel.at.x - 450.0
    expect if side == 0.0 { across == 0.0 } else { across * side > 160.0 }
  }
}

test "a pan that's hung for a wall's leak goes on catching it, down to the last dribble" {
  var kitchen = Kitchen(Job { recipe: [(:beet, 850)], holes: [wall_hole] })
  expect kitchen.hang_pan()
  expect missed_in(edit kitchen, 240) == 0 and kitchen.pans[0].spots[wall_hole].weight == 0
}

test "with no room to catch a wall's leak, the pan hangs as near to it as it can" {
  var kitchen = leaking_at([7])
  kitchen.move_pan(0, Point(450.0, 710.0), is_paused: true)
  expect kitchen.hang_pan()
  expect kitchen.pans[1].vessel.at.distance_to(Point(290.0, 860.0)) < 170.0
}
