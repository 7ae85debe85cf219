import ../helpers {
  empty_kitchen, floor_hole, fully_hung, leaking_at, run, under_the_hole, wall_hole,
}
import ../room { Happening }

test "a sound pan loses nothing but steam" {
  var kitchen = leaking_at([])
  run(edit kitchen, 30)
  expect kitchen.ledger().on_paper == 0 and kitchen.ledger().as_steam > 0
}

test "a mended pan loses nothing but steam" {
  var kitchen = leaking_at([floor_hole])
  kitchen.torch(under_the_hole, 100.0)
  kitchen.dab(:solder, under_the_hole)
  run(edit kitchen, 60)
  ledger = kitchen.ledger()
  expect ledger.as_steam > 0 and ledger.in_pans == 1401 - ledger.as_steam
}

test "what falls into a pan joins that pan's soup, and no other" {
  index = each(0..5)
  var kitchen = fully_hung(empty_kitchen())
  for stuff in [Stuff.tomato, :rivet] { kitchen.pour(stuff, kitchen.pans[index].vessel.at) }
  run(edit kitchen, 2)
  expect kitchen.pans[index].soup == Tally.from([(:tomato, 1), (:rivet, 1)])
}

test "whatever is poured, wherever, soon comes to rest" (stuff: Stuff, across: Step, down: Step) {
  var kitchen = leaking_at([])
  kitchen.pour(stuff, Point(F64(across) * 10.0, F64(down) * 10.0))
  run(edit kitchen, 5)
  expect kitchen.ledger().falling == 0
}

test "nothing hovers between two leaks" (stuff: Stuff, across: Step, down: Step) {
  var kitchen = leaking_at([wall_hole, floor_hole, 15, 22, 27])
  kitchen.pour(stuff, Point(270.0 + F64(across) * 4.0, 60.0 + F64(down) * 3.0))

  // This stops when it first lands, since a drop that becomes a patch may melt and fall again.
  while kitchen.room.falling.any(drop => not drop.stuff.is_liquid()) {
    expect kitchen.room.tick < 8 * 60
    kitchen.advance()
  }
}

const solids: List<Stuff> = [
  :barley, :dough, :egg, :cheese, :sugar, :cinder, :solder, :rivet, :pitch,
]

test "only soup steams in the flame and dampens it, and only fuel fans it" {
  stuff = Stuff.all[each(0..Stuff.all.size)]
  var kitchen = empty_kitchen()
  for _ in 0..20 {
    kitchen.pour(stuff, Point(450.0, 380.0))
    kitchen.advance()
  }

  run(edit kitchen, 2)
  (steam, strength) = (kitchen.room.steam.of(stuff), kitchen.fire.strength)
  expect kitchen.room.paper.of(stuff) == 20 - steam
  expect if solids.has(stuff) { steam == 0 } else { 0 < steam < 20 }
  expect (strength < 1.0) == not solids.has(stuff)
  expect (strength > 1.0) == (stuff is :sugar | :cheese | :pitch)
}

test "drips dampen the flame until the tin is too cold for sugar" {
  (seconds, what) = each((2, Happening.stuck(:sugar)), (30, Happening.refused(:sugar, :too_cold)))
  var kitchen = leaking_at([floor_hole, 17])
  run(edit kitchen, seconds)
  kitchen.dab(:sugar, under_the_hole)
  expect kitchen.has_seen(what)
}

test "pitch melts off a pan that's over the fire, and holds on one that's below it" {
  var kitchen = leaking_at([floor_hole])
  expect kitchen.hang_pan()
  below = kitchen.pans[1].vessel
  kitchen.punch(Point(below.at.x, below.floor()))
  for _ in 0..4 {
    kitchen.dab(:pitch, under_the_hole)
    kitchen.dab(:pitch, Point(below.at.x, below.floor()))
  }

  expect kitchen.pans.map(pan => pan.open_holes()) == [0, 0]
  run(edit kitchen, 30)
  expect kitchen.has_seen(:failed(:pitch, :heat))
  expect kitchen.pans.map(pan => pan.open_holes()) == [1, 0]
}

test "barley that's poured in finds the hole and swells, and then the tin dries for solder" {
  var kitchen = leaking_at([floor_hole])
  run(edit kitchen, 3)
  kitchen.dab(:solder, under_the_hole)
  expect kitchen.has_seen(:refused(:solder, :too_wet))
  for _ in 0..4 { kitchen.pour(:barley, Point(500.0, 100.0)) }
  run(edit kitchen, 16)
  expect kitchen.pans[0].open_holes() == 0
  kitchen.dab(:solder, under_the_hole)
  run(edit kitchen, 120)
  expect kitchen.pans[0].open_holes() == 0 and kitchen.pans[0].soup.of(:barley) == 4
}

test "barley passes over a hole that's mended, for one that still leaks" {
  var kitchen = leaking_at([floor_hole, 18])
  kitchen.torch(under_the_hole, 100.0)
  kitchen.dab(:solder, under_the_hole)
  kitchen.pour(:barley, Point(420.0, 250.0))
  run(edit kitchen, 3)
  expect kitchen.pans[0].spots[18].patch?.material == some(:barley)
}

test "barley that has sunk is part of the soup, and doesn't lodge in a hole that's punched under it" {
  var kitchen = leaking_at([])
  for _ in 0..4 { kitchen.pour(:barley, in_the_soup) }
  run(edit kitchen, 2)
  kitchen.punch(under_the_hole)
  run(edit kitchen, 8)
  expect (kitchen.pans[0].soup.of(:barley), kitchen.pans[0].open_holes()) == (4, 1)
}
