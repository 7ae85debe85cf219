import ../helpers {
  dripping_beet_pan, empty_kitchen, floor_hole, inside_the_hole, leaking_at, run, solder,
  soldered_beet_pan, under_the_hole,
}
import ../material { Material }
import ../patch { Patch, PatchSize, complete }
import ../spoon { spoonful }
import ../spot { Spot }
import ../verdict { taste }

test "above a pan, a dab marks the paper and a pour joins the soup" {
  var kitchen = leaking_at([])
  kitchen.dab(:tomato, Point(450.0, 80.0))
  kitchen.pour(:cabbage, Point(450.0, 80.0))
  run(edit kitchen, 2)
  expect kitchen.room.paper == Tally.from([(:tomato, 1)])
  expect kitchen.pans[0].soup.of(:cabbage) == 1
}

test "what's poured into a pan's mouth goes in, even beside a hole at the rim" {
  var kitchen = leaking_at([0])
  for _ in 0..20 { kitchen.pour(:tomato, Point(320.0, 145.0)) }
  run(edit kitchen, 1)
  expect kitchen.pans[0].soup.of(:tomato) == 20
}

test "whatever is let go inside a sound pan joins its soup, even beside the tin" {
  stuff = Stuff.all[each(0..Stuff.all.size)]
  var kitchen = empty_kitchen()
  kitchen.dab(stuff, each(Point(420.0, 305.0), Point(295.0, 220.0), Point(605.0, 220.0)))
  run(edit kitchen, 1)
  expect kitchen.pans[0].soup == Tally.from([(stuff, 1)])
}

test "what's dropped in the soup above a soldered hole stays in, and leaves the mend alone" {
  stuff = each(Stuff.barley, Stuff.rivet)
  var kitchen = leaking_at([floor_hole])
  kitchen.torch(under_the_hole, 100.0)
  kitchen.dab(:solder, under_the_hole)
  for _ in 0..20 { kitchen.pour(stuff, in_the_soup) }
  run(edit kitchen, 3)
  expect (kitchen.pans[0].soup.of(stuff), kitchen.pans[0].open_holes()) == (20, 0)
}

test "a hole can be patched from just inside the pan, where a liquid joins the soup" {
  var kitchen = leaking_at([floor_hole])
  for stuff in [Stuff.dough, :tomato] { kitchen.dab(stuff, Point(420.0, 305.0)) }
  kitchen.advance()
  expect kitchen.has_seen(:stuck(:dough)) and kitchen.pans[0].soup.of(:tomato) == 1
}

test "solder takes on either edge of a dried hole, but not from the soup above it" {
  (at, leaks) =
    each((under_the_hole, 0), (Point(424.0, 302.0), 0), (Point(420.0, 296.0), 1), (in_the_soup, 1))
  var kitchen = dripping_beet_pan()
  kitchen.wipe(under_the_hole)
  kitchen.dab(:solder, at)
  run(edit kitchen, 2)
  expect (kitchen.pans[0].open_holes(), kitchen.pans[0].soup.of(:solder)) == (leaks, leaks)
}

test "barley that's poured at the inner edge of a soldered hole stays in the soup" {
  var kitchen = soldered_beet_pan()
  for _ in 0..20 { kitchen.pour(:barley, Point(420.0, 299.0)) }
  run(edit kitchen, 8)
  expect (kitchen.pans[0].soup.of(:barley), kitchen.room.paper.of(:barley)) == (20, 0)
  expect kitchen.pans[0].open_holes() == 0
}

type Sealant = Material where it != :rivet

test "whatever is let go just inside a sealed hole of any pan joins its patch or that pan's soup" (
  sealant: Sealant,
  drops: PatchSize,
  index: PanNumber,
  hole: u8,
) {
  var mended = empty_kitchen()
  for _ in 0..index { expect mended.hang_pan() }
  edit spot = mended.pans[index].spots[Int(hole) % mended.pans[index].spots.size]
  spot = Spot {
    ..spot,
    bore: 1,
    heat: 100.0,
    patch: Patch { material: sealant, drops, set: complete },
  }

  inner_edge = spot.at - spot.side.outward * 9.0
  mended.poured.add(sealant.stuff, drops)
  for stuff in Stuff.all {
    var kitchen = copy mended
    kitchen.dab(stuff, inner_edge)

    // This is too soon for a patch of raw egg to have run.
    for _ in 0..50 { kitchen.advance() }
    expect kitchen.pans[index].drops() == drops + 1
  }
}

test "from a hole's inner edge, what doesn't stick only falls out if the hole is open or weeping" {
  (patches, kept) = each((List<Stuff>(), 0), ([:rivet], 0), ([:dough], 0), ([:cheese], 1))
  var kitchen = dripping_beet_pan()
  for stuff in patches { kitchen.dab(stuff, under_the_hole) }
  kitchen.dab(:solder, inside_the_hole)
  run(edit kitchen, 3)
  expect kitchen.has_seen(:refused(:solder, :too_wet))
  expect (kitchen.pans[0].soup.of(:solder), kitchen.room.paper.of(:solder)) == (kept, 1 - kept)
}

test "from a sealed hole's inner edge, a stronger material still replaces the patch" {
  var kitchen = leaking_at([floor_hole])
  kitchen.dab(:pitch, under_the_hole)
  kitchen.dab(:rivet, inside_the_hole)
  expect kitchen.pans[0].spots[floor_hole].patch?.material == some(:rivet)
  expect kitchen.pans[0].soup.of(:pitch) == 1
}

test "a rivet slides off solder, onto the paper from outside and into the soup from inside" {
  (at, kept, words) =
    each((Point(450.0, 330.0), 0, "Beet."), (inside_the_hole, 1, "Beet. Some rivet."))
  var kitchen = soldered_beet_pan()
  mend = copy kitchen.pans[0].spots[floor_hole]
  kitchen.dab(:rivet, at)
  expect kitchen.pans[0].spots[floor_hole] == mend
  expect kitchen.has_seen(:refused(:rivet, :crowded))
  run(edit kitchen, 8)
  pan = kitchen.pans[0]
  expect pan.spots[floor_hole].patch is some(Patch { material: :solder, drops: 4, .. })
  expect (pan.soup.of(:solder), pan.open_holes()) == (0, 0)
  expect (pan.soup.of(:rivet), kitchen.room.paper.of(:rivet)) == (kept, 1 - kept)
  expect taste(spoonful(pan.soup), pan.heat).words == words
}

test "solder on a riveted hole takes, and the rivet joins the soup" {
  var kitchen = dripping_beet_pan()
  kitchen.dab(:rivet, under_the_hole)
  run(edit kitchen, 3)
  solder(edit kitchen, under_the_hole)
  expect kitchen.has_seen(:stuck(:solder))
  expect (kitchen.pans[0].soup.of(:rivet), kitchen.pans[0].open_holes()) == (1, 0)
}

test "a dab of water saves burning sugar" {
  var kitchen = dripping_beet_pan()
  for _ in 0..4 { kitchen.dab(:sugar, under_the_hole) }
  for _ in 0..40 {
    if not kitchen.has_seen(:ignited) { run(edit kitchen, 1) }
  }

  for _ in 0..4 { kitchen.dab(:water, under_the_hole) }
  run(edit kitchen, 6)
  expect kitchen.has_seen(:ignited) and kitchen.pans[0].open_holes() == 0
}

test "a dab of water on the fire dampens it, and a strong fire steams more than a weak one" {
  var roaring = leaking_at([]), plain = leaking_at([])
  for _ in 0..200 {
    roaring.fan(1.0)
    roaring.dab(:water, Point(450.0, 400.0))
    plain.dab(:water, Point(450.0, 400.0))
    roaring.advance()
    plain.advance()
  }

  expect plain.fire.strength < 0.1 and plain.room.steam.of(:water) < 40
  expect roaring.room.steam.of(:water) > 150
}

test "water that's dabbed on the coals, or at the top of the flame, dampens the fire" {
  var kitchen = leaking_at([])
  kitchen.dab(:water, Point(450.0, each(435.0, 335.0)))
  run(edit kitchen, 1)
  expect kitchen.fire.strength < 1.0
}

// A steady fire is drawn 156 wide, from 128 above the top of its basket to 30 below.
type AcrossFire = Int where -70 <= it <= 70
type DownFire = Int where -127 <= it < 30

test "a dab anywhere on the fire does what a drip would" (across: AcrossFire, down: DownFire) {
  stuff = each(Stuff.water, Stuff.sugar)
  var kitchen = empty_kitchen()
  kitchen.move_fire(Point(450.0, 700.0))
  kitchen.dab(stuff, kitchen.fire.at + Point(F64(across), F64(down)))
  run(edit kitchen, 1)
  expect if stuff == :water { kitchen.fire.strength < 1.0 } else { kitchen.fire.strength > 1.0 }
}
