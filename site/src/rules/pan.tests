import ./helpers { distant_fire }

const good_fire = Fire { at: Point { x: 450.0, y: 400.0 } }

fn saucepan(recipe: [(Stuff, Size)]) -> Pan {
  Pan(Vessel { model: :saucepan, at: Point(450.0, 140.0) }, Tally.from(recipe))
}

fn cook_for(seconds: Int, edit pan: Pan, fire: Fire) -> Room {
  var room = Room()
  for _ in 0..seconds * 60 {
    room.tick += 1
    pan.advance(fire, edit room)
  }

  room
}

test "the weight on each spot is the depth of the soup above it" {
  var pan = saucepan([(:leek, 900)])
  _ = cook_for(1, edit pan, distant_fire)
  expect pan.spots[..9].map(spot => spot.weight) == [0, 0, 0, 0, 10, 30, 50, 70, 80]
}

test "a hole in the wall drains the soup down to its own level, and no further" {
  var pan = saucepan([(:leek, 900)])
  pan.punch(4)
  room = cook_for(200, edit pan, distant_fire)
  expect (pan.soup.total(), room.falling.size) == (787, 113)
}

test "a hole in the floor lets out every drop of liquid, and no rivets" {
  var pan = saucepan([(:leek, 20), (:beet, 20), (:rivet, 5)])
  pan.punch(15)
  _ = cook_for(90, edit pan, distant_fire)
  expect pan.soup == Tally.from([(:rivet, 5)])
}

test "a soup boils its water away first" {
  var pan = saucepan([(:leek, 500), (:water, 400)])
  room = cook_for(60, edit pan, good_fire)
  expect pan.is_boiling() and room.steam.of(:water) > 50
  expect pan.soup.of(:leek) == 500
}

test "a pan that has boiled dry gets hot enough to melt its solder" {
  var pan = saucepan([(:leek, 60)])
  _ = cook_for(10, edit pan, good_fire)
  var room = Room()
  pan.dab(15, :solder, 0, edit room)
  _ = cook_for(5, edit pan, good_fire)
  expect pan.spots[15].patch is not none
  expect cook_for(40, edit pan, good_fire).reports
    .any(report => report.what == :failed(:solder, :heat))
}

test "an overfull pan spills just the excess" {
  var pan = saucepan([(:leek, 1830)])
  expect cook_for(2, edit pan, distant_fire).falling.size == 30
}

test "what spills starts beside the rim, and heads away from the pan" {
  var pan = saucepan([(:leek, 1800)])
  pan.move_to(pan.vessel.at + Point(each(-30.0, 30.0), 0.0))
  spilled = cook_for(1, edit pan, distant_fire).falling
  expect spilled.size > 10
  for drop in spilled {
    offset = drop.motion.at - pan.vessel.at
    expect (offset.x.abs(), offset.y) == (168.0, 0.0) and offset.x * drop.motion.velocity.x > 0.0
  }
}

test "a pan boils away every drop of liquid, and nothing else" {
  var pan = saucepan(Stuff.all.map(stuff => (stuff, Size(3))))
  room = cook_for(60, edit pan, good_fire)
  expect (room.steam.liquid(), room.steam.total()) == (21, 21)
  expect (pan.soup.liquid(), pan.soup.total()) == (0, 27)
}

test "a hasty move slops the soup, and a careful one doesn't" {
  (step, does_slop) = each((30.0, true), (2.0, false))
  var pan = saucepan([(:leek, 1400)]), room = Room()
  for _ in 0..8 {
    pan.move_to(pan.vessel.at + Point(step, 0.0))
    pan.advance(distant_fire, edit room)
  }

  expect (cook_for(2, edit pan, distant_fire).falling.size > 0) == does_slop
}

test "the punch knocks a patch into the soup before it widens the hole" {
  var pan = saucepan([]), room = Room()
  pan.punch(15)
  pan.dab(15, :rivet, 0, edit room)
  pan.punch(15)
  expect (pan.spots[15].bore, pan.soup.of(:rivet)) == (1, 1)
  for _ in 0..5 { pan.punch(15) }
  expect pan.spots[15].bore == 3
}

test "a pan's tin, with its holes, moves with it" {
  var pan = saucepan([])
  pan.punch(15)
  before = copy pan.spots
  pan.move_to(pan.vessel.at + Point(30.0, 70.0))
  expect pan.spots == before.map(spot => Spot { ..spot, at: spot.at + Point(30.0, 70.0) })
}

test "a soup gets no hotter than boiling, and its tin is hottest where it's nearest the fire" {
  var pan = saucepan([(:leek, 1700)])
  _ = cook_for(30, edit pan, good_fire)
  expect pan.heat == 100.0

  // Boiling soup keeps tin at 80°, and the flame adds 110° times its warmth there.
  expect [pan.spots[4], pan.spots[8], pan.spots[15]].map(spot => spot.conditions().heat)
    == [117, 143, 189]
}

test "a drop takes its soup's heat with it, through a hole or over the rim" {
  var upper = saucepan([(:leek, 1801)]), lower = saucepan([(:beet, 3)])
  upper.heat = 100.0
  upper.punch(15)
  drops = cook_for(1, edit upper, good_fire).falling
  expect drops[0].motion.at.y == 140.0 and drops.any(drop => drop.motion.at.y > 300.0)
  expect drops.all(drop => drop.heat == 100.0)
  lower.stir_in(drops[0])
  expect lower.heat == 40.0
}

test "the rag holds a drip back for five seconds, unless the hole is punched again" {
  var pan = saucepan([(:leek, 900)])
  pan.punch(15)
  pan.wipe(15)
  var punched = copy pan
  punched.punch(15)
  expect cook_for(1, edit punched, distant_fire).falling.size > 0
  expect cook_for(5, edit pan, distant_fire).falling.is_empty()
  expect cook_for(1, edit pan, distant_fire).falling.size > 0
}

test "one rivet in a dry pan neither saves its solder from melting nor swells its barley" {
  var pan = saucepan([(:rivet, 1)]), room = Room()
  for hole in [14, 15] { pan.punch(hole) }
  _ = cook_for(1, edit pan, good_fire)
  pan.dab(14, :barley, 0, edit room)
  pan.dab(15, :solder, 0, edit room)
  seen = cook_for(10, edit pan, good_fire).reports.map(report => report.what)
  expect seen == [:has_set(:solder), :failed(:solder, :heat)]
}

type Handful = Int where 1 <= it <= 100

test "a heap of solids weighs on the tin, but neither cools it nor wets it" (
  heap: Material,
  drops: Handful,
  material: Material,
) {
  var pans = [saucepan([]), saucepan([(heap.stuff, drops)])], room = Room()
  for edit pan in pans {
    pan.punch(15)
    pan.heat = boiling
    _ = cook_for(1, edit pan, good_fire)
    pan.settle(15, material.stuff, edit room)
    pan.advance(good_fire, edit room)
  }

  (bare, heaped) = (pans[0].spots[15], pans[1].spots[15])
  expect heaped.weight == (drops * 160).ceil_div(1800)
  expect heaped.heat == bare.heat
  expect heaped.patch?.material == some(material) and heaped.patch?.set == bare.patch?.set
}
