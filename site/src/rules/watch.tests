import ./helpers {
  dripping_beet_pan, floor_hole, leaking_at, run, under_the_hole, wall_hole, watch_over,
}
import ./point { Point }

fn beet_pan_with(stuff: Stuff) -> Kitchen {
  var kitchen = dripping_beet_pan()
  for _ in 0..4 { kitchen.dab(stuff, under_the_hole) }
  kitchen
}

test "he counts down from ten, and then the kitchen stops" {
  var kitchen = beet_pan_with(:cheese), seconds = List<Int>()
  var watch = Watch(kitchen.pans[0])
  for tick in 0..12 * 60 {
    if tick % 60 == 0 { seconds.push(watch.seconds_left()) }
    watch.advance(edit kitchen)
  }

  expect seconds == [10, 9, 8, 7, 6, 5, 4, 3, 2, 1, 0, 0]
  expect kitchen.room.tick == 12 * 60
}

test "a hole has held only if it was fully sealed from first to last" {
  (stuff, seconds, at_first, at_last) = each(
    (Stuff.cheese, 0, true, true),
    (Stuff.cheese, 28, true, false),
    (Stuff.dough, 0, false, true),
    (Stuff.rivet, 0, false, false),
  )
  var kitchen = beet_pan_with(stuff)
  run(edit kitchen, seconds)
  expect (kitchen.pans[0].open_holes() == 0) == at_first
  watch = watch_over(edit kitchen)
  expect (kitchen.pans[0].open_holes() == 0) == at_last
  expect watch.sealed[floor_hole] == (at_first and at_last)
}

test "a hole hasn't held if a fresh patch lodges in the very tick that the old one fails" {
  var kitchen = leaking_at([wall_hole])
  run(edit kitchen, 2)
  kitchen.dab(:cheese, Point(282.0, 260.0))
  var ahead = copy kitchen
  while ahead.pans[0].open_holes() == 0 { ahead.advance() }
  while kitchen.room.tick < ahead.room.tick - 10 { kitchen.advance() }

  // This sinks down the wall, and is passing the hole as the cheese gives way.
  kitchen.pour(:pitch, Point(295.0, 246.0))
  var watch = Watch(kitchen.pans[0])
  expect watch.sealed[wall_hole]
  for _ in 0..10 {
    watch.advance(edit kitchen)
    expect kitchen.pans[0].open_holes() == 0
  }

  expect kitchen.pans[0].spots[wall_hole].patch?.material == some(:pitch)
  expect not watch.sealed[wall_hole]
}
