import ./job { Job }
import ./point { Point }

// The saucepan's fifteenth spot is in its floor, at (420, 310).
const hole = 14
const under_the_hole = Point { x: 420.0, y: 318.0 }

fn beet_pan_with(stuff: Stuff) -> Kitchen {
  var kitchen = Kitchen(Job { recipe: [(:beet, 1400)], holes: [hole] })
  for _ in 0..2 * 60 { kitchen.advance() }
  for _ in 0..4 { kitchen.dab(stuff, under_the_hole) }
  kitchen
}

fn watch_over(edit kitchen: Kitchen) -> Watch {
  var watch = Watch(kitchen.pans[0])
  while not watch.is_over() { watch.advance(edit kitchen) }
  watch
}

test "he counts down from ten, and then the kitchen stops" {
  var kitchen = beet_pan_with(:cheese), seconds = List<Int>()
  var watch = Watch(kitchen.pans[0])
  for tick in 0..12 * 60 {
    if tick % 60 == 0 { seconds.push(watch.seconds_left()) }
    watch.advance(edit kitchen)
  }

  expect seconds == [10, 9, 8, 7, 6, 5, 4, 3, 2, 1, 0, 0]
  expect kitchen.room.tick == 12 * 60
}

test "a hole has held only if it was fully sealed from first to last" {
  (stuff, seconds, at_first, at_last) = each(
    (Stuff.cheese, 0, true, true),
    (Stuff.cheese, 28, true, false),
    (Stuff.dough, 0, false, true),
    (Stuff.rivet, 0, false, false),
  )
  var kitchen = beet_pan_with(stuff)
  for _ in 0..seconds * 60 { kitchen.advance() }
  expect (kitchen.pans[0].open_holes() == 0) == at_first
  watch = watch_over(edit kitchen)
  expect (kitchen.pans[0].open_holes() == 0) == at_last
  expect watch.sealed[hole] == (at_first and at_last)
}

test "a hole hasn't held if a fresh patch lodges in the very tick that the old one fails" {
  in_the_wall = 5
  var kitchen = Kitchen(Job { recipe: [(:beet, 1400)], holes: [in_the_wall] })
  for _ in 0..2 * 60 { kitchen.advance() }
  kitchen.dab(:cheese, Point(282.0, 260.0))
  var ahead = copy kitchen
  while ahead.pans[0].open_holes() == 0 { ahead.advance() }
  while kitchen.room.tick < ahead.room.tick - 10 { kitchen.advance() }

  // This sinks down the wall, and is passing the hole as the cheese gives way.
  kitchen.pour(:pitch, Point(295.0, 246.0))
  var watch = Watch(kitchen.pans[0])
  expect watch.sealed[in_the_wall]
  for _ in 0..10 {
    watch.advance(edit kitchen)
    expect kitchen.pans[0].open_holes() == 0
  }

  expect kitchen.pans[0].spots[in_the_wall].patch?.material == some(:pitch)
  expect not watch.sealed[in_the_wall]
}
