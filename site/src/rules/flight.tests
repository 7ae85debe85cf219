import ./helpers { distant_fire }
import ./stuff { Stuff }
import ./tally { Tally }

// Its walls are at 400 and 500, its rim is at 300 and its floor is at 400.
const mug = Vessel { model: :mug, at: Point { x: 450.0, y: 300.0 } }

// Throws a drop, and says whether it comes to rest in the mug.
fn is_caught(stuff: Stuff, from: Point, velocity: Point) -> Bool {
  pans = [Pan(mug, Tally.from([(:leek, 40)]))]
  var drop = Drop { stuff, motion: Motion { at: from, velocity } }
  for _ in 0..5 * 60 {
    match fate_of(drop, pans, distant_fire) {
      :falling(motion) | :through_flame(motion) => drop.motion = motion
      :into_soup(_) | :onto_tin(_) => return true
      :onto_paper(_) => return false
    }
  }

  panic("it never came to rest")
}

test "a pan's inside and its mouth end where its tin does" {
  (x, y) = (F64(each(400, 401, 499, 500)), F64(each(0, 300, 301, 399, 400)))
  expect mug.contains(Point(x, y)) == (400.0 < x < 500.0 and 300.0 < y < 400.0)
  expect mug.is_open_to(Point(x, y)) == (400.0 < x < 500.0 and y <= 300.0)
}

test "a drop that's thrown at a wall stays on its own side of it" {
  (stuff, speed) = (each(Stuff.beet, Stuff.solder), each(2.0, 7.0))
  expect not is_caught(stuff, Point(390.0, 320.0), Point(speed, 0.0))
  expect not is_caught(stuff, Point(510.0, 320.0), Point(-speed, 0.0))
  expect is_caught(stuff, Point(410.0, 320.0), Point(-speed, 0.0))
  expect is_caught(stuff, Point(490.0, 320.0), Point(speed, 0.0))
}

test "a drop has to clear the rim, and can't cut its corner" {
  expect is_caught(:beet, Point(399.0, 290.0), Point(3.0, 5.0))
  expect not is_caught(:beet, Point(399.0, 300.0), Point(3.0, 5.0))
}

test "a drop that leaps up under a pan doesn't get in through its floor" {
  expect not is_caught(:solder, Point(450.0, 405.0), Point(0.0, -2.5))
}
