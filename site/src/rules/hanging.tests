import ./job { Job, jobs }
import ./kitchen { Kitchen }

// The saucepan's spots at (290, 260) and (420, 310).
const in_the_wall = 5
const in_the_floor = 14

fn leaking_at(holes: [Size]) -> Kitchen { Kitchen(Job { recipe: [(:beet, 1400)], holes }) }

fn run(edit kitchen: Kitchen, seconds: Int) {
  for _ in 0..seconds * 60 { kitchen.advance() }
}

// How many drops reach the paper in this time, once those on their way down have had time to land.
fn missed_in(edit kitchen: Kitchen, seconds: Int) -> Int {
  run(edit kitchen, 3)
  before = kitchen.ledger().on_paper
  run(edit kitchen, seconds)
  kitchen.ledger().on_paper - before
}

test "the milk pan catches a leak anywhere in either wall that's under the soup" {
  var kitchen = leaking_at([each(2, 3, 4, 5, 6, 7, 24, 25, 26, 27, 28, 29)])
  run(edit kitchen, each(0, 2))
  expect kitchen.hang_pan()
  expect missed_in(edit kitchen, 20) == 0 and kitchen.pans[1].soup.of(:beet) > 15
}

test "a wall's hole that's above the soup doesn't count" {
  var kitchen = leaking_at([each(0, 1, 30, 31)])
  expect kitchen.hang_pan() and kitchen.pans[1].vessel.at == Point(450.0, 500.0)
}

test "a floor's leak gets the first pan, and a wall's the next" {
  var kitchen = leaking_at([in_the_wall, in_the_floor])
  expect kitchen.hang_pan() and kitchen.hang_pan()
  expect kitchen.pans[1].vessel.at == Point(420.0, 500.0)
  expect missed_in(edit kitchen, 20) == 0 and kitchen.pans[2].soup.of(:beet) > 15
}

test "four pans catch all four leaks of the first saucepan" {
  var kitchen = Kitchen(jobs[0])
  run(edit kitchen, each(0, 12, 20, 45))
  for _ in 0..4 { expect kitchen.hang_pan() }
  expect missed_in(edit kitchen, 10) == 0
}
