// The kitchens that the tests of the rules start from, and the things that they often do to one.
import ./fire { Fire }
import ./hand { Hand, Item }
import ./job { Job }
import ./kitchen { Kitchen }
import ./point { Point }
import ./vessel { Model }
import ./watch { Watch }

// Two of the saucepan's spots. The first is at (420, 310), over the fire, and the second is in the
// left wall, at (290, 260).
pub const floor_hole = 14
pub const wall_hole = 5

// These are just outside the floor's hole, and right on its inner edge.
pub const under_the_hole = Point { x: 420.0, y: 318.0 }
pub const inside_the_hole = Point { x: 420.0, y: 300.0 }

pub const distant_fire = Fire { at: Point { x: 50.0, y: 850.0 } }

// A pan that can be hung and taken down.
pub type Spare = Model where it != :saucepan

pub fn beet_job(holes: [Size]) -> Job { Job { recipe: [(:beet, 1400)], holes } }

pub fn leaking_at(holes: [Size]) -> Kitchen { Kitchen(beet_job(holes)) }

// The saucepan is sound, and has nothing in it.
pub fn empty_kitchen() -> Kitchen { Kitchen(Job { recipe: [], holes: [] }) }

pub fn fully_hung(take kitchen: Kitchen) -> Kitchen {
  for _ in 0..4 { expect kitchen.hang_pan() }
  kitchen
}

// The floor's hole has had two seconds in which to get hot and wet.
pub fn dripping_beet_pan() -> Kitchen {
  var kitchen = leaking_at([floor_hole])
  run(edit kitchen, 2)
  kitchen
}

pub fn soldered_beet_pan() -> Kitchen {
  var kitchen = dripping_beet_pan()
  solder(edit kitchen, under_the_hole)
  kitchen
}

pub fn run(edit kitchen: Kitchen, seconds: Int) {
  for _ in 0..seconds * 60 { kitchen.advance() }
}

pub fn tap(edit kitchen: Kitchen, item: Item, at: Point) {
  var hand = Hand(item, at)
  hand.press_down(edit kitchen)
  hand.lift(edit kitchen)
}

// Rag, a touch of blowlamp and a dab of solder, and then three seconds' wait.
pub fn solder(edit kitchen: Kitchen, at: Point) {
  for item in [Item.rag, :blowlamp, :supply(:solder)] { tap(edit kitchen, item, at) }
  run(edit kitchen, 3)
}

// Hands the saucepan back, and lets the customer watch it for his ten seconds.
pub fn watch_over(edit kitchen: Kitchen) -> Watch {
  var watch = Watch(kitchen.pans[0])
  while not watch.is_over() { watch.advance(edit kitchen) }
  watch
}
