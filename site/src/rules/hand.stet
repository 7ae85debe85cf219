// The tinker's hand: what it holds, and what a tap, a hold or a drag does with that.
import ./aim { Place }
import ./fire { basket_half_width }
import ./kitchen { Kitchen }
import ./pan { position_of }
import ./point { Point }
import ./stuff { Stuff }
import ./vessel { Model }

pub type Item = supply(Stuff) | punch | rag | blowlamp | bellows | tongs

// A press that's longer than this, or that goes further, is a pour and not a dab.
const longest_tap_ticks = 15
const furthest_tap = 16.0

// What the tongs have hold of, and where that is from them.
type Grip = fire(offset: Point) | pan(model: Model, offset: Point)

type Press { from: Point, grip: Grip?, ticks: Int = 0, is_held: Bool = false }

pub type Hand { pub readonly item: Item, pub readonly at: Point, press: Press? = none }

pub fn Hand.new(item: Item, at: Point) -> Hand { Hand { item, at } }

pub fn Hand.is_pressed(self) -> Bool { @press is not none }

// The tin that a press would act on.
pub fn Hand.target(self, kitchen: Kitchen) -> Place? {
  match @item {
    :supply(stuff) => kitchen.tin_for(stuff, @at)
    :punch => aim.struck(kitchen.pans, @at)
    :rag | :blowlamp => aim.touched(kitchen.pans, @at)
    :bellows | :tongs => none
  }
}

pub fn Hand.move_to(edit self, at: Point, edit kitchen: Kitchen, is_paused: Bool = false) {
  // A move during a pause neither adds to the rocking of any soup, nor takes from it.
  claim if is_paused {
    every index, pan in old kitchen.pans { kitchen.pans[index].rocks_like(pan) }
  }

  @at = at.on_sheet(20.0)
  press = @press else return
  match press.grip {
    some(:fire(offset)) => kitchen.move_fire(@at + offset)
    some(:pan(model, offset)) =>
      kitchen.move_pan(position_of(model, kitchen.pans), @at + offset, is_paused: is_paused)
    none => {}
  }
}

pub fn Hand.press_down(edit self, edit kitchen: Kitchen) {
  if @is_pressed() { return }
  @press = Press { from: @at, grip: if @item == :tongs { grip_at(@at, kitchen) } else { none } }
  match @item {
    :punch => kitchen.punch(@at)
    :rag => kitchen.wipe(@at)
    :blowlamp => kitchen.torch(@at, 60.0)
    :bellows => kitchen.fan(0.3)
    :supply(_) | :tongs => {}
  }
}

// Lets a tick pass, in which whatever is held down goes on working.
pub fn Hand.advance(edit self, edit kitchen: Kitchen) {
  before = @press else return
  is_held = before.is_held
    or before.ticks >= longest_tap_ticks
    or before.from.distance_to(@at) > furthest_tap
  @press = Press { ..before, ticks: before.ticks + 1, is_held }
  if not is_held { return }
  match @item {
    :supply(stuff) => {
      drops = if before.is_held { trickle(stuff, before.ticks) } else { helping(stuff) }
      for _ in 0..drops { kitchen.pour(stuff, @at) }
    }
    :rag => kitchen.wipe(@at)
    :blowlamp => kitchen.torch(@at, 4.0)
    :bellows => kitchen.fan(0.02)
    :punch | :tongs => {}
  }
}

pub fn Hand.lift(edit self, edit kitchen: Kitchen) {
  press = @press.take() else return
  if not press.is_held and @item is :supply(stuff) {
    for _ in 0..helping(stuff) { kitchen.dab(stuff, @at) }
  }
}

// Ends a press that was interrupted, which leaves no dab.
pub fn Hand.let_go(edit self) { @press = none }

// The tongs lose a pan that's taken down, and don't find it again if it's hung once more.
pub fn Hand.let_go_of(edit self, model: Model) {
  if @press?.grip is some(:pan(held, _)) and held == model { @let_go() }
}

// The drops in one dab.
fn helping(stuff: Stuff) -> Int {
  if stuff == :rivet { 1 } else { 4 }
}

// The drops that are poured in one tick.
fn trickle(stuff: Stuff, tick: Int) -> Int {
  if stuff.is_liquid() or tick % 4 == 0 { 1 } else { 0 }
}

fn grip_at(at: Point, kitchen: Kitchen) -> Grip? {
  to_fire = kitchen.fire.at - at
  is_at_basket = to_fire.x.abs() < basket_half_width + 10.0 and -45.0 < to_fire.y < 25.0
  if is_at_basket and not kitchen.is_in_a_pan(at) { return :fire(to_fire) }

  if aim.struck(kitchen.pans, at) is some(place) {
    vessel = kitchen.pans[place.pan].vessel
    return :pan(vessel.model, vessel.at - at)
  }

  if kitchen.fire.is_around(at) { :fire(to_fire) } else { none }
}
