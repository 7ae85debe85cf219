// A pan with the soup in: how it heats, leaks, boils and slops over.
import ./fire { Fire }
import ./material { Material }
import ./noise { jitter, scatter }
import ./patch { widest_bore }
import ./point { Point }
import ./room { Drop, Motion, Room, count_at_height, room_heat }
import ./spot { Spot }
import ./stuff { Sort, Stuff, liquids }
import ./tally { Tally, stride_between_spells }
import ./vessel { Model, Vessel }

part specs/pan

pub const boiling = 100.0

// The heat that it takes to boil one drop away.
const heat_of_a_drop = 5.0

// The drop that would boil away moves along the soup by this many percent each tick. It has no
// factor in common with 100, so every part of the soup gets its turn.
const boiling_stride = 37

// For a spell this long, what slops is of one stuff and flies as far, so that it makes one bloom.
const ticks_in_a_slop = 20

// The soup stands higher by `tilt` at the right wall, and `sway` is how fast that's changing.
// `simmer` is the heat that has gone toward the next drop of steam.
pub data Pan {
  vessel: Vessel,
  spots: List<Spot>,
  soup: Tally,
  heat: F64 = room_heat,
  simmer: F64 = 0.0,
  tilt: F64 = 0.0,
  sway: F64 = 0.0,
}

pub fn Pan.new(vessel: Vessel, soup: Tally) -> Pan {
  claim every sort: Sort { result.count(sort) == soup.count(sort) }

  Pan { vessel, spots: vessel.spots(), soup }
}

// A pan's position changes as others come and go, so whatever has to remember one keeps its model.
pub fn position_of(model: Model, pans: [Pan]) -> Size {
  claim result < pans.size and pans[result].vessel.model == model

  pans.find_where(pan => pan.vessel.model == model) else panic("that pan isn't hanging")
}

pub fn Pan.drops(self) -> Int {
  claim result == @count(:everything)

  @soup.total() + @spots.sum(spot => spot.patch?.drops else 0)
}

pub fn Pan.depth(self) -> F64 {
  @vessel.height() * F64(@soup.total()) / F64(@vessel.model.capacity)
}

pub fn Pan.surface(self) -> F64 { @vessel.floor() - @depth() }
pub fn Pan.is_boiling(self) -> Bool { @heat >= boiling and @soup.liquid() > 0 }

// Which of its spots have a hole, patched or not. The notebook and the bill both go by this list.
pub fn Pan.holes(self) -> List<Int> {
  claim result == range_list(0, @spots.size).filter(index => @spots[index].bore > 0)

  var holes = List<Int>()
  for index, spot in @spots {
    if spot.bore > 0 { holes.push(index) }
  }

  holes
}

pub fn Pan.open_holes(self) -> Int {
  claim (result == 0) == @is_tight()

  @spots.count(spot => spot.opening() > 0)
}

pub fn Pan.advance(edit self, fire: Fire, edit room: Room) {
  claim every sort: Sort {
    @count_with(room, sort) == (old self).count_with(old room, sort)
  }

  // Soup leaves a pan with no open hole only as steam, or over the rim if it stands that high.
  claim if @is_tight() {
    every stuff: Stuff {
      @count_unleaked(room, stuff) >= (old self).count_unleaked(old room, stuff)
    }
  }

  claim if @is_tight() and @can_hold(old @soup) {
    every stuff: Stuff {
      @count_unspilled(room, stuff) >= (old self).count_unspilled(old room, stuff)
    }
  }

  claim @has_aged_from(old self)
  claim identical(@vessel, old @vessel) and room.steam.has_all_of(old room.steam)

  @cook(fire, edit room)
  spec cooked = @soup
  @slop(edit room)
  proof less_soup_fits(self, old @soup, cooked)
  @weather_tin(fire, edit room)
}

fn Pan.weather_tin(edit self, fire: Fire, edit room: Room) {
  claim every sort: Sort {
    @count_with(room, sort) == (old self).count_with(old room, sort)
  }

  claim identical(self, Pan { ..old self, spots: @spots, soup: @soup })
    and room.steam == old room.steam
  claim if @is_tight() { @soup.has_all_of(old @soup) }
  claim @has_aged_from(old self)
  claim (old room.falling).is_prefix_of(room.falling)

  surface = @surface()
  is_dry = @soup.liquid() == 0
  spec var open_hole: Int? = none
  for index in 0..@spots.size {
    invariant match open_hole {
      some(hole) => 0 <= hole < index and not @spots[hole].is_tight()
      none => @soup.has_all_of(old @soup)
    }

    invariant every later in index..@spots.size { identical(@spots[later], old @spots[later]) }
    invariant every done in 0..index { @spots[done].has_aged_from(old @spots[done]) }

    edit spot = @spots[index]
    spot.weather(fire.warmth_at(spot.at), @heat, spot.at.y - surface, is_dry)
    spot.wear(edit @soup, edit room)
    spot.leak(@heat, edit @soup, edit room)
    spec open_hole = if spot.is_tight() { open_hole } else { some(index) }
  }
}

// Heat beyond boiling goes into steam. The water goes first, so a soup thickens as it boils.
fn Pan.cook(edit self, fire: Fire, edit room: Room) {
  claim every sort: Sort {
    @count_with(room, sort) == (old self).count_with(old room, sort)
  }

  claim every kind: Stuff {
    @count_unspilled(room, kind) == (old self).count_unspilled(old room, kind)
  }

  claim @soup.total() <= old @soup.total()

  settled = room_heat + 125.0 * fire.warmth_at(Point(@vessel.at.x, @vessel.floor()))
  heat = @heat + (settled - @heat) / (200.0 + F64(@soup.total()) / 5.0)
  @heat = min(heat, boiling)
  @simmer += heat - @heat
  if @simmer < heat_of_a_drop { return }
  @simmer = 0.0
  stuff = @soup.pick([:water], 0) else @soup.pick(liquids, room.tick * boiling_stride) else return

  @soup.remove_one(stuff)
  x = @vessel.at.x + jitter(room.tick, 1) * @vessel.width() * 0.4
  room.turn_to_steam(stuff, :boiled, Point(x, @surface()))
}

// Rocks the soup, and spills what stands above the rim. That's a few drops at a time, so it can
// take them all from one stuff, which paints a clear color. A flood needs `overflow` instead.
fn Pan.slop(edit self, edit room: Room) {
  claim every sort: Sort {
    @count_with(room, sort) == (old self).count_with(old room, sort)
  }

  claim every kind: Stuff {
    @count_unleaked(room, kind) == (old self).count_unleaked(old room, kind)
  }

  claim if @can_hold(old @soup) { identical(@soup, old @soup) and identical(room, old room) }

  @sway = (@sway - @tilt * 0.02) * 0.96
  @tilt = max(min(@tilt + @sway, @depth()), -@depth())
  is_over_the_rim = @depth() + @tilt.abs() > @vessel.height() + 1.0
  spills = max(@soup.total() - @vessel.model.capacity, if is_over_the_rim { 1 } else { 0 })
  prove @vessel.height() < @vessel.height() + 1.0 by { cases @vessel.model }
  prove spills == 0 or not @can_hold(@soup)
  for _ in 0..spills {
    stuff = @soup.pick(Stuff.all, room.tick / ticks_in_a_slop * stride_between_spells) else return
    @soup.remove_one(stuff)
    room.let_fall(Drop { stuff, heat: @heat, motion: @over_the_rim(room.tick) })
  }
}

fn Pan.over_the_rim(self, tick: Int) -> Motion {
  spell = tick / ticks_in_a_slop
  way = if @tilt + jitter(spell, 2) > 0.0 { 1.0 } else { -1.0 }
  Motion {
    at: Point(@vessel.at.x + way * (@vessel.width() / 2.0 + 8.0), @vessel.at.y),
    velocity: Point(way * (0.6 + @tilt.abs() / 25.0), -1.0),
    reach: (25.0 + 60.0 * scatter(spell, 3) + 6.0 * scatter(tick, 3)).to_int_clamped(),
    drift: way * 3.0 * scatter(spell, 4),
  }
}

// Sends these drops of the soup over the rim.
fn Pan.spill(edit self, spilled: Tally, edit room: Room) {
  proved require @soup.has_all_of(spilled)
  claim every kind: Stuff { @soup.of(kind) == (old @soup).of(kind) - spilled.of(kind) }
  claim @soup.count(:everything) == (old @soup).count(:everything) - spilled.count(:everything)
  claim @has_only_spilled(old self, room, old room)

  // Each drop goes as if it had slopped a tick after the last, which makes blooms of one color.
  // They all start at once, so they're thrown at different speeds, or they'd look like one drop.
  var tick = room.tick
  for index, stuff in Stuff.all {
    invariant every kind: Stuff {
      @soup.of(kind) == (old @soup).of(kind) - if Int(kind) < index { spilled.of(kind) } else { 0 }
    }

    invariant @has_only_spilled(old self, room, old room)

    spec before = @soup
    for gone in 0..spilled.of(stuff) {
      invariant every kind: Stuff {
        @soup.of(kind) == before.of(kind) - if kind == stuff { gone } else { 0 }
      }

      invariant @has_only_spilled(old self, room, old room)

      @soup.remove_one(stuff)
      var motion = @over_the_rim(tick)
      motion.velocity = motion.velocity * (0.5 + 2.5 * scatter(tick, 8))
      room.let_fall(Drop { stuff, heat: @heat, motion })
      tick += 1
    }
  }
}

// Spills what doesn't fit, taking a fair share of each stuff. Tipping can leave hundreds of drops
// too many, and `slop` would take whole ingredients for those, which would leave the bill to luck.
pub fn Pan.overflow(edit self, edit room: Room) {
  spec total = (old @soup).count(:everything)
  claim @soup.count(:everything) == min(total, @vessel.model.capacity)
  claim if total > @vessel.model.capacity {
    every stuff: Stuff {
      (@soup.of(stuff) * total - (old @soup).of(stuff) * @vessel.model.capacity).abs() < total
    }
  } else {
    identical(self, old self) and identical(room, old room)
  }

  claim @has_only_spilled(old self, room, old room)

  excess = @soup.total() - @vessel.model.capacity
  if excess > 0 { @spill(@soup.portion(excess), edit room) }
}

// Spills all of the soup over the rim, and lets every patch fall off.
pub fn Pan.empty_out(edit self, edit room: Room) {
  claim every sort: Sort {
    room.count(sort) == (old room).count(sort) + (old self).count(sort)
  }

  // None of the soup goes through the tin.
  claim every kind: Stuff {
    count_at_height(room.falling, @vessel.at.y, kind)
      >= count_at_height(old room.falling, @vessel.at.y, kind) + (old @soup).of(kind)
  }

  @spill(copy @soup, edit room)
  prove every sort: Sort { @soup.count(sort) == 0 }
  spec spilled = room
  for index in 0..@spots.size {
    invariant every sort: Sort {
      @count_with(room, sort) == (old self).count_with(old room, sort)
    }

    invariant every done in 0..index { @spots[done].patch is none }
    invariant spilled.falling.is_prefix_of(room.falling)

    spec before = @spots
    @spots[index].shed(edit room)
    prove every done in 0..index { identical(@spots[done], before[done]) }
  }
}

// Puts one drop on the outside of the tin, which a hand that's inside reaches by way of a hole. So
// where the hand is only matters if the drop doesn't stick. It then falls, unless that hole is
// sealed, which keeps it in the soup.
pub fn Pan.dab(
  edit self,
  index: Size,
  stuff: Stuff,
  number: Int,
  edit room: Room,
  is_hand_inside: Bool = false,
) {
  claim every sort: Sort {
    @count_with(room, sort) == (old self).count_with(old room, sort) + sort.among(stuff, 1)
  }

  // From inside a sealed hole, the pan keeps the drop whether or not it sticks.
  claim if is_hand_inside and old @spots[index].bore > 0 and (old @spots[index]).is_tight() {
    @count(:everything) == (old self).count(:everything) + 1
  }

  edit spot = @spots[index]
  if Material.of(stuff) is some(material) {
    is_more_of_the_same = spot.patch?.material == some(material)
    reason = spot.stick(material, :dabbed, edit @soup, edit room) else {
      if not is_more_of_the_same { room.report(:stuck(material), spot.face()) }
      return
    }

    if not is_more_of_the_same { room.report(:refused(material, reason), spot.face()) }
  } else {
    spot.wet()
  }

  if is_hand_inside and spot.opening() == 0 {
    @soup.add(stuff, 1)
  } else {
    room.let_fall(spot.crumb(stuff, number))
  }
}

// A drop has sunk to the tin. It lodges if it has met a hole that will take it.
pub fn Pan.settle(edit self, index: Size, stuff: Stuff, edit room: Room) {
  claim every sort: Sort {
    @count_with(room, sort) == (old self).count_with(old room, sort) + sort.among(stuff, 1)
  }

  claim @has_only_gained(old self)

  edit spot = @spots[index]
  if spot.bore > 0 and Material.of(stuff) is some(material) {
    was_bare = spot.patch is none
    if spot.stick(material, :sunk, edit @soup, edit room) is none {
      if was_bare { room.report(:stuck(material), spot.face()) }
      return
    }
  }

  @soup.add(stuff, 1)
}

pub fn Pan.stir_in(edit self, drop: Drop) {
  claim every sort: Sort {
    @count(sort) == (old self).count(sort) + sort.among(drop.stuff, 1)
  }

  @soup.add(drop.stuff, 1)
  @heat += (drop.heat - @heat) / F64(@soup.total())
}

// Takes in a whole soup at once. The two heats average by number of drops.
pub fn Pan.mix_in(edit self, soup: Tally, heat: F64) {
  claim every stuff: Stuff { @soup.of(stuff) == (old @soup).of(stuff) + soup.of(stuff) }
  claim every sort: Sort { @count(sort) == (old self).count(sort) + soup.count(sort) }

  @soup.add_all(soup)
  if soup.total() > 0 {
    @heat += (heat - @heat) * F64(soup.total()) / F64(@soup.total())
  }
}

// Makes a hole, or knocks out its patch, or else widens it.
pub fn Pan.punch(edit self, index: Size) {
  claim every sort: Sort { @count(sort) == (old self).count(sort) }

  edit spot = @spots[index]
  if spot.bore == 0 or spot.patch is none { spot.bore = min(spot.bore + 1, widest_bore) }
  spot.knock_in(edit @soup)
  spot.staunched = 0
  @sway += 0.8
}

// The soup lags behind a pan that's moved, and a hasty move slops it. A move during a pause takes
// none of the soup's time, so it has no haste.
pub fn Pan.move_to(edit self, at: Point, is_paused: Bool = false) {
  claim every sort: Sort { @count(sort) == (old self).count(sort) }

  shift = at - @vessel.at
  @vessel.at = at
  if not is_paused { @sway -= shift.x.clamp(-40.0, 40.0) * 0.06 }
  for index in 0..@spots.size { @spots[index].at = @vessel.spot(index).at }
}

pub fn Pan.wipe(edit self, index: Size) {
  claim every sort: Sort { @count(sort) == (old self).count(sort) }

  @spots[index].wipe()
}

pub fn Pan.torch(edit self, index: Size, degrees: F64) {
  claim every sort: Sort { @count(sort) == (old self).count(sort) }

  @spots[index].torch(degrees)
}
