// A thumb's width of a pan's tin, which may have a hole in it and a patch on it.
import ./material { Material, strength }
import ./noise { jitter, scatter }
import ./patch { Bore, Cause, Conditions, Patch, Refusal, largest_patch, refusal }
import ./point { Point }
import ./room { Drop, Motion, Room, room_heat }
import ./stuff { Sort, Stuff, liquids }
import ./tally { Tally, stride_between_spells }

part specs/spot

// How much has to seep through a hole to make one drop.
pub const drop_volume = 230.0

const ticks_in_a_spell = 270
const staunched_ticks = 300

// Each spot's spells start this many ticks before its neighbor's, and its pick is this many percent
// further along the soup. That keeps the holes out of step, so they paint different colors.
const ticks_between_spots = 97
const stride_between_spots = 23

// The breeze keeps up for a spell, and each drip also has a flutter of its own.
const strongest_breeze = 4.2
const strongest_flutter = 0.25
const shortest_reach = 24.0

// This takes in the whole of a hole as it's drawn, from one side of the tin to the other.
const hole_radius = 13.0

pub table Side | outward: Point {
  left         | Point { x: -1.0, y: 0.0 }
  floor        | Point { x: 0.0, y: 1.0 }
  right        | Point { x: 1.0, y: 0.0 }
}

// `seed` gives each hole its own habits. After a rag, it's `staunched` for that many ticks.
pub data Spot {
  at: Point,
  side: Side,
  seed: Int = 0,
  heat: F64 = room_heat,
  wetness: F64 = 0.0,
  weight: Size = 0,
  is_pan_dry: Bool = false,
  bore: Bore = 0,
  patch: Patch? = none,
  seepage: F64 = 0.0,
  staunched: Int = 0,
}

pub fn Spot.conditions(self) -> Conditions {
  // A patch feels its own spot, in whole numbers.
  claim result.weight == @weight and result.bore == @bore and result.is_pan_dry == @is_pan_dry
  claim if 0.0 <= @heat <= 500.0 { @heat.to_int() == some(Int(result.heat)) }
  claim if 0.0 <= @wetness <= 100.0 { @wetness.to_int() == some(Int(result.wetness)) }

  Conditions {
    heat: @heat.to_int_clamped(0, 999),
    wetness: @wetness.to_int_clamped(0, 100),
    weight: @weight,
    bore: @bore,
    is_pan_dry: @is_pan_dry,
  }
}

// A point just outside the tin.
pub fn Spot.face(self) -> Point { @at + @side.outward * 9.0 }

pub fn Spot.has_hole_at(self, point: Point) -> Bool {
  @bore > 0 and @at.distance_to(point) < hole_radius
}

// How much of a hole is left open, from 0 to 100.
pub fn Spot.opening(self) -> Int {
  claim 0 <= result <= 100 and (result == 0) == @is_tight()

  if @bore == 0 { 0 } else { 100 - (@patch?.seal() else 0) }
}

// `depth` is how far the spot is below the surface. Soup keeps tin far cooler than air does.
pub fn Spot.weather(edit self, warmth: F64, soup_heat: F64, depth: F64, is_pan_dry: Bool) {
  @weight = depth.ceil().to_int_clamped(0, 999)
  @is_pan_dry = is_pan_dry
  from_flame = warmth * if @conditions().is_under_soup() { 110.0 } else { 260.0 }
  settled = max(room_heat + (soup_heat - room_heat) * 0.75 + from_flame - @wetness * 0.3, room_heat)
  @heat += (settled - @heat) / 80.0
  @wetness = max(@wetness - 0.08 - @heat / 600.0, 0.0)
  @staunched = max(@staunched - 1, 0)
}

pub fn Spot.wet(edit self) { @wetness = min(@wetness + 24.0, 100.0) }

pub fn Spot.wipe(edit self) {
  @wetness = 0.0
  @staunched = staunched_ticks
}

pub fn Spot.torch(edit self, degrees: F64) {
  @heat = min(@heat + degrees, 500.0)
  @wetness = max(@wetness - degrees, 0.0)
}

// How a drop comes to the tin. One that's dabbed meets its outside, wherever the hand is, and one
// that has sunk meets the side that the soup is on.
pub type Arrival = dabbed | sunk

// Tries to stick one drop on. A dab takes the place of a patch that's no stronger, which is pushed
// through the hole into the soup, or falls off if there's no hole.
pub fn Spot.stick(
  edit self,
  material: Material,
  arrival: Arrival,
  edit soup: Tally,
  edit room: Room,
) -> Refusal? {
  claim every sort: Sort {
    count_around(self, soup, room, sort)
      == count_around(old self, old soup, old room, sort)
        + if result is none { sort.among(material.stuff, 1) } else { 0 }
  }

  // Solder never takes on wet tin, and that includes the side that's under the soup.
  claim if material == :solder and result is none {
    (old self).conditions().wetness <= 20
      and (arrival == :dabbed or old @weight == 0 or old @is_pan_dry)
  }

  // Nothing gets into the soup through sound tin.
  claim if @bore == 0 { identical(soup, old soup) }

  var tin = @conditions()
  if arrival == :sunk and tin.is_under_soup() { tin.wetness = 100 }
  if refusal(material, tin) is some(reason) { return reason }
  if @patch is some(patch) {
    if patch.material == material {
      if patch.drops == largest_patch { return :crowded }
      @patch = Patch { ..patch, drops: patch.drops + 1 }
      return none
    }

    if arrival == :sunk or not material.can_replace(patch.material) { return :crowded }
    if @bore > 0 { @knock_in(edit soup) } else { @shed(edit room) }
  }

  @patch = Patch { material }
  none
}

// Pushes the patch, if there is one, through into the soup.
pub fn Spot.knock_in(edit self, edit soup: Tally) {
  claim every sort: Sort {
    @count(sort) + soup.count(sort) == (old self).count(sort) + (old soup).count(sort)
  }

  patch = @patch else return
  soup.add(patch.remains(), patch.drops)
  @patch = none
}

// Ages the patch by a tick, and lets it go if it has failed.
pub fn Spot.wear(edit self, edit soup: Tally, edit room: Room) {
  claim every sort: Sort {
    count_around(self, soup, room, sort) == count_around(old self, old soup, old room, sort)
  }

  // A patch comes off if it has failed, and otherwise stays, less a drop if it's running.
  claim if old @patch is none { @patch is none }
  claim if old @patch is some(young) { @patch == left_of(young.after((old self).conditions())) }

  // Nothing gets into the soup through sound tin.
  claim if @bore == 0 { identical(soup, old soup) }

  before = @patch else return
  patch = before.after(@conditions())
  @patch = patch
  if patch.is_set() and not before.is_set() and @bore > 0 {
    room.report(:has_set(patch.material), @face())
  }

  if patch.is_aflame() and not before.is_aflame() { room.report(:ignited, @face()) }

  if patch.failure() is some(cause) {
    @give_way(cause, edit soup, edit room)
  } else if patch.is_dripping() and patch.drops == 1 {
    @patch = none
    room.report(:ran_off, @face())
    room.let_fall(@crumb(patch.material.stuff, room.tick))
  } else if patch.is_dripping() {
    @patch = Patch { ..patch, drops: patch.drops - 1 }
    room.let_fall(@crumb(patch.material.stuff, room.tick))
  }
}

// Over a hole, plugs and burnt sugar end up in the soup, and other patches fall off.
fn Spot.give_way(edit self, cause: Cause, edit soup: Tally, edit room: Room) {
  claim every sort: Sort {
    count_around(self, soup, room, sort) == count_around(old self, old soup, old room, sort)
  }

  patch = @patch else return
  room.report(:failed(patch.material, cause), @face())
  goes_in = @bore > 0 and (patch.material.is_plug() or patch.is_aflame())
  if goes_in { @knock_in(edit soup) } else { @shed(edit room) }
}

// Lets the patch, if there is one, fall off the outside.
pub fn Spot.shed(edit self, edit room: Room) {
  claim every sort: Sort {
    @count(sort) + room.count(sort) == (old self).count(sort) + (old room).count(sort)
  }

  claim @patch is none

  patch = @patch else return
  @patch = none
  for number in 0..patch.drops {
    invariant every sort: Sort {
      room.count(sort) == (old room).count(sort) + sort.among(patch.remains(), number)
    }

    var crumb = @crumb(patch.remains(), room.tick + number)
    crumb.motion.at.y += patch.sag()
    room.let_fall(crumb)
  }
}

// Lets soup seep through the hole, and drip once there's a whole drop of it.
pub fn Spot.leak(edit self, soup_heat: F64, edit soup: Tally, edit room: Room) {
  claim every sort: Sort {
    count_around(self, soup, room, sort) == count_around(old self, old soup, old room, sort)
  }

  // Nothing gets through sound tin, a patch that seals fully, or a hole that's above the soup.
  claim if (old self).is_tight() or old @weight == 0 {
    identical(soup, old soup) and identical(room, old room)
  }

  // No solid gets through any hole.
  claim every kind: Stuff { kind.is_liquid() or soup.of(kind) == (old soup).of(kind) }

  if @opening() == 0 or @weight == 0 or @staunched > 0 { return }
  spell = (room.tick + @seed * ticks_between_spots) / ticks_in_a_spell
  percent = spell * stride_between_spells + @seed * stride_between_spots
  stuff = soup.pick(liquids, percent) else return
  @seepage += (F64(@weight).sqrt() + 2.0) * F64(@bore * @opening()) / 100.0
  if @seepage < drop_volume { return }
  @seepage -= drop_volume
  @wet()
  soup.remove_one(stuff)
  room.let_fall(Drop { stuff, heat: soup_heat, motion: @spurt(spell, room.tick) })
}

// For a spell of some seconds, a hole lets out one ingredient and the breeze takes it to one part
// of the sheet. That's what makes blooms of a clear color, where a well-mixed soup would make mud.
fn Spot.spurt(self, spell: Int, tick: Int) -> Motion {
  reach = shortest_reach + 96.0 * scatter(spell, @seed) + 7.0 * scatter(tick, @seed)
  drift = strongest_breeze * jitter(@seed, spell) + strongest_flutter * jitter(@seed, tick)
  @drip(F64(@weight), reach, drift)
}

// The drips that are hardest to catch, with this weight of soup behind them.
pub fn Spot.wildest_drips(self, weight: F64) -> List<Motion> {
  [-1.0, 1.0].map(
    way => @drip(weight, shortest_reach, way * (strongest_breeze + strongest_flutter))
  )
}

fn Spot.drip(self, weight: F64, reach: F64, drift: F64) -> Motion {
  speed = weight.sqrt() * F64(@opening()) / 400.0
  Motion {
    at: @face(),
    velocity: @side.outward * if @side == :floor { speed / 3.0 } else { speed },
    reach: reach.to_int_clamped(),
    drift,
  }
}

// A drop that comes away from the outside of the tin. Solder goes skittering along it first.
pub fn Spot.crumb(self, stuff: Stuff, number: Int) -> Drop {
  claim result.stuff == stuff

  sideways = jitter(number, @seed)
  reach = (35.0 + 45.0 * scatter(@seed, number)).to_int_clamped()
  var motion = Motion {
    at: @face(),
    velocity: Point(sideways * 0.4, 0.0) + @side.outward * 0.4,
    reach,
  }

  if stuff == :solder and @side == :floor {
    motion.velocity = Point(sideways * 2.0 + sideways.sign() * 2.0, 0.0)
    motion.skitter = 18
  } else if stuff == :solder {
    motion.velocity = @side.outward * (2.5 + sideways) + Point(0.0, -2.5)
  }

  Drop { stuff, motion }
}
