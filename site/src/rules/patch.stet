// Whether a patch sticks, holds or fails. It's all whole numbers, with no clock and no chance.
import ./material { Material, Span }
import ./stuff { Stuff }

pub const complete = 10_000
pub const largest_patch = 6
pub const widest_bore = 3

// Tin that's at least this wet soaks a patch, and puts out burning sugar.
pub const soaking_wetness = 30

const cheese_melts_at = 50
const sugar_ignites_at = 7_000
const ticks_between_egg_drips = 60

pub type Progress = Int where 0 <= it <= complete
pub type PatchSize = Int where 1 <= it <= largest_patch

// How wide a hole is. Sound tin has a bore of 0.
pub type Bore = Int where 0 <= it <= widest_bore

// All that a patch can feel. The weight is the depth of what's above it, which in a dry pan is only
// a heap of solids.
pub data Conditions {
  heat: Size,
  wetness: Size,
  weight: Size,
  bore: Bore = 1,
  is_pan_dry: Bool = false,
}

pub fn Conditions.is_under_soup(self) -> Bool { @weight > 0 and not @is_pan_dry }

pub type Refusal = too_wet | too_cold | no_hole | crowded
pub type Cause = heat | wetness | weight

// Why a material won't stick here, or none if it will.
pub fn refusal(material: Material, tin: Conditions) -> Refusal? {
  claim (result is none)
    == (tin.wetness <= material.wettest
      and tin.heat >= material.coldest
      and (tin.bore > 0 or not material.is_plug()))
  claim if material == :solder and tin.wetness > 20 { result == some(:too_wet) }

  if tin.wetness > material.wettest { return :too_wet }
  if tin.heat < material.coldest { return :too_cold }
  if material.is_plug() and tin.bore == 0 { return :no_hole }
  none
}

// Heat adds to `scorch`, wetness to `sog` and weight to `strain`. The first to be complete ends it.
pub data Patch {
  material: Material,
  drops: PatchSize = 1,
  age: Int = 0,
  set: Progress = 0,
  scorch: Progress = 0,
  sog: Progress = 0,
  strain: Progress = 0,
}

pub fn Patch.failure(self) -> Cause? {
  if @scorch == complete { return :heat }
  if @sog == complete { return :wetness }
  if @strain == complete { return :weight }
  none
}

pub fn Patch.is_set(self) -> Bool { @set == complete }
pub fn Patch.is_aflame(self) -> Bool { @material == :sugar and @scorch >= sugar_ignites_at }

pub fn Patch.remains(self) -> Stuff {
  if @is_aflame() { :cinder } else { @material.stuff }
}

// How far below the tin a hammock of cheese hangs.
pub fn Patch.sag(self) -> F64 {
  if @material == :cheese { 96.0 * F64(@strain) / F64(complete) } else { 0.0 }
}

// Raw egg loses a drop every second until it sets.
pub fn Patch.is_dripping(self) -> Bool {
  claim if result { @material == :egg and @set < complete }

  @material == :egg and not @is_set() and @age % ticks_between_egg_drips == 0
}

fn Patch.along(self, span: Span) -> Int {
  (span.raw * (complete - @set) + span.set * @set) / complete
}

// The percentage of the leak that it stops.
pub fn Patch.seal(self) -> Int {
  claim 0 < result <= 100

  // Once it has set, everything seals fully but a rivet, which always weeps.
  claim if @material == :rivet { result < 100 } else { result == 100 or not @is_set() }

  @along(material.seal(@material))
}

// The most weight that it can take without straining.
pub fn Patch.bears(self, tin: Conditions) -> Int {
  if @material == :cheese and tin.heat >= cheese_melts_at { return 0 }
  @along(material.strength(@material)) * (4 + @drops) / (6 + 2 * tin.bore)
}

// Whether this cause is wearing the patch out now.
pub fn Patch.suffers(self, cause: Cause, tin: Conditions) -> Bool {
  // Pitch can't stand tin at 80°, and nothing can stand it at 250°.
  claim if cause == :heat and @material == :pitch { result == (tin.heat >= 80) }
  claim if cause == :heat and tin.heat >= 250 { result }

  match cause {
    :heat => tin.heat >= @material.spoils_at or @is_aflame()
    :wetness => tin.wetness >= soaking_wetness and @material.soaking > 0
    :weight => tin.bore > 0 and tin.weight > @bears(tin)
  }
}

// The patch one tick later.
pub fn Patch.after(self, tin: Conditions) -> Patch {
  claim result.material == @material and result.drops == @drops

  // A sound patch only fails through something that it's suffering.
  claim if @failure() is none and result.failure() is some(cause) { @suffers(cause, tin) }

  // Nothing breaks a patch on cool, dry tin with no soup above it, unless it's already on fire.
  claim if tin.heat < 80 and tin.wetness == 0 and tin.weight == 0 and not @is_aflame() {
    result.failure() == @failure()
  }

  // Whatever it suffers brings it closer to failing, except that wet sugar can't burn.
  claim if @suffers(:weight, tin) { result.strain > @strain or @strain == complete }
  claim if @suffers(:wetness, tin) { result.sog > @sog or @sog == complete }
  claim if @suffers(:heat, tin) and not @is_doused(tin) {
    result.scorch > @scorch or @scorch == complete
  }

  Patch {
    ..self,
    age: @age + 1,
    set: if @is_setting(tin) { advanced(@set, @material.setting) } else { @set },
    scorch: @scorch_after(tin),
    sog: if @suffers(:wetness, tin) { advanced(@sog, @material.soaking) } else { @sog },
    strain: @strain_after(tin),
  }
}

// Barley swells in soup, where the others set by heat.
pub fn Patch.is_setting(self, tin: Conditions) -> Bool {
  if @material == :barley {
    tin.is_under_soup() or tin.wetness > 0
  } else {
    tin.heat >= @material.sets_at
  }
}

pub fn Patch.is_doused(self, tin: Conditions) -> Bool {
  @material == :sugar and tin.wetness >= soaking_wetness
}

fn Patch.scorch_after(self, tin: Conditions) -> Progress {
  if @is_doused(tin) { return min(@scorch, sugar_ignites_at / 2) }
  if @suffers(:heat, tin) { advanced(@scorch, @material.spoiling) } else { @scorch }
}

// Cheese gives way far more slowly than the rest, which is what makes it a hammock.
fn Patch.strain_after(self, tin: Conditions) -> Progress {
  if not @suffers(:weight, tin) { return @strain }
  excess = tin.weight - @bears(tin)
  advanced(@strain, 1 + if @material == :cheese { excess / 28 } else { excess / 3 })
}

fn advanced(progress: Progress, rate: Size) -> Progress { min(progress + rate, complete) }

// More soup above a patch never leaves it less strained.
pub proof fn weight_never_helps(patch: Patch, tin: Conditions, heavier: Size) {
  require heavier >= tin.weight
  claim patch.after(Conditions { ..tin, weight: heavier }).strain >= patch.after(tin).strain
}
