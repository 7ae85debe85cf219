// Wherever a drop is when it isn't in a pan: falling, on the paper, or gone as steam.
import ./material { Material }
import ./patch { Cause, Refusal }
import ./point { Point, sheet_size }
import ./stuff { Sort, Stuff }
import ./tally { Tally }

pub const room_heat = 20.0

// The edge of the sheet is taped, and a stain that was nearer to it than this might not show.
pub const stain_margin = 20.0

// While a drop has nothing under it, it's blown sideways at the speed `drift`, and after `reach`
// such ticks it touches the paper. It first runs along the tin for `skitter` ticks.
pub data Motion {
  at: Point,
  velocity: Point = Point {},
  reach: Int = 30,
  drift: F64 = 0.0,
  skitter: Int = 0,
}

pub data Drop { stuff: Stuff, motion: Motion, heat: F64 = room_heat }

pub type Happening =
  | stained(Stuff)
  | boiled
  | hissed
  | punched
  | stuck(Material)
  | refused(Material, Refusal)
  | has_set(Material)
  | ignited
  | ran_off
  | failed(Material, Cause)

// Something for the page to paint or remark on.
pub data Report { what: Happening, at: Point }

pub type Room {
  pub tick: Int = 0,
  pub falling: List<Drop> = [],
  pub readonly paper: Tally = Tally(),
  pub readonly steam: Tally = Tally(),
  pub readonly reports: List<Report> = [],
}
  // Nothing solid is ever gone as steam.
  claim every stuff: Stuff { stuff.is_liquid() or @steam.of(stuff) == 0 }
  // Each drop that's counted on the paper is reported as one stain of its own stuff.
  claim every method except [take_reports] {
    every stuff: Stuff {
      @paper.of(stuff) - (old @paper).of(stuff)
        == count_stains(@reports, stuff) - count_stains(old @reports, stuff)
    }
  }

spec fn count_stains(reports: [Report], stuff: Stuff) -> Int {
  reports.count(report => report.what == :stained(stuff))
}

pub fn Room.new() -> Room { Room {} }

pub spec fn count_drops(drops: [Drop], sort: Sort) -> Int {
  drops.sum(drop => sort.among(drop.stuff, 1))
}

pub spec fn count_at_height(drops: [Drop], y: F64, stuff: Stuff) -> Int {
  drops.count(drop => drop.stuff == stuff and identical(drop.motion.at.y, y))
}

pub spec fn Room.count(self, sort: Sort) -> Int {
  count_drops(@falling, sort) + @paper.count(sort) + @steam.count(sort)
}

pub spec fn Room.has_let_fall(self, stuff: Stuff, at: Point, before: Room) -> Bool {
  @falling.get(before.falling.size) is some(drop)
    and drop.stuff == stuff
    and identical(drop.motion.at, at)
}

// More drops may be falling, but all else is as it was.
pub spec fn Room.has_only_added_drops_to(self, before: Room) -> Bool {
  before.falling.is_prefix_of(@falling)
    and @tick == before.tick
    and identical(@paper, before.paper)
    and identical(@steam, before.steam)
    and identical(@reports, before.reports)
}

pub fn Room.report(edit self, what: Happening, at: Point) {
  proved require what is not :stained(_)

  @reports.push(Report { what, at })
}

pub fn Room.take_reports(edit self) -> List<Report> {
  claim identical(result, old @reports) and @reports.is_empty() and @paper == old @paper

  replace(edit @reports, [])
}

pub fn Room.let_fall(edit self, drop: Drop) {
  claim every sort: Sort {
    @count(sort) == (old self).count(sort) + sort.among(drop.stuff, 1)
  }

  @falling.push(drop)
}

pub fn Room.soak_up(edit self, stuff: Stuff, at: Point) {
  claim every sort: Sort {
    @count(sort) == (old self).count(sort) + sort.among(stuff, 1)
  }

  // Wherever the drop has got to, its stain is where the paper takes paint.
  claim @reports.last() is some(stain) and every distance in [stain.at.x, stain.at.y] {
    stain_margin <= distance <= sheet_size - stain_margin
  }

  @paper.add(stuff, 1)
  @reports.push(Report { what: :stained(stuff), at: at.on_sheet(stain_margin) })
}

pub fn Room.turn_to_steam(edit self, stuff: Stuff, how: Happening, at: Point) {
  proved require stuff.is_liquid() and how is :boiled | :hissed
  claim every sort: Sort {
    @count(sort) == (old self).count(sort) + sort.among(stuff, 1)
  }

  @steam.add(stuff, 1)
  @report(how, at)
}
