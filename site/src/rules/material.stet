// The stuffs that can patch tin, and how each of them behaves.
import ./stuff { Stuff }

// Heats are in degrees, and wetness runs from 0 to 100. A rate is how far something goes in one
// tick, where `patch.complete` is all the way.
// - It sticks to tin that's at least as hot as `coldest` and no wetter than `wettest`.
// - It sets at the rate `setting` from the heat `sets_at`, and spoils likewise.
// - It goes soggy at the rate `soaking` while it's wet.
pub table Material | stuff: Stuff | coldest: Int | wettest: Int | sets_at: Int | setting: Size
    | spoils_at: Int | spoiling: Size | soaking: Size {
  solder | :solder | 90 | 20  | 0   | 300 | 250 | 60 | 0
  rivet  | :rivet  | 0  | 100 | 0   | 900 | 150 | 5  | 0
  pitch  | :pitch  | 0  | 100 | 0   | 100 | 80  | 30 | 0
  dough  | :dough  | 0  | 100 | 100 | 30  | 180 | 3  | 8
  barley | :barley | 0  | 100 | 0   | 30  | 130 | 4  | 0
  egg    | :egg    | 0  | 100 | 55  | 70  | 175 | 5  | 10
  cheese | :cheese | 35 | 100 | 0   | 200 | 240 | 20 | 0
  sugar  | :sugar  | 90 | 100 | 0   | 150 | 165 | 12 | 15
}

pub fn Material.of(stuff: Stuff) -> Material? {
  claim if result is some(material) { material.stuff == stuff }

  Material.all.first_where(material => material.stuff == stuff)
}

// A plug needs a hole to sit in, and falls into the soup when it fails.
pub fn Material.is_plug(self) -> Bool { self is :rivet | :barley }

// A measure of a patch when it's fresh, and once it has set.
pub data Span { raw: Size, set: Size }

// The percentage of a leak that it stops.
pub table seal(material: Material) -> Span {
  :rivet  => Span { raw: 90, set: 90 }
  :dough  => Span { raw: 80, set: 100 }
  :barley => Span { raw: 30, set: 100 }
  :egg    => Span { raw: 30, set: 100 }
  else    => Span { raw: 100, set: 100 }
}

// The weight that one dab bears over a small hole.
pub table strength(material: Material) -> Span {
  :solder or :rivet => Span { raw: 500, set: 500 }
  :pitch            => Span { raw: 120, set: 200 }
  :dough            => Span { raw: 80, set: 140 }
  :barley           => Span { raw: 160, set: 200 }
  :egg              => Span { raw: 100, set: 170 }
  :cheese           => Span { raw: 110, set: 110 }
  :sugar            => Span { raw: 150, set: 300 }
}

// Nothing replaces solder. A rivet bears as much, but it would make the hole weep again.
pub fn Material.can_replace(self, other: Material) -> Bool {
  other != :solder and strength(self).set >= strength(other).set
}
