// What the customer adds, once he has named the flavors.
import ./spoon { flavors }
import ./stuff { Stuff }
import ./tally { Tally }

pub type Mood = waiting | pleased | doubtful | appalled

pub table Aside | mood: Mood | words: Str {
  no_soup       | :appalled  | "I did say to leave the soup in."
  the_pan       | :appalled  | "I asked you to mend the pan, not to serve it."
  boats         | :appalled  | "It tastes of boats."
  chewing       | :doubtful  | "I shall chew carefully."
  fire          | :doubtful  | "Has there been a fire?"
  knife         | :doubtful  | "I shall need a knife."
  bathwater     | :doubtful  | "I have had thicker baths."
  gazpacho      | :pleased   | "Cold. I shall call it gazpacho."
  cold          | :doubtful  | "Stone cold."
  busy          | :doubtful  | "It has a great deal on its mind."
  pudding       | :doubtful  | "Is this the pudding?"
  dumplings     | :pleased   | "Ah. Dumplings."
  improved      | :pleased   | "The repairs have improved it."
  barley        | :pleased   | "There is barley at the bottom."
  borscht       | :pleased   | "Very nearly borscht."
  soup          | :pleased   | "It is, on the whole, soup."
}

// What has to be in the spoon for him to be telling the truth.
pub spec fn Aside.is_true_of(self, spoon: Tally, heat: F64) -> Bool {
  match self {
    :no_soup => every stuff: Stuff { spoon.of(stuff) == 0 }
    :the_pan => any stuff: Stuff { not stuff.is_food and spoon.is_chiefly(stuff) }
    :boats => spoon.of(:pitch) > 0
    :chewing => spoon.of(:rivet) > 0 or spoon.of(:solder) > 0
    :fire => spoon.of(:cinder) > 0
    :knife => spoon.liquid() * 2 < spoon.total()
    :bathwater => spoon.is_chiefly(:water)
    :gazpacho => spoon.is_chiefly(:tomato) and heat < 45.0
    :cold => heat < 45.0
    :busy => Stuff.all.count(stuff => spoon.of(stuff) > 0) >= 8
    :pudding => spoon.of(:sugar) > 0
    :dumplings => spoon.of(:dough) > 0
    :improved => spoon.of(:egg) + spoon.of(:cheese) > 0
    :barley => spoon.of(:barley) > 0
    :borscht => spoon.is_chiefly(:beet)
    :soup => spoon.liquid() == spoon.total() and spoon.total() > 0
  }
}

pub fn aside_on(spoon: Tally, heat: F64) -> Aside {
  claim result.is_true_of(spoon, heat)

  // He's never pleased with something that he can't eat.
  claim every stuff: Stuff {
    stuff.is_food or spoon.of(stuff) == 0 or result.mood != :pleased
  }

  found = flavors(spoon)
  chief = found.first() else return :no_soup
  match chief {
    _ if not chief.is_food => :the_pan
    _ if found.has(:pitch) => :boats
    _ if found.has(:rivet) or found.has(:solder) => :chewing
    _ if found.has(:cinder) => :fire
    _ if spoon.liquid() * 2 < spoon.total() => :knife
    :water => :bathwater
    :tomato if heat < 45.0 => :gazpacho
    _ if heat < 45.0 => :cold
    _ if found.size >= 8 => :busy
    _ if found.has(:sugar) => :pudding
    _ if found.has(:dough) => :dumplings
    _ if found.has(:egg) or found.has(:cheese) => :improved
    _ if found.has(:barley) => :barley
    :beet => :borscht
    else => :soup
  }
}
