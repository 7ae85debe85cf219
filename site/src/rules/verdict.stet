// What the customer says. He's given only the spoon, so he can't go by anything else.
import ./aside { Aside, aside_on }
import ./spoon { flavors }
import ./stuff { Stuff }
import ./tally { Tally }
import ./words { capitalized, listed }

// `evidence` counts the drops that were in the spoon.
pub data Verdict { words: Text, aside: Aside, evidence: Text }

pub fn taste(spoon: Tally, heat: F64) -> Verdict {
  claim result.aside.is_true_of(spoon, heat) and result.aside == aside_on(spoon, heat)
  claim match ranking_of(spoon) {
    some(ranking) => result.words == ranking.words()
    none => result.words == "Spoon."
  }

  // He keeps quiet about nothing that's in the spoon.
  claim every stuff: Stuff { spoon.of(stuff) == 0 or names(result.words, stuff) }

  aside = aside_on(spoon, heat)
  ranking = ranking_of(spoon) else return Verdict { words: "Spoon.", aside, evidence: "nothing" }
  evidence = flavors(spoon).map(stuff => "{spoon.of(stuff)} {stuff.noun}").join(", ")
  Verdict { words: ranking.words(), aside, evidence }
}

spec fn names(words: Str, stuff: Stuff) -> Bool {
  words.starts_with(capitalized(stuff.noun)) or words.contains(stuff.noun)
}

data Ranking { chief: Stuff, plenty: List<Stuff>, little: List<Stuff> }

fn ranking_of(spoon: Tally) -> Ranking? {
  claim if result is none {
    every stuff: Stuff { spoon.of(stuff) == 0 }
  }

  claim if result is some(ranking) { spoon.is_chiefly(ranking.chief) }

  // There's plenty of a stuff if there's over half as much as of the chief one.
  claim if result is some(ranking) {
    every stuff: Stuff {
      (twice, most) = (2 * spoon.of(stuff), spoon.of(ranking.chief))
      ranking.plenty.has(stuff) == (stuff != ranking.chief and twice > most)
        and ranking.little.has(stuff) == (0 < twice <= most)
    }
  }

  found = flavors(spoon)
  chief = try found.first()
  Ranking {
    chief,
    plenty: found.filter(stuff => stuff != chief and spoon.of(stuff) * 2 > spoon.of(chief)),
    little: found.filter(stuff => spoon.of(stuff) * 2 <= spoon.of(chief)),
  }
}

fn Ranking.words(self) -> Text {
  claim result.starts_with(capitalized(@chief.noun))
  claim every stuff in @plenty { result.contains(stuff.noun) }
  claim every stuff in @little { result.contains(stuff.noun) }

  "{capitalized(@chief.noun)}.{mention("Much", @plenty)}{mention("Some", @little)}"
}

fn mention(amount: Str, stuffs: [Stuff]) -> Text {
  claim every stuff in stuffs { result.contains(stuff.noun) }

  if stuffs.is_empty() { "" } else { " {amount} {listed(stuffs.map(stuff => Text(stuff.noun)))}." }
}
