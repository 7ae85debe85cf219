// What the customer says. He's given only the spoon, so he can't go by anything else.
import ./aside { Aside, aside_on }
import ./spoon { flavors }
import ./stuff { Stuff }
import ./tally { Tally }
import ./words { capitalized, listed }

// `evidence` counts the drops that were in the spoon.
pub data Verdict { words: Text, aside: Aside, evidence: Text }

pub fn taste(spoon: Tally, heat: F64) -> Verdict {
  claim result.aside.is_true_of(spoon, heat) and result.aside == aside_on(spoon, heat)

  aside = aside_on(spoon, heat)
  found = flavors(spoon)
  chief = found.first() else return Verdict { words: "Spoon.", aside, evidence: "nothing" }
  plenty = found[1..].filter(stuff => spoon.of(stuff) * 2 > spoon.of(chief))
  little = found[1 + plenty.size..]
  Verdict {
    words: "{capitalized(chief.noun)}.{mention("Much", plenty)}{mention("Some", little)}",
    aside,
    evidence: found.map(stuff => "{spoon.of(stuff)} {stuff.noun}").join(", "),
  }
}

fn mention(amount: Str, stuffs: [Stuff]) -> Text {
  if stuffs.is_empty() { "" } else { " {amount} {listed(stuffs.map(stuff => Text(stuff.noun)))}." }
}
