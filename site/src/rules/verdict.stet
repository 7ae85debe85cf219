// What the customer says. He's given only the spoon, so he can't go by anything else.
import ./spoon { flavors }
import ./stuff { Stuff }
import ./tally { Tally }
import ./words { capitalized, listed }

pub type Mood = waiting | pleased | doubtful | appalled

// `evidence` counts the drops that were in the spoon.
pub data Verdict { words: Text, aside: Text, mood: Mood, evidence: Text }

pub fn taste(spoon: Tally, heat: F64) -> Verdict {
  found = flavors(spoon)
  chief = found.first() else return Verdict {
    words: "Spoon.",
    aside: "I did say to leave the soup in.",
    mood: :appalled,
    evidence: "nothing",
  }

  plenty = found[1..].filter(stuff => spoon.of(stuff) * 2 > spoon.of(chief))
  little = found[1 + plenty.size..]
  (mood, aside) = opinion(spoon, found, heat)
  Verdict {
    words: "{capitalized(chief.noun)}.{mention("Much", plenty)}{mention("Some", little)}",
    aside,
    mood,
    evidence: found.map(stuff => "{spoon.of(stuff)} {stuff.noun}").join(", "),
  }
}

fn mention(amount: Str, stuffs: [Stuff]) -> Text {
  if stuffs.is_empty() { "" } else { " {amount} {listed(stuffs.map(stuff => Text(stuff.noun)))}." }
}

fn opinion(spoon: Tally, found: [Stuff], heat: F64) -> (Mood, Text) {
  match found[0] {
    chief if not chief.is_food => (:appalled, "I asked you to mend the pan, not to serve it.")
    _ if found.has(:pitch) => (:appalled, "It tastes of boats.")
    _ if found.has(:rivet) or found.has(:solder) => (:doubtful, "I shall chew carefully.")
    _ if found.has(:cinder) => (:doubtful, "Has there been a fire?")
    _ if spoon.liquid() * 2 < spoon.total() => (:doubtful, "I shall need a knife.")
    :water => (:doubtful, "I have had thicker baths.")
    :tomato if heat < 45.0 => (:pleased, "Cold. I shall call it gazpacho.")
    _ if heat < 45.0 => (:doubtful, "Stone cold.")
    _ if found.size >= 8 => (:doubtful, "It has a great deal on its mind.")
    _ if found.has(:sugar) => (:doubtful, "Is this the pudding?")
    _ if found.has(:dough) => (:pleased, "Ah. Dumplings.")
    _ if spoon.liquid() < spoon.total() => (:pleased, "The repairs have improved it.")
    :beet => (:pleased, "Very nearly borscht.")
    else => (:pleased, "It is, on the whole, soup.")
  }
}
