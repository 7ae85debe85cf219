fn said_of(spoon: [(Stuff, Size)], heat: F64) -> (Mood, Text) {
  aside = aside_on(Tally.from(spoon), heat)
  (aside.mood, aside.words)
}

// Where it can, a row also has what the next row remarks on, to show which he minds more.
test said_of {
  [], 90.0                                       => (:appalled, "I did say to leave the soup in.")
  [(:rivet, 2), (:pitch, 1)], 90.0               => (:appalled, "I asked you to mend the pan, not to serve it.")
  [(:leek, 9), (:pitch, 1), (:rivet, 1)], 90.0   => (:appalled, "It tastes of boats.")
  [(:leek, 9), (:rivet, 1)], 90.0                => (:doubtful, "I shall chew carefully.")
  [(:leek, 9), (:solder, 1), (:cinder, 1)], 90.0 => (:doubtful, "I shall chew carefully.")
  [(:egg, 9), (:cinder, 1)], 90.0                => (:doubtful, "Has there been a fire?")
  [(:water, 3), (:egg, 2), (:dough, 2)], 90.0    => (:doubtful, "I shall need a knife.")
  [(:water, 4), (:egg, 2), (:dough, 2)], 20.0    => (:doubtful, "I have had thicker baths.")
  [(:tomato, 9), (:leek, 8)], 44.9               => (:pleased, "Cold. I shall call it gazpacho.")
  [(:tomato, 8), (:leek, 9)], 44.9               => (:doubtful, "Stone cold.")
  [(:leek, 9), (:sugar, 1), (:dough, 1)], 90.0   => (:doubtful, "Is this the pudding?")
  [(:leek, 9), (:dough, 1)], 90.0                => (:pleased, "Ah. Dumplings.")
  [(:beet, 9), (:barley, 1), (:dough, 1)], 90.0  => (:pleased, "Ah. Dumplings.")
  [(:beet, 9), (:egg, 1)], 90.0                  => (:pleased, "The repairs have improved it.")
  [(:beet, 9), (:barley, 1), (:egg, 1)], 90.0    => (:pleased, "The repairs have improved it.")
  [(:beet, 9), (:barley, 1), (:cheese, 1)], 90.0 => (:pleased, "The repairs have improved it.")
  [(:beet, 9), (:barley, 1)], 90.0               => (:pleased, "There is barley at the bottom.")
  [(:beet, 9), (:leek, 8)], 90.0                 => (:pleased, "Very nearly borscht.")
  [(:beet, 8), (:tomato, 9)], 45.0               => (:pleased, "It is, on the whole, soup.")
}

test "it takes eight flavors for a soup to have a great deal on its mind" {
  count = each(7, 8)
  said = said_of(Stuff.all[..count].map(stuff => (stuff, Size(1 + Int(stuff)))), 90.0)
  expect (said == (:doubtful, "It has a great deal on its mind.")) == (count == 8)
}

expect Stuff.all.filter(stuff => not stuff.is_food) == [:cinder, :solder, :rivet, :pitch]
