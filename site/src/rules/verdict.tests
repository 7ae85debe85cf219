import ./spoon { spoonful }

fn verdict_on(recipe: [(Stuff, Size)], heat: F64 = 90.0) -> Verdict {
  taste(spoonful(Tally.from(recipe)), heat)
}

expect verdict_on([(:leek, 1400), (:rivet, 1)]).words == "Leek. Some rivet."
expect verdict_on([(:leek, 1400), (:beet, 1)]).words == "Leek."
expect verdict_on([(:leek, 2), (:solder, 9)]).words == "Solder. Some leek."
expect verdict_on([(:leek, 16), (:beet, 8)]).words == "Leek. Some beet."
expect verdict_on([(:leek, 15), (:beet, 8)]).words == "Leek. Much beet."
expect verdict_on([(:beet, 9), (:leek, 9)]).words == "Leek. Much beet."
expect verdict_on([]).words == "Spoon."

test "a mixed soup is named in order of plenty" {
  verdict =
    verdict_on([(:water, 100), (:leek, 200), (:saffron, 900), (:tomato, 1190), (:cinder, 10)])
  expect verdict.words == "Tomato. Much saffron. Some leek, water and burnt sugar."
  expect verdict.evidence == "11 tomato, 9 saffron, 2 leek, 1 water, 1 burnt sugar"
  expect verdict.aside.words == "Has there been a fire?"
}

test "he notices how hot it is" {
  expect verdict_on([(:leek, 50)]).aside.mood == :pleased
  expect verdict_on([(:leek, 50)], heat: 30.0).aside.words == "Stone cold."
}

test "his words name just what's in the spoon, which is only empty if the pan is" (
  recipe: List<(Stuff, u8)>,
) {
  soup = Tally.from(recipe.map(((stuff, drops)) => (stuff, Size(drops))))
  spoon = spoonful(soup)
  expect (spoon.total() == 0) == (soup.total() == 0)
  words = taste(spoon, 90.0).words.lower_ascii().replace("burnt sugar", "cinder")
  for stuff in Stuff.all { expect words.contains(stuff.name) == (spoon.of(stuff) > 0) }
}
