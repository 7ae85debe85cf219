test "solids count toward the total, but not toward the liquid" {
  soup = Tally.from([(:sugar, 3), (:leek, 10), (:rivet, 2), (:leek, 1)])
  expect (soup.of(:leek), soup.liquid(), soup.total()) == (11, 11, 16)
}

test "each stuff is picked in proportion to how much there is" {
  soup = Tally.from([(:beet, 30), (:leek, 10), (:rivet, 60)])
  picks = List.filled_by(100, percent => soup.pick([:water, :leek, :beet], percent))
  expect picks.count(pick => pick == some(:beet)) == 75
  expect picks.count(pick => pick == some(:leek)) == 25
}

expect Tally().pick(Stuff.all, 50) is none
