import ../helpers { run }
import ../job { jobs }
import ../spoon { spoonful }
import ../verdict { taste }

test "tipping brings the caught soup back, solids and all, and he tastes it" {
  caught = Tally.from([(:saffron, 199), (:rivet, 1)])
  var kitchen = with_soups([(Tally.from([(:beet, 1000)]), 90.0), (caught, 30.0)])
  ledger = kitchen.ledger()
  expect kitchen.has_caught_soup()
  expect taste(spoonful(kitchen.pans[0].soup), 90.0).words == "Beet."
  kitchen.tip_back()
  expect (kitchen.pans[0].soup.total(), kitchen.pans[0].heat) == (1200, 80.0)
  expect kitchen.pans[1].soup == Tally() and not kitchen.has_caught_soup()
  expect kitchen.ledger() == ledger
  expect taste(spoonful(kitchen.pans[0].soup), 80.0).words == "Beet. Some saffron and rivet."
}

test "tipped heats average by number of drops, whichever pans are empty" {
  drops = [each(0, 1000), each(0, 300), each(0, 1), each(0, 150), each(0, 40)]
  heats = [90.0, 30.0, 100.0, 55.0, 20.0]
  var kitchen = with_soups(List.filled_by(5, at => (Tally.from([(:leek, drops[at])]), heats[at])))
  kitchen.tip_back()
  var warmth = 0.0
  for at in 0..5 { warmth += F64(drops[at]) * heats[at] }
  expected = if drops.sum() == 0 { 90.0 } else { warmth / F64(drops.sum()) }
  expect kitchen.pans[0].heat.is_near(expected, 0.000001)
}

test "what's tipped back and doesn't fit goes over the rim" {
  var kitchen =
    with_soups([(Tally.from([(:beet, 1700)]), 60.0), (Tally.from([(:beet, 300)]), 60.0)])
  kitchen.tip_back()
  kitchen.advance()
  expect (kitchen.pans[0].soup.total(), kitchen.ledger().falling) == (1800, 200)
  run(edit kitchen, 5)
  expect (kitchen.pans[0].soup.total(), kitchen.ledger().on_paper) == (1800, 200)
}

// Sound, cool pans with these soups are tipped after some ticks, and then one more passes.
fn tipped_after(ticks: Int, soups: [Tally]) -> Kitchen {
  var kitchen = with_soups(soups.map(soup => (soup, 20.0)))
  for _ in 0..ticks { kitchen.advance() }
  kitchen.tip_back()
  kitchen.advance()
  kitchen
}

fn tomato(drops: Size) -> Tally { Tally.from([(:tomato, drops)]) }

test "an overflow after tipping takes a fair share of each stuff, whenever it's tipped" {
  (in_skillet, kept) = each(
    (200, Tally.from([(:beet, 810), (:saffron, 540), (:tomato, 450)])),
    (0, Tally.from([(:beet, 900), (:saffron, 600), (:tomato, 300)])),
  )
  soup = Tally.from([(:beet, 900), (:saffron, 600)])
  kitchen = tipped_after(each(0, 20, 40, 60), [soup, tomato(300), tomato(in_skillet)])
  expect kitchen.pans[0].soup == kept and kitchen.ledger().falling == in_skillet
}

test "a fair share can spill the only drop of a stuff" {
  soup = Tally.from([(:beet, 1799), (:rivet, 1)])
  var kitchen = with_soups([(soup, 20.0), (tomato(320), 20.0)])
  kitchen.tip_back()
  expect kitchen.pans[0].soup == Tally.from([(:beet, 1528), (:tomato, 272)])
  expect kitchen.ledger().falling == 320
}

test "four full pans of tomato leave him some of everything that he brought" {
  soups = [Tally.from(jobs[0].recipe)] + Model.all[1..].map(model => tomato(model.capacity))
  var kitchen = tipped_after(each(0, 20, 40), soups)
  soup = copy kitchen.pans[0].soup
  expect soup.total() == 1800
  for (stuff, least) in [
    (Stuff.leek, 339),
    (:water, 88),
    (:beet, 236),
    (:saffron, 236),
    (:spinach, 177),
    (:tomato, 722),
  ] {
    expect least <= soup.of(stuff) <= least + 1
  }

  run(edit kitchen, 5)
  expect kitchen.pans[0].soup == soup and kitchen.ledger().falling == 0
}
