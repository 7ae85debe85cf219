import ./helpers { watch_over }
import ./job { jobs }
import ./kitchen { Kitchen }

const his_soup = Tally.from([(:beet, 1000), (:leek, 400)])

fn his_holes(held: [Bool]) -> List<Hole> {
  List.filled_by(held.size, spot => Hole { spot, is_his: true, has_held: held[spot] })
}

test "topping up with the right thing counts, and watering it doesn't" {
  soup = Tally.from([(:beet, 700), (:leek, 500), (:water, 200)])
  expect bill_for(his_holes([true; 3]), his_soup, soup, :pleased) == Bill {
    mended: 3,
    botched: 0,
    brought: 1400,
    returned: 1100,
    twentieths: 4,
    tip: 3,
    total: 17,
  }
}

test "only a full twentieth costs a penny" {
  (beet, total) = each((931, 21), (930, 20))
  soup = Tally.from([(:beet, beet), (:leek, 400)])
  expect bill_for(his_holes([true; 3]), his_soup, soup, :pleased).total == total
}

test "the total is never below nothing" {
  bill = bill_for(his_holes([true, false, false]), his_soup, Tally.from([(:beet, 280)]), :pleased)
  expect (bill.mended, bill.twentieths, bill.tip, bill.total) == (1, 16, 0, 0)
}

test "the tip goes toward missing soup, like the rest" {
  (beet, total) = each((510, 2), (0, 0))
  soup = Tally.from([(:beet, beet), (:leek, 400)])
  expect bill_for(his_holes([true]), his_soup, soup, :pleased).total == total
}

test "a pan that came with no soup has none missing" {
  expect bill_for(his_holes([true]), Tally(), his_soup, :doubtful).total == 6
}

test "a hole that he brought is his, widened or not, and any other is the tinker's" {
  var kitchen = Kitchen(jobs[2])
  for spot in [6, 12, 12] { kitchen.punch(kitchen.pans[0].spots[spot].at) }
  watch = watch_over(edit kitchen)
  expect holes_of(kitchen.pans[0], jobs[2], watch).map(hole => hole.is_his)
    == [true, true, false, true, true, true]
}
