import ../helpers { empty_kitchen, fully_hung, soldered_beet_pan, under_the_hole }

test "any pan can be punched, and then mended with the rag, the blowlamp and solder" {
  index = each(0..5)
  var kitchen = fully_hung(empty_kitchen())
  hole = kitchen.pans[index].spots[9].face()
  kitchen.punch(hole)
  kitchen.torch(hole, 80.0)
  kitchen.dab(:water, hole)
  kitchen.dab(:solder, hole)
  expect kitchen.pans[index].open_holes() == 1
  kitchen.wipe(hole)
  kitchen.dab(:solder, hole)
  expect kitchen.pans[index].open_holes() == 0
}

test "the punch knocks solder out" {
  var kitchen = soldered_beet_pan()
  kitchen.punch(under_the_hole)
  expect (kitchen.pans[0].soup.of(:solder), kitchen.pans[0].open_holes()) == (4, 1)
}
