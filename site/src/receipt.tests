import ./rules/hand { Item }
import ./rules/helpers {
  beet_job, dripping_beet_pan, floor_hole, inside_the_hole, leaking_at, run, solder,
  soldered_beet_pan, tap, under_the_hole, watch_over,
}
import ./rules/kitchen { Kitchen }
import ./rules/lunch { Lunch }
import ./rules/point { Point }

// This is just outside the floor, well to the right of his hole.
const under_sound_tin = Point { x: 560.0, y: 318.0 }

fn handed_back(take kitchen: Kitchen) -> Receipt {
  watch = watch_over(edit kitchen)
  receipt_for(0, beet_job([floor_hole]), kitchen.pans[0], watch)
}

fn Receipt.bill(self) -> List<Text> { @lines.map(line => "{line.words}: {in_pence(line.pence)}") }

test "a soldered hole earns sixpence and a tip" {
  expect handed_back(soldered_beet_pan()) == Receipt {
    job_number: 0,
    soup: "beet",
    holes: [HoleLine { place: "Mid floor", patch: "solder", is_his: true, has_held: true }],
    returned: "1,385 of 1,400 drops",
    verdict: "Beet.",
    aside: "Very nearly borscht.",
    lines: [BillLine { words: "To mending 1 hole", pence: 6 }, BillLine { words: "Tip", pence: 3 }],
    remark: none,
    total: 9,
  }
}

test "an untouched pan pleases him just as much, and earns nothing" {
  receipt = handed_back(dripping_beet_pan())
  expect receipt.holes
    == [HoleLine { place: "Mid floor", patch: "no patch", is_his: true, has_held: false }]
  expect (receipt.returned, receipt.aside) == ("1,359 of 1,400 drops", "Very nearly borscht.")
  expect receipt.lines.is_empty() and receipt.total == 0
}

test "he pays for fresh cheese, but not for a hammock that gives way, or dough that was raw" {
  (stuff, seconds, patch, total) = each(
    (Item.supply(:cheese), 0, "cheese", 9),
    (Item.supply(:cheese), 28, "no patch", 0),
    (Item.supply(:dough), 0, "dough", 0),
  )
  var kitchen = dripping_beet_pan()
  tap(edit kitchen, stuff, under_the_hole)
  run(edit kitchen, seconds)
  receipt = handed_back(kitchen)
  expect (receipt.holes[0].patch, receipt.holes[0].has_held) == (patch, total > 0)
  expect receipt.total == total
}

test "a rivet in the soup costs the tip" {
  var kitchen = soldered_beet_pan()
  tap(edit kitchen, :supply(:rivet), inside_the_hole)
  receipt = handed_back(kitchen)
  expect (receipt.verdict, receipt.total) == ("Beet. Some rivet.", 6)
  expect receipt.bill() == ["To mending 1 hole: 6d"]
}

test "pitch in the soup costs everything, though the hole held, and the receipt says why" {
  var kitchen = soldered_beet_pan()
  tap(edit kitchen, :supply(:pitch), inside_the_hole)
  receipt = handed_back(kitchen)
  expect (receipt.aside, receipt.holes[0].has_held, receipt.total)
    == ("It tastes of boats.", true, 0)
  expect receipt.remark == "He is appalled by the soup, and pays nothing."
}

test "a hole of the tinker's own costs sixpence if it leaks, and earns nothing if it's mended" {
  var kitchen = soldered_beet_pan()
  tap(edit kitchen, :punch, under_sound_tin)
  leaking = handed_back(kitchen)
  expect leaking.holes[1]
    == HoleLine { place: "Right floor", patch: "no patch", is_his: false, has_held: false }
  expect leaking.bill() == ["To mending 1 hole: 6d", "Less 1 leak of my own making: −6d"]
  expect (leaking.total, leaking.remark) == (0, none)
  solder(edit kitchen, under_sound_tin)
  mended = handed_back(kitchen)
  expect mended.bill() == ["To mending 1 hole: 6d", "Tip: 3d"] and mended.total == 9
}

test "each hole's line has its own name and patch, though fresh holes have renumbered his" {
  var kitchen = soldered_beet_pan()
  for at in [Point(380.0, 318.0), Point(400.0, 318.0)] { tap(edit kitchen, :punch, at) }
  tap(edit kitchen, :supply(:cheese), Point(370.0, 318.0))
  expect handed_back(kitchen).holes == [
    HoleLine { place: "Left floor", patch: "cheese", is_his: false, has_held: true },
    HoleLine { place: "Mid floor 1", patch: "no patch", is_his: false, has_held: false },
    HoleLine { place: "Mid floor 2", patch: "solder", is_his: true, has_held: true },
  ]
}

test "a bill that comes to less than nothing says why it's nothing" {
  var kitchen = dripping_beet_pan()
  run(edit kitchen, 40)
  receipt = handed_back(kitchen)
  expect receipt.bill() == ["Less 2 twentieths of the soup: −2d"]
  expect (receipt.total, receipt.remark) == (0, some("The tinker does not give refunds."))
}

test "a patch on sound tin, or a hole in another pan, isn't on the receipt" {
  var kitchen = soldered_beet_pan()
  tap(edit kitchen, :supply(:dough), under_sound_tin)
  expect kitchen.hang_pan()
  tap(edit kitchen, :punch, kitchen.pans[1].spots[8].at)
  expect kitchen.pans[1].open_holes() == 1
  receipt = handed_back(kitchen)
  expect receipt.holes.map(hole => hole.place) == ["Mid floor"] and receipt.total == 9
}

test "with the milk pan taken down, he tastes the skillet, and its soup is tipped back" {
  var kitchen = leaking_at([]), lunch = Lunch(), heard = List<Text>()
  for _ in 0..2 { expect kitchen.hang_pan() }
  kitchen.take_down(:milk_pan)
  for _ in 0..100 { kitchen.pour(:saffron, Point(450.0, 680.0)) }
  run(edit kitchen, 3)
  while not lunch.is_over() {
    was_silent = lunch.verdict is none
    kitchen.advance()
    lunch.advance(kitchen.pans)
    if was_silent and lunch.verdict is some(said) { heard.push("{lunch.pan.noun}: {said.words}") }
  }

  expect heard == ["saucepan: Beet.", "skillet: Saffron."]
  kitchen.tip_back()
  expect handed_back(kitchen).verdict == "Beet. Some saffron."
}
