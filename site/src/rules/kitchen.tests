import ./helpers { empty_kitchen, fully_hung, leaking_at, run }
import ./job { jobs }
import ./room { Happening }

fn Kitchen.has_seen(self, what: Happening) -> Bool {
  @room.reports.any(report => report.what == what)
}

// In a pan, on the paper, gone as steam, and on the way down.
fn ledger_after_a_minute(job: Size) -> [Int; 4] {
  var kitchen = Kitchen(jobs[job])
  run(edit kitchen, 60)
  ledger = kitchen.ledger()
  [ledger.in_pans, ledger.on_paper, ledger.as_steam, ledger.falling]
}

test ledger_after_a_minute {
  0 => [831, 545, 75, 9]
  1 => [688, 708, 70, 14]
  2 => [595, 805, 90, 14]
  3 => [525, 952, 76, 17]
}

test "each drop that's counted on the paper is reported as a stain of the same stuff" {
  var kitchen = Kitchen(jobs[0])
  run(edit kitchen, 30)
  reports = kitchen.take_reports()
  expect kitchen.ledger().on_paper > 200
  for stuff in Stuff.all {
    expect reports.count(report => report.what == :stained(stuff)) == kitchen.room.paper.of(stuff)
  }

  expect kitchen.take_reports().is_empty()
}

type Step = Int where 0 <= it <= 90

test "a pan is hung under a leak, and a hole in that one feeds the next" {
  var kitchen = leaking_at([22])
  expect kitchen.hang_pan()
  run(edit kitchen, 20)
  milk_pan = kitchen.pans[1].vessel
  for _ in 0..40 { kitchen.pour(:saffron, milk_pan.at) }
  kitchen.punch(Point(milk_pan.at.x, milk_pan.floor()))
  expect kitchen.hang_pan()
  run(edit kitchen, 40)
  expect kitchen.pans[2].soup.of(:beet) > 0 and kitchen.pans[2].soup.of(:saffron) > 0
  expect kitchen.ledger().on_paper == 0
}

test "there are four pans to spare, and room for them all" {
  var kitchen = fully_hung(Kitchen(jobs[each(0..jobs.size)]))
  expect not kitchen.hang_pan()
}

type PanNumber = Int where 0 <= it < 5

const in_the_soup = Point { x: 420.0, y: 280.0 }

test "a newly hung pan keeps a drop that it's hung around" {
  var kitchen = empty_kitchen()
  kitchen.pour(:tomato, fully_hung(empty_kitchen()).pans[1].vessel.at + Point(0.0, 40.0))
  expect kitchen.hang_pan()
  run(edit kitchen, 1)
  expect kitchen.pans[1].soup == Tally.from([(:tomato, 1)])
}

// Sound pans, each with a soup at some heat. The first is the saucepan.
fn with_soups(soups: [(Tally, F64)]) -> Kitchen {
  var kitchen = empty_kitchen()
  for index, (soup, heat) in soups {
    if index > 0 { expect kitchen.hang_pan() }
    kitchen.pans[index].soup = soup
    kitchen.pans[index].heat = heat
    kitchen.poured.add_all(soup)
  }

  kitchen
}
