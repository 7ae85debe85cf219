// The tests of the ledger, and the helpers that only the tests in kitchen/ share.
import ./helpers { empty_kitchen, run }
import ./job { jobs }
import ./room { Happening }

// Ninety steps of ten cross the sheet.
type Step = Int where 0 <= it <= 90
type PanNumber = Int where 0 <= it < 5

// This is well above the floor's hole, too far for a drop to count as a dab on it.
const in_the_soup = Point { x: 420.0, y: 280.0 }

// Sound pans, each with a soup at some heat. The first is the saucepan.
fn with_soups(soups: [(Tally, F64)]) -> Kitchen {
  var kitchen = empty_kitchen()
  for index, (soup, heat) in soups {
    if index > 0 { expect kitchen.hang_pan() }
    kitchen.pans[index].soup = soup
    kitchen.pans[index].heat = heat
    kitchen.poured.add_all(soup)
  }

  kitchen
}

fn Kitchen.has_seen(self, what: Happening) -> Bool {
  @room.reports.any(report => report.what == what)
}

// In a pan, on the paper, gone as steam, and on the way down.
fn ledger_after_a_minute(job: Size) -> [Int; 4] {
  var kitchen = Kitchen(jobs[job])
  run(edit kitchen, 60)
  ledger = kitchen.ledger()
  [ledger.in_pans, ledger.on_paper, ledger.as_steam, ledger.falling]
}

test ledger_after_a_minute {
  0 => [831, 545, 75, 9]
  1 => [688, 708, 70, 14]
  2 => [595, 805, 90, 14]
  3 => [525, 952, 76, 17]
}

test "each drop that's counted on the paper is reported as a stain of the same stuff" {
  var kitchen = Kitchen(jobs[0])
  run(edit kitchen, 30)
  reports = kitchen.take_reports()
  expect kitchen.ledger().on_paper > 200
  for stuff in Stuff.all {
    expect reports.count(report => report.what == :stained(stuff)) == kitchen.room.paper.of(stuff)
  }

  expect kitchen.take_reports().is_empty()
}
