// What a receipt says. It's all words and figures, so it reads the same if the rules ever change.
import json { Json }
import ./notes { chief_ingredients, hole_names }
import ./rules/aside { Mood }
import ./rules/bill { Bill, bill_for, holes_of, price_of_a_hole }
import ./rules/job { Job }
import ./rules/pan { Pan }
import ./rules/spoon { spoonful }
import ./rules/tally { Tally }
import ./rules/verdict { taste }
import ./rules/watch { Watch }

pub data HoleLine { key place: Text, patch: Text, is_his: Bool, has_held: Bool }
pub data BillLine { key words: Text, pence: Int }

// `job_number` counts from 0. `remark` says why, if the total isn't the sum of the lines.
pub data Receipt {
  job_number: Size,
  soup: Text,
  holes: List<HoleLine>,
  returned: Text,
  verdict: Text,
  aside: Text,
  lines: List<BillLine>,
  remark: Text?,
  total: Int,
}

pub Receipt is Json

pub fn Receipt.heading(self) -> Text { "Saucepan No. {@job_number + 1}, of {@soup}" }

pub fn receipt_for(job_number: Size, job: Job, saucepan: Pan, watch: Watch) -> Receipt {
  brought = Tally.from(job.recipe)
  verdict = taste(spoonful(saucepan.soup), saucepan.heat)
  holes = holes_of(saucepan, job, watch)
  bill = bill_for(holes, brought, saucepan.soup, verdict.aside.mood)
  names = hole_names(saucepan)
  lines = lines_of(bill)
  Receipt {
    job_number,
    soup: chief_ingredients(brought),
    holes: holes.map(hole => HoleLine {
      place: names[hole.spot],
      patch: saucepan.spots[hole.spot].patch?.material.name else "no patch",
      is_his: hole.is_his,
      has_held: hole.has_held,
    }),
    returned: "{bill.returned.with_commas()} of {bill.brought.with_commas()} drops",
    verdict: verdict.words,
    aside: verdict.aside.words,
    remark: remark_on(lines, verdict.aside.mood),
    lines,
    total: bill.total,
  }
}

fn lines_of(bill: Bill) -> List<BillLine> {
  [
    BillLine {
      words: "To mending {bill.mended.with_noun("hole", "holes")}",
      pence: bill.mended * price_of_a_hole,
    },
    BillLine {
      words: "Less {bill.botched.with_noun("leak", "leaks")} of my own making",
      pence: -bill.botched * price_of_a_hole,
    },
    BillLine {
      words: "Less {bill.twentieths.with_noun("twentieth", "twentieths")} of the soup",
      pence: -bill.twentieths,
    },
    BillLine { words: "Tip", pence: bill.tip },
  ].filter(line => line.pence != 0)
}

fn remark_on(lines: [BillLine], mood: Mood) -> Text? {
  if mood == :appalled { return "He is appalled by the soup, and pays nothing." }
  if lines.sum(line => line.pence) < 0 { return "The tinker does not give refunds." }
  none
}

pub fn in_pence(pence: Int) -> Text {
  "{if pence < 0 { "−" } else { "" }}{pence.abs().with_commas()}d"
}
