import ./point { Point }
import ./stuff { Stuff }
import ./vessel { Vessel }

const soups: List<Stuff> = [:leek, :beet, :saffron, :spinach, :cabbage]
const verdicts: List<Text> = ["Leek.", "Beet.", "Saffron.", "Spinach.", "Blue cabbage."]

// Each pan has a soup of its own or is empty, and every other one is hot.
fn pans_with(has_soup: [Bool]) -> List<Pan> {
  List.filled_by(has_soup.size, index => {
    soup = Tally.from([(soups[index], if has_soup[index] { 1 } else { 0 })])
    pan = Pan(Vessel { model: Model.all[index], at: Point {} }, soup)
    Pan { ..pan, heat: if index % 2 == 0 { 90.0 } else { 20.0 } }
  })
}

// Each thing that he says, with the pan that he says it of.
fn heard_at_lunch(pans: [Pan]) -> List<(Int, Verdict)> {
  var lunch = Lunch(), heard = List<(Int, Verdict)>()
  for _ in 0..60 * 60 {
    was_silent = lunch.verdict is none
    lunch.advance(pans)
    if was_silent and lunch.verdict is some(verdict) { heard.push((Int(lunch.pan), verdict)) }
    if lunch.is_over() { return heard }
  }

  panic("lunch took over a minute")
}

test "he tastes his saucepan, and then each other pan that isn't empty, once and in order" {
  bits = each(0..32)
  has_soup = List.filled_by(5, index => (bits >> index) % 2 == 1)
  var expected: List<(Int, Text)> = if has_soup[0] { [] } else { [(0, "Spoon.")] }
  for index in 0..5 {
    if has_soup[index] { expected.push((index, verdicts[index])) }
  }

  heard = heard_at_lunch(pans_with(has_soup))
  expect heard.map(((pan, verdict)) => (pan, verdict.words)) == expected
}

test "he goes by the heat of the pan that he dipped into" {
  heard = heard_at_lunch(pans_with([true; 5]))
  expect heard.map(((_, verdict)) => verdict.aside) == [:soup, :cold, :soup, :cold, :soup]
}

test "he tastes what fell in before he dipped, and not what fell in after" {
  (seconds, words) = each((0, "Leek. Much rivet."), (1, "Leek."))
  var pans = pans_with([true]), lunch = Lunch()
  for tick in 0..3 * 60 {
    lunch.advance(pans)
    if tick == seconds * 60 { pans[0].soup.add(:rivet, 1) }
  }

  expect lunch.verdict?.words == words
}

test "he knows each pan, though one before it isn't hanging" {
  pans = pans_with([true; 5]).filter(pan => pan.vessel.model is not :milk_pan | :mug)
  expect heard_at_lunch(pans).map(((pan, verdict)) => (pan, verdict.words))
    == [(0, "Leek."), (2, "Saffron."), (4, "Blue cabbage.")]
}

test "if his pan is taken down, at any point, he starts afresh on the next that isn't empty" {
  (ticks, gone, has_more) =
    (each(0, 50, 99, 100, 339), each(Model.milk_pan, Model.mug), each(true, false))
  pans = pans_with([true, true, false, true, has_more])
  var lunch = Lunch { pan: :mug }
  for _ in 0..ticks { lunch.advance(pans) }
  rest = lunch.without(gone, pans.filter(pan => pan.vessel.model != gone))
  if gone == :milk_pan {
    expect rest == some(lunch)
  } else {
    expect rest == if has_more { some(Lunch { pan: :basin }) } else { none }
  }
}
