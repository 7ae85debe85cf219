import ./helpers { Spare, empty_kitchen, leaking_at, under_the_hole, wall_hole }
import ./job { jobs }

const bare_paper = Point { x: 200.0, y: 700.0 }

fn wait(ticks: Int, edit hand: Hand, edit kitchen: Kitchen) {
  for _ in 0..ticks {
    hand.advance(edit kitchen)
    kitchen.advance()
  }
}

test "a tap dabs, and a hold pours without dabbing too" {
  (ticks, drops) = each((0, 4), (15, 4), (16, 4), (60, 48))
  var kitchen = Kitchen(jobs[0]), hand = Hand(:supply(:tomato), bare_paper)
  hand.press_down(edit kitchen)
  wait(ticks, edit hand, edit kitchen)
  hand.lift(edit kitchen)
  hand.lift(edit kitchen)
  expect kitchen.poured.of(:tomato) == drops
}

test "an interrupted tap leaves nothing" {
  var kitchen = Kitchen(jobs[0]), hand = Hand(:supply(:tomato), bare_paper)
  hand.press_down(edit kitchen)
  hand.let_go()
  wait(60, edit hand, edit kitchen)
  hand.lift(edit kitchen)
  expect kitchen.poured.of(:tomato) == 0
}

test "the tongs carry what they took hold of, until they're lifted" {
  var kitchen = Kitchen(jobs[0]), hand = Hand(:tongs, Point(460.0, 430.0))
  hand.press_down(edit kitchen)
  hand.move_to(bare_paper, edit kitchen)
  hand.lift(edit kitchen)
  hand.move_to(Point(700.0, 700.0), edit kitchen)
  expect kitchen.fire.at == Point(190.0, 690.0)
}

test "the tongs move the pan that they took hold of, and no other" {
  var kitchen = Kitchen(jobs[0])
  expect kitchen.hang_pan()
  var hand = Hand(:tongs, kitchen.pans[1].vessel.at + Point(0.0, 50.0))
  hand.press_down(edit kitchen)
  hand.move_to(bare_paper, edit kitchen)
  expect kitchen.pans.map(pan => pan.vessel.at) == [Point(450.0, 150.0), Point(200.0, 650.0)]
}

test "the tongs keep their pan while another comes and goes, and lose one that's taken down" {
  (gone, rim) = each((Model.milk_pan, Point(200.0, 650.0)), (Model.skillet, Point(450.0, 650.0)))
  var kitchen = empty_kitchen()
  for _ in 0..2 { expect kitchen.hang_pan() }
  var hand = Hand(:tongs, Point(450.0, 680.0))
  hand.press_down(edit kitchen)
  kitchen.take_down(gone)
  hand.let_go_of(gone)
  hand.move_to(Point(180.0, 680.0), edit kitchen)
  expect kitchen.hang_pan()
  hand.move_to(Point(200.0, 680.0), edit kitchen)
  expect kitchen.pans[2].vessel.at == rim
}

test "the tongs can lift the saucepan by its middle" {
  var kitchen = Kitchen(jobs[0]), hand = Hand(:tongs, Point(450.0, 200.0))
  hand.press_down(edit kitchen)
  hand.move_to(Point(470.0, 200.0), edit kitchen)
  expect kitchen.pans[0].vessel.at == Point(470.0, 150.0)
}

// The tongs have hold of a sound saucepan of beet, which has been on the fire for two seconds.
fn gripping_beet_pan() -> (Hand, Kitchen) {
  var kitchen = leaking_at([])
  var hand = Hand(:tongs, Point(450.0, 200.0))
  wait(2 * 60, edit hand, edit kitchen)
  hand.press_down(edit kitchen)
  (hand, kitchen)
}

// Drags it to the right, and counts the drops that are on the paper ten seconds later.
fn spilled_by_drag(steps: Int, stride: F64, is_paused: Bool) -> Int {
  var (hand, kitchen) = gripping_beet_pan()
  for _ in 0..steps {
    hand.move_to(hand.at + Point(stride, 0.0), edit kitchen, is_paused: is_paused)
    if not is_paused { wait(1, edit hand, edit kitchen) }
  }

  expect kitchen.pans[0].vessel.at.x == 450.0 + F64(steps) * stride
  wait(10 * 60, edit hand, edit kitchen)
  kitchen.ledger().on_paper
}

test spilled_by_drag {
  100, 2.0, true  => 0
  5, 40.0, true   => 0
  100, 2.0, false => 0
  5, 40.0, false  => 18
}

test "rocking that began before a pause goes on after it, though the pan was moved meanwhile" {
  var (hand, kitchen) = gripping_beet_pan()
  for _ in 0..5 {
    hand.move_to(hand.at + Point(40.0, 0.0), edit kitchen)
    wait(1, edit hand, edit kitchen)
  }

  for stride in [-200.0, 100.0, 100.0] {
    hand.move_to(hand.at + Point(stride, 0.0), edit kitchen, is_paused: true)
  }

  wait(10 * 60, edit hand, edit kitchen)
  expect kitchen.ledger().on_paper == 18
}

// Five sound pans. The milk pan is close under the saucepan, and the fire is close beside it.
fn crowded_kitchen() -> Kitchen {
  var kitchen = empty_kitchen()
  kitchen.move_fire(Point(628.0, 420.0))
  expect kitchen.hang_pan()
  kitchen.move_pan(1, Point(450.0, 368.0))
  while kitchen.hang_pan() {}
  kitchen
}

test "the punch that's inside the milk pan doesn't hole the saucepan above it" {
  var kitchen = crowded_kitchen(), hand = Hand(:punch, Point(450.0, 374.0))
  hand.press_down(edit kitchen)
  expect kitchen.pans.map(pan => pan.open_holes()) == [0, 1, 0, 0, 0]
}

test "from anywhere inside a pan, the punch and the tongs go for that pan" {
  kitchen = crowded_kitchen()
  for index, pan in kitchen.pans {
    for across in 1..pan.vessel.model.across * 20 by 7 {
      for down in 1..pan.vessel.model.down * 20 by 7 {
        at = Point(pan.vessel.left() + F64(across), pan.vessel.at.y + F64(down))
        expect Hand(:punch, at).target(kitchen)?.pan == some(index)
        expect grip_at(at, kitchen) == some(:pan(pan.vessel.model, pan.vessel.at - at))
      }
    }
  }
}

test "a touch of the blowlamp lets solder take, and a long blast melts it" {
  var kitchen = Kitchen(jobs[0])
  var hand = Hand(:blowlamp, kitchen.pans[0].spots[wall_hole].face())
  hand.press_down(edit kitchen)
  wait(20, edit hand, edit kitchen)
  kitchen.dab(:solder, hand.at)
  expect kitchen.pans[0].open_holes() == 3
  wait(5 * 60, edit hand, edit kitchen)
  expect kitchen.take_reports().any(report => report.what == :failed(:solder, :heat))
}

test "the bellows keep the fire roaring while they're held" {
  var kitchen = Kitchen(jobs[0]), hand = Hand(:bellows, bare_paper)
  hand.press_down(edit kitchen)
  wait(10 * 60, edit hand, edit kitchen)
  expect kitchen.fire.strength > 1.3
}

// Most of these places are on or near a pan.
type Step = Int where 0 <= it <= 20
type Move = pick_up(Item) | go(across: Step, down: Step) | press | lift | hang | take_down(Spare)

fn play(moves: [Move]) -> Kitchen {
  var kitchen = Kitchen(jobs[0]), hand = Hand(:supply(:dough), under_the_hole)
  for move in moves {
    match move {
      :pick_up(item) => hand = Hand(item, hand.at)
      :go(across, down) =>
        hand.move_to(Point(250.0, 130.0) + Point(F64(across), F64(down)) * 20.0, edit kitchen)
      :press => hand.press_down(edit kitchen)
      :lift => hand.lift(edit kitchen)
      :hang => _ = kitchen.hang_pan()
      :take_down(model) => if kitchen.is_hanging(model) {
        kitchen.take_down(model)
        hand.let_go_of(model)
      }
    }

    wait(25, edit hand, edit kitchen)
  }

  kitchen
}

test "the same moves have the same end, in which no two pans overlap" (moves: List<Move>) {
  kitchen = play(moves)
  expect kitchen == play(moves)
  for pan in kitchen.pans {
    expect kitchen.pans.count(other => other.vessel.crowds(pan.vessel)) == 1
  }
}
