// The page's state, and all that a person can do to it.
import ./daybook
import ./receipt { Receipt, receipt_for }
import ./remarks { remark_on }
import ./rules/hand { Hand, Item }
import ./rules/job { Job, jobs }
import ./rules/kitchen { Kitchen }
import ./rules/lunch { Lunch }
import ./rules/point { Point }
import ./rules/room { Report }
import ./rules/tally { Tally }
import ./rules/verdict { Verdict }
import ./rules/vessel { Model }
import ./rules/watch { Watch }

// The pan has already been leaking for a while when the tinker gets to it.
const head_start_ticks = 12 * 60

const invitation = "The saucepan leaks. Try some cheese on one of its holes."

// How far the job has got. The page is `opening` until the daybook has said which job this is.
pub type Stage = opening | mending | asking | watched(Watch) | billed(Receipt)

var job_number: Size = 0
var was_mended = false

pub var stage = Stage.opening
pub var kitchen = opening_scene(0)
pub var hand = Hand(:supply(:cheese), Point(420.0, 330.0))
pub var is_paused = false
pub var is_admiring = false
pub var is_reading = false
pub var caption: Text = invitation
pub var lunch: Lunch? = none

// The verdict on each pan that was tasted at the last lunch.
pub var verdicts = Map<Model, Verdict>()

// The ledger counts what's on every sheet so far, and `painted` only what's on this one.
pub var sheet_number = 0
pub var painted = Tally()

pub live is_still = @is_paused or @is_admiring or @is_reading or @stage is :asking | :billed(_)
pub live is_handed_back = @stage is :watched(_) | :billed(_)
pub live held = @hand.item
pub live has_spare_pan = @kitchen.spare_pan() is not none

fn job(number: Size) -> Job { jobs[number % jobs.size] }

fn opening_scene(number: Size) -> Kitchen {
  var fresh = Kitchen(job(number))
  for _ in 0..head_start_ticks { fresh.advance() }
  fresh
}

task open_up {
  if await daybook.newest() is some(entry) {
    @job_number = entry.receipt.job_number + 1
    @kitchen = opening_scene(@job_number)
  }

  @stage = :mending
}

// Lets some ticks pass, and returns what has happened.
pub fn advance(ticks: Int) -> List<Report> {
  for _ in 0..ticks { tick() }
  reports = @kitchen.take_reports()
  for report in reports {
    if report.what is :stained(stuff) { @painted.add(stuff, 1) }
    if remark_on(report.what) is some(remark) { say(remark) }
  }

  notice_mending()
  reports
}

fn tick() {
  match edit @stage {
    :mending => {
      @hand.advance(edit @kitchen)
      @kitchen.advance()
      advance_lunch()
    }
    :watched(watch) => {
      watch.advance(edit @kitchen)
      if watch.is_over() {
        @stage = :billed(receipt_for(@job_number, job(@job_number), @kitchen.pans[0], watch))
        say("He tastes it, and the tinker writes out the bill.")
      }
    }
    :opening | :asking | :billed(_) => {}
  }
}

fn notice_mending() {
  is_mended = @kitchen.pans[0].open_holes() == 0 and @kitchen.pans[0].soup.liquid() > 0
  if is_mended and not @was_mended { say("Mended, with the soup in. The tinker is overjoyed.") }
  @was_mended = is_mended
}

// A caption goes after a while, since it covers a strip of the painting.
action say(remark: Text) {
  restart if running

  @caption = remark
  await sleep(8s)
  @caption = ""
}

fn advance_lunch() {
  var meal = @lunch else return
  meal.advance(@kitchen.pans)
  if meal.verdict is some(verdict) { @verdicts[meal.pan] = verdict }
  @lunch = if meal.is_over() { none } else { meal }
}

// Ringing again doesn't hurry a spoon that's already on its way.
pub fn ring_for_lunch() {
  @is_paused = false
  if @lunch is some(meal) and meal.verdict is none { return }
  @lunch = Lunch()
  @verdicts = Map()
}

pub fn pick_up(item: Item) { @hand = Hand(item, @hand.at) }
pub fn move_hand(at: Point) { @hand.move_to(at, edit @kitchen, is_paused: @is_still) }

pub fn press() {
  if @stage is not :mending { return }
  if @caption == invitation { @caption = "" }
  @hand.press_down(edit @kitchen)
}

pub fn lift() { @hand.lift(edit @kitchen) }
pub fn let_go() { @hand.let_go() }

pub fn tap(at: Point) {
  let_go()
  move_hand(at)
  press()
  lift()
}

pub fn hang_pan() {
  model = @kitchen.spare_pan() else return
  if @kitchen.hang_pan() {
    say("The {model.noun} is hung. The tongs will move it.")
  } else {
    say("There is no room for the {model.noun}.")
  }
}

pub fn take_down(model: Model) {
  @kitchen.take_down(model)
  @hand.let_go_of(model)
  if @lunch is some(meal) { @lunch = meal.without(model, @kitchen.pans) }
  _ = @verdicts.swap_remove(model)
  say("The {model.noun} is taken down.")
}

pub fn toggle_pause() { @is_paused = not @is_paused }
pub fn admire(is_looking: Bool) { @is_admiring = is_looking }
pub fn read_daybook(is_open: Bool) { @is_reading = is_open }

pub fn offer_saucepan() {
  let_go()
  @stage = :asking
}

pub fn keep_mending() { @stage = :mending }

pub fn hand_back(should_tip: Bool) {
  if should_tip { @kitchen.tip_back() }
  @stage = :watched(Watch(@kitchen.pans[0]))
  @lunch = none
  @is_paused = false
  say("He takes out his watch. The tinker may touch nothing.")
}

pub fn lay_fresh_paper() {
  @sheet_number += 1
  @painted = Tally()
}

pub fn take_next_job() {
  @job_number += 1
  @stage = :mending
  @kitchen = opening_scene(@job_number)
  @lunch = none
  @verdicts = Map()
  @is_paused = false
  say("He has brought another saucepan. It also has soup in it.")
  let_go()
  lay_fresh_paper()
}
