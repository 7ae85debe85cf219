// The sheet of paper in the middle of the page, and the loop that keeps it moving.
import browser
import ./drawing/ink { Pen }
import ./drawing/scene
import ./drawing/wisps { Wisps }
import ./easel
import ./gestures
import ./painting/wash { cells_across }
import ./rules/lunch { Lunch }
import ./workshop

// Turns frames, which come at any rate, into steady beats. Times are in milliseconds.
type Metronome { period: F64, owed: F64 = 0.0 }

fn Metronome.beats(edit self, elapsed: F64) -> Int {
  @owed += elapsed
  beats = max((@owed / @period).round(), 0.0)
  @owed -= beats * @period
  beats.to_int_clamped()
}

fn run(pen: Pen, grain_pen: Pen) {
  var kitchen_clock = Metronome { period: 1000.0 / 60.0 }
  var paint_clock = Metronome { period: 1000.0 / 30.0 }
  var wisps = Wisps()
  var last_frame = await Window.next_frame()
  loop {
    now = await Window.next_frame()

    // A hidden tab gets no frames, and the soup waits for it.
    elapsed = if workshop.is_still { 0.0 } else { min(now - last_frame, 250.0) }
    last_frame = now
    for report in workshop.advance(kitchen_clock.beats(elapsed)) {
      if report.what is :stained(stuff) { easel.stain(grain_pen, stuff, report.at) }
      wisps.notice(report, workshop.kitchen.room.tick)
    }

    if paint_clock.beats(elapsed) > 0 { easel.let_time_pass() }
    scene.clear(pen)
    scene.draw(pen, workshop.kitchen, workshop.lunch else Lunch(), workshop.hand.at)
    wisps.draw(pen, workshop.kitchen.room.tick)
    if gestures.shows_hand and not workshop.is_handed_back {
      scene.draw_hand(pen, workshop.hand, workshop.kitchen)
    }
  }
}

fn pen_of(canvas: HTMLCanvasElement) -> Pen {
  canvas.get_context("2d") else panic("these canvases are only ever drawn on in 2D")
}

pub view Sheet() {
  task animate {
    restart on workshop.sheet_number

    await next_draw()
    grain_pen = pen_of(document.element("canvas#grain"))
    easel.lay_sheet(pen_of(document.element("canvas#wash")), grain_pen)
    await run(pen_of(document.element("canvas#scene")), grain_pen)
  }

  task paint {
    await next_draw()
    await easel.paint(pen_of(document.element("canvas#wash")))
  }

  <div class="sheet">
    <canvas id="wash" width={cells_across} height={cells_across} aria-hidden="true"></canvas>
    <canvas id="grain" width="1800" height="1800" aria-hidden="true"></canvas>
    <canvas
      id="scene"
      role="application"
      tabindex="0"
      aria-label="The workshop. The arrow keys move your hand. Tap Space to dab, or hold it to pour."
      on.pointerdown={gestures.pointer_pressed(event)}
      on.pointermove={gestures.pointer_moved(event)}
      on.pointerup={gestures.pointer_lifted(event)}
      on.pointercancel={gestures.pointer_lost(event)}
      on.pointerleave={gestures.pointer_lost(event)}
      on.keydown={gestures.key_pressed(event)}
      on.keyup={gestures.key_lifted(event)}
      on.blur={gestures.interrupt()}
      on.contextmenu={event.prevent_default()}
    ></canvas>
    <div aria-live="polite">
      if workshop.lunch is some(lunch) and lunch.verdict is some(verdict) {
        <div class="speech" class.lengthy={verdict.words.size + verdict.aside.words.size > 100}>
          <small>"From the {lunch.pan.noun}"</small>
          <strong>"“{verdict.words}”"</strong>
          <span>{verdict.aside.words}</span>
        </div>
      }
    </div>
    if workshop.stage is :watched(watch) {
      <div class="speech countdown" role="timer">
        <small>"I am watching."</small>
        <strong>{watch.seconds_left().with_noun("second", "seconds")}</strong>
      </div>
    }
    if easel.are_paints_late {
      <p class="late" role="alert">
        <b>"The paints haven't arrived."</b>
        if workshop.stage is :billed(_) { <span>"The receipt is waiting for them."</span> }
      </p>
    }
    <p class="caption" role="status">{workshop.caption}</p>
  </div>
}
