// Things that rise and fade: a curl of steam for each drop that boils, and the noises things make.
import browser
import ../rules/noise { jitter }
import ../rules/point { Point }
import ../rules/room { Happening, Report }
import ./ink { Pen }

const lifetime = 90

type Wisp { word: Text?, at: Point, born: Int }

pub type Wisps { all: List<Wisp> }

pub fn Wisps.new() -> Wisps { Wisps { all: [] } }

fn noise_of(what: Happening) -> Text? {
  match what {
    :punched => "tonk"
    :refused(_, :too_wet) => "skitter"
    :refused(_, :too_cold) => "too cool"
    :ignited => "whumph"
    :failed(:cheese, _) => "twang"
    :failed(:rivet, _) => "plink"
    :failed(_, _) => "plop"
    else => none
  }
}

pub fn Wisps.notice(edit self, report: Report, tick: Int) {
  word = noise_of(report.what)
  is_fresh_noise =
    word is not none and not @all.any(wisp => wisp.word == word and wisp.at == report.at)
  if is_fresh_noise or report.what is :boiled | :hissed {
    @all.push(Wisp { word, at: report.at, born: tick })
  }
}

pub fn Wisps.draw(edit self, pen: Pen, tick: Int) {
  @all.retain(wisp => tick - wisp.born < lifetime)
  for wisp in @all {
    age = F64(tick - wisp.born) / F64(lifetime)
    pen.global_alpha = 1.0 - age * age
    if wisp.word is some(word) {
      draw_word(pen, word, (wisp.at + Point(0.0, 52.0 - 18.0 * age)).on_sheet(50.0))
    } else {
      draw_steam(pen, wisp.at + Point(26.0 * jitter(wisp.born, 50), -85.0) * age, age)
    }
  }

  pen.global_alpha = 1
}

fn draw_word(pen: Pen, word: Str, at: Point) {
  pen.font = "italic bold 25px {ink.typeface}"
  pen.text_align = :center
  pen.stroke_style = ink.linen
  pen.line_width = 6
  pen.stroke_text(word, at.x, at.y)
  pen.fill_style = ink.ink
  pen.fill_text(word, at.x, at.y)
}

fn draw_steam(pen: Pen, at: Point, age: F64) {
  ink.trace_line(pen, List.filled_by(12, step => {
    at + Point(
      (F64(step) * 0.6 - age * 6.0).sin() * (3.0 + 7.0 * age),
      -F64(step) * (2.0 + 2.5 * age),
    )
  }))

  ink.stroke(pen, "rgb(120 130 145 / 0.3)", 7.0 + 6.0 * age)
  ink.stroke(pen, "rgb(255 255 255 / 0.85)", 4.0 + 6.0 * age)
}
