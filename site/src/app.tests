import test_tabs
import ./helpers { bare_paper, color_on, open_workshop }
import ./rules/job { jobs }
import ./rules/kitchen { Kitchen }

with test_tabs

test "the page opens on a painting of where the first drips fell" {
  tab = open_workshop()
  var kitchen = Kitchen(jobs[0])
  for _ in 0..120 { kitchen.advance() }
  stains =
    kitchen.take_reports().filter(report => report.what is :stained(stuff) and stuff != :water)
  expect stains.size > 3
  for stain in stains {
    expect color_on(tab, "#wash", stain.at.x, stain.at.y) != bare_paper
  }

  expect color_on(tab, "#wash", 450.0, 80.0) == bare_paper
}
