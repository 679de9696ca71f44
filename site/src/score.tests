import test_tabs { BrowserTab, css }
import ./rules/helpers { many_pegged }
import ./tab_helpers { open_paused, store_probes, tick_times }

with test_tabs

// The ticks from `from` up to `to` that have this mark.
fn marked(tab: BrowserTab, mark: Str, from: Int, to: Int) -> List<Int> {
  ticks = List.filled_by(to - from, at => from + at)
  ticks.filter(tick => tab.count(css(".beat[data-tick='{tick}'] {mark}")) == 1)
}

test "the score gives each wheel's rate, and its count so far" {
  tab = open_paused()
  expect tab.texts(css(".score .rate")) == [
    "2 in every 10 ticks",
    "2 in every 14 ticks, by 150°",
    "2 in every 19 ticks",
    "1 in every 23 ticks",
  ]

  // 300 ticks is 30 turns of the first wheel, and 21 and 6 teeth, 15 and 15, and 13 and 1 of the
  // rest.
  expect tab.texts(css(".score .total")) == ["×60", "×43", "×32", "×13"]
  tick_times(tab, 8)
  expect tab.texts(css(".score .total")) == ["×62", "×44", "×33", "×13"]
}

test "the score marks each action that's coming" {
  tab = open_paused()
  expect marked(tab, ".job-step", 300, 330) == [302, 308, 312, 318, 322, 328]
  expect marked(tab, ".job-step.ruby", 300, 330) == [302, 312, 322]
  expect marked(tab, ".job-turn", 300, 330) == [308, 313, 322, 327]
  expect marked(tab, ".job-blink", 300, 330) == [308, 311, 327]
  expect marked(tab, ".job-wings", 300, 370) == [316, 339, 362]
  expect marked(tab, ".flourish", 300, 370) == [362]
}

test "the score is still in time after half a trillion ticks" {
  // Wheels of 6, 9, 7 and 8 teeth all start over every 504 ticks.
  (tab, start) = (open_paused(), 504 * 999_999_937)
  store_probes(tab, many_pegged(), start)
  marks = [
    ".job-step", ".job-step.ruby", ".job-turn", ".job-blink", ".job-wings", ".job-wings.ruby",
    ".flourish",
  ]
  found = marks.map(mark => marked(tab, mark, start + 13, start + 25).map(tick => tick - start))
  expect found == [
    [13, 16, 17, 19, 22, 23],
    [16, 22],
    [16, 18, 20],
    [14, 21],
    [14, 16, 19, 22, 24],
    [14, 22],
    [22],
  ]
}

test "the tick that's now is under the playhead" {
  tab = open_paused()
  tick_times(tab, 2)
  (mark, playhead) = (css(".beat[data-tick='302'] .mark"), css(".playhead"))
  (inner, outer) = (tab.bounding_box(mark), tab.bounding_box(playhead))
  expect (inner.x + inner.width / 2.0 - outer.x - outer.width / 2.0).abs() < 1.0
}

test "the score tells left turns from right ones" {
  tab = open_paused()
  tab.click("Bramble")
  expect marked(tab, ".job-turn", 90, 100) == [93, 94, 97, 98]
  expect marked(tab, ".job-turn.left", 90, 100) == [93, 94, 97]
}
