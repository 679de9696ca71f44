import json
import test_tabs { BrowserTab, css, open_tab }
import ./rules/beetle { Beetle, Design }
import ./rules/founders { founders }
import ./rules/motor { Motor }
import ./rules/nest { Nest }

// With the clock stopped, a test can count every tick.
pub fn open_paused(address: Str = "/") -> BrowserTab {
  tab = open_tab(address)
  tab.click("Pause")
  tab
}

pub fn text_of(tab: BrowserTab, selector: Str) -> Text { tab.texts(css(selector)).join(" | ") }

pub fn tick_of(tab: BrowserTab) -> Int {
  text_of(tab, ".counter b").replace(",", "").to_int() else panic("the counter has no number")
}

pub fn tick_times(tab: BrowserTab, count: Int) {
  for _ in 0..count { tab.click("One tick") }
}

pub fn click_all(tab: BrowserTab, labels: [Str]) {
  for label in labels { tab.click(label) }
}

pub fn saved_nest(tab: BrowserTab) -> Nest {
  saved = tab.stored(:local, "nest") else panic("nothing has been saved")
  json.try_decode<Nest>(saved) else panic("the saved nest can't be read")
}

// Puts a beetle of this design on the bench, on this tick, as another tab's save would.
pub fn put_on_bench(tab: BrowserTab, design: Design, ticks: Int) {
  beetle = Beetle { id: 1, name: "Probe", design, origin: :stray, motor: Motor { ticks } }
  beetles = json.encode([beetle, Beetle { ..beetle, id: 2, name: "Spare" }])
  tab.store(:local, "nest", `{"next_id":3,"beetles":` + beetles + "}")
  expect text_of(tab, ".notes h2") == "Probe" and tick_of(tab) == ticks
}

// Saves a new nest in which this founder has this motor, as another tab would.
pub fn set_motor(tab: BrowserTab, name: Str, motor: Motor) {
  beetles = founders().map(it => if it.name == name { Beetle { ..it, motor } } else { it })
  tab.store(:local, "nest", `{"next_id":6,"beetles":` + json.encode(beetles) + "}")
}

// The tick that the notes give for the next flourish, or none if they say "Never".
pub fn stated_flourish(tab: BrowserTab) -> Int? {
  stated = text_of(tab, ".flourish h3").replace(",", "")
  if stated == "Next flourish Never" { return none }
  stated.replace("Next flourish Tick ", "").to_int() else panic("{stated} has no tick")
}
