import json { Json }
import test_tabs { BrowserTab, css, open_tab }
import ./rules/beetle { Beetle, Design }
import ./rules/cabinet { Specimen }
import ./rules/founders { founders }
import ./rules/motor { Motor }
import ./rules/nest { Nest }

// With the clock stopped, a test can count every tick.
pub fn open_paused(address: Str = "/") -> BrowserTab {
  tab = open_tab(address)
  tab.click("Pause")
  tab
}

pub fn text_of(tab: BrowserTab, selector: Str) -> Text { tab.texts(css(selector)).join(" | ") }

pub fn tick_of(tab: BrowserTab) -> Int {
  text_of(tab, ".counter b").replace(",", "").to_int() else panic("the counter has no number")
}

pub fn tick_times(tab: BrowserTab, count: Int) {
  for _ in 0..count { tab.click("One tick") }
}

pub fn click_all(tab: BrowserTab, labels: [Str]) {
  for label in labels { tab.click(label) }
}

pub fn saved_nest(tab: BrowserTab) -> Nest {
  saved = tab.stored(:local, "nest") else panic("nothing has been saved")
  json.try_decode<Nest>(saved) else panic("the saved nest can't be read")
}

pub fn saved_ticks(tab: BrowserTab) -> List<Int> {
  saved_nest(tab).beetles.map(beetle => Int(beetle.motor.ticks))
}

// A nest as it's saved. Only the rules can build a Nest, but a test can write any of these.
data Save is Json { beetles: List<Beetle>, specimens: List<Specimen>, next_id: Int }

// Replaces the saved nest with one of just these, as another tab's save would.
pub fn store_nest(tab: BrowserTab, beetles: [Beetle], specimens: [Specimen] = []) {
  last_id = beetles.map(beetle => beetle.id).max() else panic("a nest has beetles")
  tab.store(:local, "nest", json.encode(Save { beetles, specimens, next_id: last_id + 1 }))
}

// Replaces the whole nest with two beetles of this design, on this tick. Probe is on the bench.
pub fn store_probes(tab: BrowserTab, design: Design, ticks: Int) {
  probe = Beetle { id: 1, name: "Probe", design, origin: :stray, motor: Motor { ticks } }
  store_nest(tab, [probe, Beetle { ..probe, id: 2, name: "Spare" }])
  expect text_of(tab, ".notes h2") == "Probe" and tick_of(tab) == ticks
}

// Replaces the whole nest with a new one, in which this founder has this motor.
pub fn store_founders(tab: BrowserTab, founder: Beetle, motor: Motor) {
  store_nest(tab, founders()
    .map(it => if it.id == founder.id { Beetle { ..it, motor } } else { it }))
}

// The tick that the notes give for the next flourish, or none if they say "Never".
pub fn stated_flourish(tab: BrowserTab) -> Int? {
  stated = text_of(tab, ".flourish h3").replace(",", "")
  if stated == "Next flourish Never" { return none }
  stated.replace("Next flourish Tick ", "").to_int() else panic("{stated} has no tick")
}
