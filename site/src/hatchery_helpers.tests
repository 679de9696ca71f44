import test_tabs { BrowserTab, css, wait }
import ./tab_helpers { click_all, open_paused }

pub fn open_hatchery() -> BrowserTab {
  tab = open_paused()
  tab.click("Hatchery")
  tab
}

pub fn young_names(tab: BrowserTab) -> List<Text> { tab.texts(css(".clutch li h2")) }

pub fn only_young(tab: BrowserTab) -> Text {
  [name] = young_names(tab) else panic("the clutch should have just one")
  name
}

pub fn couple(tab: BrowserTab) -> List<Text> { tab.texts(css(".compartment[aria-pressed=true]")) }

pub fn picked(tab: BrowserTab) -> Int { tab.count(css(".offer [aria-pressed=true]")) }

pub fn pair_up(tab: BrowserTab, mother: Str, father: Str) {
  tab.type(css(".mother select"), mother)
  tab.type(css(".father select"), father)
}

pub fn aim_at(tab: BrowserTab, figure: Str, flourish: Str) {
  tab.type("Figure", figure)
  tab.type("Flourish", flourish)
}

pub fn aim_in(tab: BrowserTab) -> List<Text> { [tab.value("Figure"), tab.value("Flourish")] }

// The labels of the parts in this row that are neither picked nor marked as dead ends.
pub fn ways_on(tab: BrowserTab, row: Str) -> List<Text> {
  parts_in(tab, row, "[aria-pressed=false]:not([aria-description])")
}

pub fn dead_ends(tab: BrowserTab, row: Str) -> List<Text> {
  parts_in(tab, row, "[aria-description='Dead end']:has(.cross)")
}

fn parts_in(tab: BrowserTab, row: Str, condition: Str) -> List<Text> {
  var labels = List<Text>()
  for at in 0..8 {
    chip = css(
      ".part[aria-label^={row}] > :nth-child({3 + at / 4}) > :nth-child({1 + at % 4}){condition}"
    )
    if tab.count(chip) == 1 { labels.push(tab.name_of(chip).replace("{row}: ", "")) }
  }

  labels
}

// The pairs are surveyed by workers, which a test has to give a moment.
pub fn pairs(tab: BrowserTab) -> List<Text> {
  wait(50ms)
  expect not tab.is_visible("Looking for pairs…")
  tab.texts(css(".aim li"))
}

pub const no_pair = "No pair in the nest can breed this"

pub fn breed_for(tab: BrowserTab, drawer: Str) {
  click_all(tab, ["Cabinet", "Breed for this: {drawer}"])
  wait(50ms)
}
