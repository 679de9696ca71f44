import test_tabs { BrowserTab, css }
import ./tab_helpers { open_paused }

pub fn open_hatchery() -> BrowserTab {
  tab = open_paused()
  tab.click("Hatchery")
  tab
}

pub fn young_names(tab: BrowserTab) -> List<Text> { tab.texts(css(".clutch li h2")) }

pub fn couple(tab: BrowserTab) -> List<Text> { tab.texts(css(".compartment[aria-pressed=true]")) }

pub fn picked(tab: BrowserTab) -> Int { tab.count(css(".offer [aria-pressed=true]")) }

pub fn pair_up(tab: BrowserTab, mother: Str, father: Str) {
  tab.type(css(".mother select"), mother)
  tab.type(css(".father select"), father)
}

pub fn aim_at(tab: BrowserTab, figure: Str, flourish: Str) {
  tab.type("Figure", figure)
  tab.type("Flourish", flourish)
}

pub fn aim_in(tab: BrowserTab) -> List<Text> { [tab.value("Figure"), tab.value("Flourish")] }
