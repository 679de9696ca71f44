// Whatever was on the screen when the tinkerer left is there when they come back.
import json
import test_tabs { BrowserTab, css, open_blank_tab, role, wait }
import ./rules/aim { Aim }
import ./rules/helpers { filigree, tock }
import ./rules/mixture { Wishes }
import ./rules/nest { Nest }
import ./tab_helpers { click_all, open_paused, text_of, tick_of, tick_times }

with test_tabs

test "the nest is still there after a reload" {
  tab = open_paused()
  tick_times(tab, 4)
  wait(1s)
  tab.reload()
  expect tick_of(tab) == 304
}

test "the last second's ticks outlast a reload" {
  tab = open_paused()
  tick_times(tab, 4)
  tab.reload()
  expect tick_of(tab) == 304
}

test "the colony keeps going when nothing can be saved" {
  tab = open_paused()
  tab.set_storage_full(true)
  tick_times(tab, 3)
  wait(2s)
  tick_times(tab, 2)
  wait(2s)
  expect tick_of(tab) == 305
}

test "a stray that came while the device was full is saved once there's room" {
  tab = open_paused()
  tab.set_storage_full(true)
  tab.click("Take in a stray")
  wait(3s)
  tab.set_storage_full(false)
  wait(2s)
  expect tab.stored(:local, "nest") is not none
  tab.reload()
  expect tab.count(css(".compartment")) == 6
}

test "the notice of a failed save stays dismissed while it's tried again" {
  tab = open_paused()
  tab.set_storage_full(true)
  tab.click("Take in a stray")
  expect tab.is_visible("Your changes couldn't be saved on this device.")
  tab.click("Dismiss")
  wait(3s)
  expect not tab.is_visible("Your changes couldn't be saved on this device.")
}

type Chore = tick | play | wind | ruby | skip | stray | breed | retire

fn carry_out(tab: BrowserTab, chore: Chore) {
  match chore {
    :tick => tab.click("One tick")
    :play => {
      tab.click("Play")
      wait(1300ms)
      tab.click("Pause")
    }
    :wind => click_all(tab, ["Wind all", "Oil all"])
    :ruby => tab.click("Move step ruby")
    :skip => if tab.is_visible("Skip to it") { tab.click("Skip to it") }
    :stray => tab.click("Take in a stray")
    :breed => {
      click_all(tab, ["Wind all", "Oil all", "Hatchery", "Hatch a clutch"])
      click_all(tab, [css(".clutch li:first-child > button"), "Bench"])
    }
    :retire => click_all(tab, ["Retire {text_of(tab, ".notes h2")}", role(:button, "Retire")])
  }
}

type Exit = reload | close | hide

// Returns the tab in which the tinkerer next sees the nest.
fn leave(tab: BrowserTab, exit: Exit) -> BrowserTab {
  match exit {
    :reload => {
      tab.reload()
      tab.click("Pause")
      return tab
    }
    :close => tab.close()
    :hide => tab.hide()
  }

  open_paused()
}

// Who's in the tray and the clutch, and the first beetle's tick and notes.
fn nest_as_seen(tab: BrowserTab) -> List<Text> {
  tab.click(css(".tray li:first-child button"))
  seen = tab.texts(css(".compartment, .counter, .notes"))
  tab.click("Hatchery")
  clutch = tab.texts(css(".clutch"))
  tab.click("Bench")
  seen + clutch
}

test "after any chore and any way out, the nest is as it was left" {
  set_time_limit(480s)
  (exit, is_full_meanwhile) = (Exit.all[each(0..3)], each(false, true))
  var tab = open_paused()
  for chore in Chore.all {
    tab.set_frame_rate(4)
    tab.set_storage_full(is_full_meanwhile)
    tab.click("One tick")
    carry_out(tab, chore)
    tab.set_storage_full(false)
    left = nest_as_seen(tab)
    tab = leave(tab, exit)
    expect nest_as_seen(tab) == left
  }
}

const unreadable = "The saved nest couldn't be read, so this is a new one."

test "a saved beetle whose gears don't mesh is never shown" {
  tab = open_paused()
  tab.store(:local, "nest", json.encode(Nest()).replace(`"teeth":14`, `"teeth":15`))
  tab.reload()
  expect tab.is_visible(unreadable)
  expect tab.texts(css(".wheel text")) == ["10", "14", "19", "23"]
}

test "a save with more ticks than can be counted is set aside, and the page still opens" {
  tab = open_paused()
  damaged = json.encode(Nest()).replace(`"ticks":300`, `"ticks":9223372036854775800`)
  tab.store(:local, "nest", damaged)
  tab.reload()
  expect tab.is_visible(unreadable) and tick_of(tab) == 300
  wait(2s)
  expect tab.stored(:local, "nest.unread") == damaged
}

// A save that has every kind of field: a clutch, a beetle that was kept from it, and a specimen.
fn well_used_save() -> Text {
  var nest = Nest()
  _ = nest.pair(filigree.id, tock.id, Wishes {}, Aim {}, 7)
  _ = nest.keep((nest.clutch else panic("they hatch")).hatchlings[0].name)
  nest.run(3000)
  expect not nest.collect_specimens().is_empty()
  json.encode(nest)
}

// The names of the fields that hold a number, each with its closing quote and its colon.
fn numbered_fields(save: Str) -> List<Text> {
  pieces = save.split('"').list()
  var fields = List<Text>()
  for at in 1..pieces.size {
    if pieces[at].size < 2 or not pieces[at][1].is_digit() { continue }
    field = `"` + pieces[at - 1] + `":`
    if not fields.has(field) { fields.push(field) }
  }

  fields
}

const numerals = ascii_set("-0123456789")

fn with_every(save: Str, field: Str, number: Int) -> Text {
  pieces = save.split_text(field).list()
  tails = pieces[1..].map(piece => {
    end = piece.bytes.skip(0, numerals)
    if end == 0 { Text(piece) } else { "{number}{piece[end..]}" }
  })

  ([Text(pieces[0])] + tails).join(field)
}

test "whichever numbers in a save are as large or as small as can be, the page still works" {
  set_time_limit(480s)
  (save, number) = (well_used_save(), each(Int.max_value(), Int.min_value()))
  fields = numbered_fields(save)
  expect fields.has(`"ticks":`) and fields.has(`"next_id":`)
  for field in fields {
    tab = open_blank_tab(browser: field)
    tab.store(:local, "nest", with_every(save, field, number))
    tab.visit("/")
    click_all(tab, ["One tick", "Cabinet", "Bench"])
    before = tab.count(css(".compartment"))
    for chore in [Chore.breed, Chore.skip, Chore.stray] { carry_out(tab, chore) }
    expect tab.count(css(".compartment")) == before + 2
    tab.close()
  }
}
