// When the clocks go back, a time that's typed in the repeated hour could be either of two moments.
import test_tabs { BrowserTab, css, open_blank_tab }
import time
import server/scenarios
import ./account { sign_in_by_form }
import ./checks { check_at }
import ./main { play }
import ./storms
import ./valley { Valley }

with scenarios, test_tabs

const new_york = "America/New_York"

// Takes a time such as "2026-11-01T06:30".
fn utc(text: Str) -> Moment { time.parse("{text}:00Z") else panic("that isn't a time") }

fn open_in(zone: Str, name: Str, address: Str) -> BrowserTab {
  tab = open_blank_tab(browser: name)
  tab.set_time_zone(zone)
  tab.visit(address)
  if not tab.is_visible("Sign out") { sign_in_by_form(tab, name, "a-password") }
  tab
}

// Returns the valley, in the new storm's roll call.
fn enter_storm(valley: Valley, zone: Str, typed_end: Str) -> Valley {
  tab = open_in(zone, "eve", "/storms/new")
  tab.type("Name", "Autumn storm")
  tab.type("When it ended", typed_end)
  for county in ["X", "Y"] { tab.type("Inches in {county}", "3") }
  tab.click("Start the roll call")
  Valley { ..valley, storm_id: tab.address().replace("/storms/", "") }
}

fn correct_field(valley: Valley, zone: Str, label: Str, text: Str) {
  tab = open_in(zone, "eve", "/storms/{valley.storm_id}/correct")
  tab.type(label, text)
  tab.click("Save")
  expect tab.address() == "/storms/{valley.storm_id}"
}

fn saved_end(valley: Valley) -> Moment {
  valley.eve.send(Server.storms.one(valley.storm_id)).ended_at
}

test "a storm's end is the second 1:30, and an all clear is from the first 1:45" {
  play(() => {
    valley = enter_storm(Valley.up_and_low(), new_york, "2026-11-01T01:30")
    tab = open_in(new_york, "ann", "/")
    for label in ["Report on Up", "All clear", "Earlier"] { tab.click(label) }
    tab.type("Date and time", "2026-11-01T01:45")
    tab.click("Send report")
    expect check_at(valley.ann, "Up").answer == :silent
    expect tab.has_text(css(".field-error"), "That's before the storm ended")
    expect saved_end(valley) == utc("2026-11-01T06:30")

    tab.type("Date and time", "2026-11-01T02:00")
    tab.click("Send report")
    expect check_at(valley.ann, "Up").answer == :all_clear
  })
}

test "a correction that doesn't touch the end never moves it" {
  play(() => {
    ended_at = utc(each("2026-11-01T05:30", "2026-11-01T06:30")) + each(0s, 20s)
    valley = Valley.up_and_low().after_rain(3, ended_at: ended_at)
    correct_field(valley, new_york, "Inches in Y", "4")
    saved = valley.eve.send(Server.storms.one(valley.storm_id))
    expect saved.ended_at == ended_at and saved.rainfall[1].inches == 4
  })
}
