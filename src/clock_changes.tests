// When the clocks go back, a time that's typed in the repeated hour could be either of two moments.
import test_tabs { BrowserTab, css, open_blank_tab }
import time
import server/scenarios { move_clock }
import ./account { sign_in_by_form }
import ./main { play }
import ./storms
import ./testing/small_valley
import ./testing/valley { Valley, at, check_at }

with scenarios, test_tabs

const new_york = "America/New_York"

// Takes a time such as "2026-11-01T06:30".
fn utc(text: Str) -> Moment { time.parse("{text}:00Z") else panic("that isn't a time") }

fn open_in(zone: Str, name: Str, address: Str) -> BrowserTab {
  tab = open_blank_tab(browser: name)
  tab.set_time_zone(zone)
  tab.visit(address)
  if not tab.is_visible("Sign out") { sign_in_by_form(tab, name, "a-password") }
  tab
}

// Returns the valley, in the new storm's roll call.
fn enter_storm(valley: Valley, zone: Str, typed_end: Str) -> Valley {
  tab = open_in(zone, "eve", "/storms/new")
  tab.type("Name", "Autumn storm")
  tab.type("When it ended", typed_end)
  for county in ["X", "Y"] { tab.type("Inches in {county}", "3") }
  tab.click("Start the roll call")
  Valley { ..valley, storm_id: tab.address().replace("/storms/", "") }
}

fn correct_field(valley: Valley, zone: Str, label: Str, text: Str) {
  tab = open_in(zone, "eve", "/storms/{valley.storm_id}/correct")
  tab.type(label, text)
  tab.click("Save")
  expect tab.address() == "/storms/{valley.storm_id}"
}

fn saved_end(valley: Valley) -> Moment {
  valley.eve.send(Server.storms.one(valley.storm_id)).ended_at
}

test "a storm's end is the second 1:30, and an all clear is from the first 1:45" {
  play(() => {
    valley = enter_storm(small_valley.without_pond(), new_york, "2026-11-01T01:30")
    tab = open_in(new_york, "ann", "/")
    for label in ["Report on Up", "All clear", "Earlier"] { tab.click(label) }
    tab.type("Date and time", "2026-11-01T01:45")
    tab.click("Send report")
    expect check_at(valley.ann, "Up").answer == :silent
    expect tab.has_text(css(".field-error"), "That's before the storm ended")
    expect saved_end(valley) == utc("2026-11-01T06:30")

    tab.type("Date and time", "2026-11-01T02:00")
    tab.click("Send report")
    expect check_at(valley.ann, "Up").answer == :all_clear
  })
}

test "a correction that doesn't touch the end never moves it" {
  play(() => {
    ended_at = utc(each("2026-11-01T05:30", "2026-11-01T06:30")) + each(0s, 20s)
    valley = small_valley.without_pond().after(small_valley.storm(ended_at: ended_at))
    correct_field(valley, new_york, "Inches in Y", "4")
    saved = valley.eve.send(Server.storms.one(valley.storm_id))
    expect saved.ended_at == ended_at and saved.rainfall[1].inches == 4
  })
}

// The clocks go back by half an hour on Lord Howe Island, by two at Troll, and at midnight in
// Chile.
table Typed      | zone: Str             | local: Str         | latest: Str {
  just_before    | new_york              | "2026-11-01T00:59" | "2026-11-01T04:59"
  first_minute   | new_york              | "2026-11-01T01:00" | "2026-11-01T06:00"
  last_minute    | new_york              | "2026-11-01T01:59" | "2026-11-01T06:59"
  just_after     | new_york              | "2026-11-01T02:00" | "2026-11-01T07:00"
  before_spring  | new_york              | "2026-03-08T01:30" | "2026-03-08T06:30"
  after_spring   | new_york              | "2026-03-08T03:30" | "2026-03-08T07:30"
  no_change      | "America/Phoenix"     | "2026-11-01T01:30" | "2026-11-01T08:30"
  east           | "Europe/Berlin"       | "2026-10-25T02:30" | "2026-10-25T01:30"
  before_half    | "Australia/Lord_Howe" | "2026-04-05T01:15" | "2026-04-04T14:15"
  within_half    | "Australia/Lord_Howe" | "2026-04-05T01:45" | "2026-04-04T15:15"
  within_two     | "Antarctica/Troll"    | "2026-10-25T01:10" | "2026-10-25T01:10"
  up_to_midnight | "America/Santiago"    | "2026-04-04T23:30" | "2026-04-05T03:30"
}

test "in any zone, a typed end is the last moment at which the clocks showed that time" {
  set_time_limit(3m)
  play(() => {
    (typed, valley) = (Typed.all[each(0..Typed.all.size)], small_valley.without_pond())
    expect saved_end(enter_storm(valley, typed.zone, typed.local)) == utc(typed.latest)
    corrected = valley.after(small_valley.storm())
    correct_field(corrected, typed.zone, "When it ended", typed.local)
    expect saved_end(corrected) == utc(typed.latest)
  })
}

test "an end that's typed again is the second of the two, whichever was saved" {
  play(() => {
    ended_at = utc(each("2026-11-01T05:30", "2026-11-01T06:30"))
    valley = small_valley.without_pond().after(small_valley.storm(ended_at: ended_at))
    tab = open_in(new_york, "eve", "/storms/{valley.storm_id}/correct")
    for text in ["2026-11-01T01:03", "2026-11-01T01:30"] { tab.type("When it ended", text) }
    tab.click("Save")
    expect saved_end(valley) == utc("2026-11-01T06:30")
  })
}

test "a typed end is the first of the two while the second is still to come" {
  play(() => {
    (now, due) = each(("05:45", "05:30"), ("06:25", "05:30"), ("06:31", "06:30"))
    move_clock(utc("2027-11-07T{now}") - at("12:00"))
    valley = enter_storm(small_valley.without_pond(), new_york, "2027-11-07T01:30")
    expect saved_end(valley) == utc("2027-11-07T{due}")

    // Nor does it move once the second has come.
    move_clock(2h)
    correct_field(valley, new_york, "Inches in Y", "4")
    expect saved_end(valley) == utc("2027-11-07T{due}")
  })
}

test "a typed end is still the second of the two after a reload" {
  play(() => {
    valley = small_valley.without_pond().after(small_valley.storm())
    tab = open_in(new_york, "eve", "/storms/{valley.storm_id}/correct")
    tab.type("When it ended", "2026-11-01T01:30")
    tab.reload()
    tab.click("Save")
    expect saved_end(valley) == utc("2026-11-01T06:30")
  })
}
