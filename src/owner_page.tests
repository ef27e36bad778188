// An owner's screen, as they'd use it.
import test_tabs { BrowserTab, css, open_blank_tab }
import server/scenarios { becomes_true, wait }
import ./account { joined, sign_in_by_form }
import ./main { play }
import ./testing/large_valley
import ./testing/small_valley
import ./testing/valley { Valley, at, check_at }

with scenarios, test_tabs

test "an owner sees which dams to check and why, and a newcomer sees none" {
  play(() => {
    tab = large_valley.after_storm().bo.open_tab("/")
    expect tab.is_visible("The state is waiting for 1 report from you.")
    expect tab.is_visible("Mar 1, 2027, 6:00 AM")
    expect tab.texts(css(".check h3")) == ["Summit"]
    expect tab.is_visible("3.50 in of rain fell in Alder, and 2.00 in calls for a check.")
    expect tab.texts(css("aside small"))
      == ["Alder · check at 4.00 in · flows to Mill", "Alder · check at 2.00 in · flows to Orchard"]
    expect joined("di").open_tab("/").has_text(css("main"), "No dams are listed in your name yet.")
  })
}

test "an owner whose dams no storm involves is told so, under a sun" {
  play(() => {
    tab = small_valley.after_storm(in_y: 1).bo.open_tab("/")
    expect tab.texts(css(".empty > svg + p")) == ["No storm calls for a check at your dams."]
  })
}

test "an all clear is sent once, whatever the network does" {
  play(() => {
    ann = large_valley.after_storm().ann
    tab = ann.open_tab("/")
    tab.click("Report on Beaver")
    tab.click("All clear")
    tab.click("Just now")
    tab.set_network(each(:ok, :lost_request(1), :lost_reply(1)))
    tab.click("Send report")
    wait(45s)
    expect tab.texts(css(".check > .row .badge")) == ["Check needed", "All clear", "Check needed"]
    expect tab.is_visible("The state is waiting for 2 reports from you.")
    expect check_at(ann, "Beaver").reports.size == 1
  })
}

test "an owner's mistakes are explained, and times are in their own zone" {
  play(() => {
    ann = large_valley.after_storm().ann
    tab = open_blank_tab()
    tab.set_time_zone("America/New_York")
    tab.visit("/")
    sign_in_by_form(tab, "ann", "a-password")
    expect tab.is_visible("Mar 1, 2027, 1:00 AM")
    tab.click("Report on Beaver")
    tab.click("All clear")
    tab.click("Send report")
    expect tab.count(css(".field-error")) == 1
    tab.click("Earlier")
    tab.type("Date and time", "2027-03-01T00:30")
    tab.click("Send report")
    expect tab.has_text(css(".field-error"), "That's before the storm ended")
    tab.click("Concern")
    tab.click("Send report")
    expect tab.is_visible("Say what you saw, so that the engineer can judge it.")
    tab.type("What did you see?", "Water over the crest.")
    tab.click("Send report")
    expect tab.is_visible("Inspected Mar 1, 2027, 12:30 AM")
      and tab.is_visible("Water over the crest.")
    expect check_at(ann, "Beaver").reports.map(it => it.inspected_at) == [at("05:30")]
  })
}

test "an owner who has reported all clear is warned of a concern above, but not sent its note" {
  play(() => {
    valley = large_valley.after_storm()
    valley.report("Mill", :all_clear)
    tab = valley.cy.open_tab("/")
    valley.report("High Lake", :concern, note: "Muddy seepage.")
    expect becomes_true(15s, () => tab.texts(css(".check h3")) == ["Mill", "Town"])
    expect tab.count(css(".alert"), showing: "There's a concern upstream, at High Lake.") == 2
    expect tab.is_visible("The state isn't waiting for any report from you.")
    expect not tab.received_text().contains("Muddy")
  })
}

// ## They're told to phone about a dam that they can't report on

fn says_to_phone(tab: BrowserTab) -> Bool {
  tab.is_visible(
    "If you're worried about a dam that you can't report on here, phone the engineer. If it may be failing, call 911 first."
  )
}

test "an owner is told to phone whenever a dam has no form, even if it goes as they write" {
  play(() => {
    valley = small_valley.after_storm(in_y: 1)
    (ann_tab, bo_tab) = (valley.ann.open_tab("/"), valley.bo.open_tab("/"))
    expect says_to_phone(bo_tab) and not says_to_phone(ann_tab)

    valley.report("Up", :concern)
    expect becomes_true(15s, () => bo_tab.is_visible("Report on Low"))
    expect not says_to_phone(bo_tab)
    for label in ["Report on Low", "Concern"] { bo_tab.click(label) }
    bo_tab.type("What did you see?", "Seepage at the toe.")
    valley.resolve_all()
    expect becomes_true(15s, () => not bo_tab.is_visible("Send report"))
    expect bo_tab.has_text(css("body"), "Seepage at the toe.") and says_to_phone(bo_tab)

    valley.give_dam("Low", to: "ann")
    expect becomes_true(15s, () => says_to_phone(ann_tab))
    expect ann_tab.texts(css(".check h3")) == ["Up"] and ann_tab.is_visible("Check needed")
  })
}

data DrawnStorm { rains_in_x: Bool, rains_in_y: Bool, then: Sequel }
type Sequel = nothing_more | closed | concern_at_up | resolved_at_up | recorded_at_low
type DrawnStorms = List<DrawnStorm> where it.size <= 2

test "the screen says to phone just when a concern at one of their dams would be refused" (
  storms: DrawnStorms,
  owns_up: Bool,
  owns_low: Bool,
  owns_pond: Bool,
) {
  set_time_limit(3m)
  play(() => {
    valley = small_valley.before_storm()
    var owned = List<Text>()
    for (name, is_theirs) in [("Up", owns_up), ("Low", owns_low), ("Pond", owns_pond)] {
      if not is_theirs { continue }
      valley.give_dam(name, to: "cy")
      owned.push(name)
    }

    rolls = storms.map(storm => roll_call_after(valley, storm))
    is_told = says_to_phone(valley.cy.open_tab("/"))

    // A concern opens the way for the dams below it, so those are tried first.
    expect is_told == owned.reversed().any(
      name => rolls.all(
        roll => valley.cy.post_call(roll.report_call(name, :concern)).status() != 200
      )
    )
  })
}

fn roll_call_after(valley: Valley, storm: DrawnStorm) -> Valley {
  roll = valley.after(
    small_valley.storm(
      in_x: if storm.rains_in_x { 3 } else { 1 },
      in_y: if storm.rains_in_y { 3 } else { 1 },
    )
  )
  match storm.then {
    :nothing_more => {}
    :closed => roll.close()
    :concern_at_up | :resolved_at_up => roll.record("Up", :concern, "08:00")
    :recorded_at_low => roll.record("Low", :all_clear, "08:00")
  }

  if storm.then == :resolved_at_up { roll.resolve_all() }
  roll
}
