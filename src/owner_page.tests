// An owner's screen, as they'd use it.
import test_tabs { css, open_blank_tab }
import server/scenarios { becomes_true, wait }
import ./account { joined, sign_in_by_form }
import ./main { play }
import ./testing/large_valley
import ./testing/valley { at, check_at }

with scenarios, test_tabs

test "an owner sees which dams to check and why, and a newcomer sees none" {
  play(() => {
    tab = large_valley.after_storm().bo.open_tab("/")
    expect tab.is_visible("The state is waiting for 1 report from you.")
    expect tab.is_visible("Mar 1, 2027, 6:00 AM")
    expect tab.texts(css(".check h3")) == ["Summit"]
    expect tab.is_visible("3.50 in of rain fell in Alder, and 2.00 in calls for a check.")
    expect tab.texts(css("aside small"))
      == ["Alder · check at 4.00 in · flows to Mill", "Alder · check at 2.00 in · flows to Orchard"]
    expect joined("di").open_tab("/").has_text(css("main"), "No dams are listed in your name yet.")
  })
}

test "an all clear is sent once, whatever the network does" {
  play(() => {
    ann = large_valley.after_storm().ann
    tab = ann.open_tab("/")
    tab.click("Report on Beaver")
    tab.click("All clear")
    tab.click("Just now")
    tab.set_network(each(:ok, :lost_request(1), :lost_reply(1)))
    tab.click("Send report")
    wait(45s)
    expect tab.texts(css(".check > .row .badge")) == ["Check needed", "All clear", "Check needed"]
    expect tab.is_visible("The state is waiting for 2 reports from you.")
    expect check_at(ann, "Beaver").reports.size == 1
  })
}

test "an owner's mistakes are explained, and times are in their own zone" {
  play(() => {
    ann = large_valley.after_storm().ann
    tab = open_blank_tab()
    tab.set_time_zone("America/New_York")
    tab.visit("/")
    sign_in_by_form(tab, "ann", "a-password")
    expect tab.is_visible("Mar 1, 2027, 1:00 AM")
    tab.click("Report on Beaver")
    tab.click("All clear")
    tab.click("Send report")
    expect tab.count(css(".field-error")) == 1
    tab.click("Earlier")
    tab.type("Date and time", "2027-03-01T00:30")
    tab.click("Send report")
    expect tab.has_text(css(".field-error"), "That's before the storm ended")
    tab.click("Concern")
    tab.click("Send report")
    expect tab.is_visible("Say what you saw, so that the engineer can judge it.")
    tab.type("What did you see?", "Water over the crest.")
    tab.click("Send report")
    expect tab.is_visible("Inspected Mar 1, 2027, 12:30 AM")
      and tab.is_visible("Water over the crest.")
    expect check_at(ann, "Beaver").reports.map(it => it.inspected_at) == [at("05:30")]
  })
}

test "an owner who has reported all clear is warned of a concern above, but not sent its note" {
  play(() => {
    valley = large_valley.after_storm()
    valley.report("Mill", :all_clear)
    tab = valley.cy.open_tab("/")
    valley.report("High Lake", :concern, note: "Muddy seepage.")
    expect becomes_true(15s, () => tab.texts(css(".check h3")) == ["Mill", "Town"])
    expect tab.count(css(".alert"), showing: "There's a concern upstream, at High Lake.") == 2
    expect tab.is_visible("The state isn't waiting for any report from you.")
    expect not tab.received_text().contains("Muddy")
  })
}
