// A dam's drawer on the board, with its reports and the calls to its owner.
import test_tabs { css }
import server/scenarios { becomes_true }
import ./account { signed_in }
import ./main { play }
import ./testing/large_valley
import ./testing/screens { counts, open_board }

with scenarios, test_tabs

test "another engineer sees the last call to a dam, which stays unanswered" {
  play(() => {
    valley = large_valley.after_storm()
    (tab, other) = (open_board(valley), signed_in("admin").open_tab("/storms/{valley.storm_id}"))
    tab.click(css(".ranked button", text: "Summit"))
    tab.click("Nobody picked up")
    tab.click("Left a message")
    expect tab.texts(css(".calls small"))
      == ["eve, Mar 1, 2027, 9:00 AM", "eve, Mar 1, 2027, 9:00 AM"]
    expect becomes_true(
      15s,
      () => other.count(css(".ranked li:nth-child(3)"), showing: "Left a message · eve") == 1,
    )
    expect other.count(css(".last-call")) == 1 and counts(other) == "6 0 0 0 0"
  })
}

test "an engineer reads all of a dam's reports, newest first" {
  play(() => {
    valley = large_valley.after_storm()
    valley.report("Beaver", :all_clear, time: "07:00", note: "Dry.")
    valley.report("Beaver", :unreachable, note: "The bridge is out.")
    valley.report("Orchard", :all_clear)
    tab = open_board(valley)
    tab.click(css(".ranked button", text: "Beaver"))
    expect tab.texts(css("dialog .note")) == ["The bridge is out.", "Dry."]
    expect tab.texts(css(".inspected"))
      == ["Tried Mar 1, 2027, 8:00 AM", "Inspected Mar 1, 2027, 7:00 AM"]
  })
}

test "no call is logged once the roll call is closed" {
  play(() => {
    valley = large_valley.after_storm()
    valley.close()
    tab = open_board(valley)
    tab.click(css(".ranked button", text: "Summit"))
    expect tab.is_visible("No call has been logged.") and not tab.is_visible("Left a message")
    expect valley.log_call("Summit") fails e and e.message == "This roll call has been closed."
  })
}
