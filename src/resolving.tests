// What the Resolve dialog says will become of a dam. The dams are Up, Low and Pond.
import test_tabs { BrowserTab, css }
import server/scenarios { becomes_true }
import ./boards { counts, open_board }
import ./main { play }
import ./recording { noon_after_rain }
import ./two_storms { answer_at }

with scenarios, test_tabs

fn says(tab: BrowserTab, words: Str) -> Bool { tab.has_text(css("dialog"), words) }

// Opens the dialog for the first concern that's listed.
fn begin_resolving(tab: BrowserTab) {
  tab.click(css(".concern-card:first-child button.end"))
  tab.type("What was found or done", "It's a spring.")
}

test "the dialog keeps up with a report that arrives, and keeps the reason" {
  play(() => {
    valley = noon_after_rain()
    _ = valley.ann.send(valley.report("Up", :concern, time: "08:00"))
    tab = open_board(valley)
    begin_resolving(tab)
    expect says(tab, "Up will go on the call list.")
    _ = valley.ann.send(valley.report("Up", :all_clear, time: "09:00"))
    expect becomes_true(15s, () => says(tab, "Up will be all clear."))
    expect not says(tab, "call list") and not says(tab, "another look")
    expect tab.value("What was found or done") == "It's a spring."
    tab.click("Resolve it")
    expect answer_at(valley, "Up") == :all_clear and counts(tab) == "2 0 0 1 0"
  })
}

test "of two concerns, the first leaves a concern, and the second leaves what was sent since" {
  play(() => {
    valley = noon_after_rain()
    for time in ["08:00", "09:00"] {
      _ = valley.ann.send(valley.report("Up", :concern, time: time))
    }

    _ = valley.ann.send(valley.report("Up", :unreachable, time: "10:00"))
    tab = open_board(valley)
    tab.click(css(".concern-card:nth-child({each(1, 2)}) button.end"))
    tab.type("What was found or done", "It's a spring.")
    expect says(tab, "Up will still have a concern.")
    tab.click("Resolve it")
    expect answer_at(valley, "Up") == :concern and counts(tab) == "2 1 0 0 1"

    begin_resolving(tab)
    expect says(tab, "Up will be unable to reach.")
    tab.click("Resolve it")
    expect answer_at(valley, "Up") == :unreachable and counts(tab) == "2 0 1 0 0"
  })
}
