// A dam that's below a concern mustn't look safe, even if it's been cleared.
import test_tabs { BrowserTab, css }
import server/scenarios { becomes_true }
import ./main { play }
import ./model/report { Finding }
import ./model/storm { Rainfall }
import ./testing/screens { open_board }
import ./testing/small_valley

with scenarios, test_tabs

test "a cleared dam below a concern is marked, and isn't green until that's resolved" {
  play(() => {
    valley = small_valley.without_pond().after(small_valley.storm())
    valley.report("Low", :all_clear)
    valley.report("Up", :concern)
    tab = open_board(valley)
    for low in [css(".chain li"), css(".river li:last-child")] {
      for words in ["Low", "All clear", "Below a concern"] { expect tab.has_text(low, words) }
    }

    expect not tab.has_text(css(".river li:first-child"), "Below a concern")
    expect tab.count(css(".chain .success")) == 0 and tab.count(css("circle.all_clear")) == 0

    valley.resolve_all()
    expect becomes_true(15s, () => tab.count(css("circle.all_clear")) == 1)
    expect tab.texts(css(".river li:last-child small")) == ["All clear"]
  })
}

// This leaves out the list of reports, where a badge says what was found and not where a dam
// stands.
fn has_green(tab: BrowserTab) -> Bool {
  tab.count(css(".success, circle.all_clear")) > tab.count(css(".reports .success"))
}

table Said    | inches: Rainfall | finding: Finding? | words: Str {
  not_asked   | 1                | none              | "Not asked"
  silent      | 3                | none              | "No answer"
  concern     | 3                | :concern          | "Concern"
  unreachable | 3                | :unreachable      | "Unable to reach"
  all_clear   | 3                | :all_clear        | "All clear"
}

test "whatever a dam has said, it's marked just while it's flagged, and is then green nowhere" {
  set_time_limit(3m)
  play(() => {
    (said, is_flagged) = (Said.all[each(0..Said.all.size)], each(true, false))
    valley = small_valley.without_pond().after(small_valley.storm(in_y: said.inches))
    if said.finding is some(finding) { valley.report("Low", finding) }
    if is_flagged { valley.report("Up", :concern) }

    (tab, may_be_green) = (open_board(valley), said == :all_clear and not is_flagged)
    expect has_green(tab) == may_be_green
    for place in [".river li:last-child", ".chain li"][..if is_flagged { 2 } else { 1 }] {
      expect tab.has_text(css(place), said.words)
      expect tab.has_text(css(place), "Below a concern") == is_flagged
    }

    for target in ["Every answer", "Low"] {
      tab.click(target)
      expect has_green(tab) == may_be_green
    }

    expect has_green(valley.bo.open_tab("/")) == may_be_green
  })
}
