// What a concern does while it's open. resolving.tests goes on from there.
import test_tabs { BrowserTab, css }
import server/scenarios { becomes_true }
import ./main { play }
import ./model/report { Finding }
import ./model/storm { Rainfall }
import ./testing/large_valley
import ./testing/screens { call_list, counts, open_board }
import ./testing/small_valley
import ./testing/valley { at, check_at }

with scenarios, test_tabs

test "a concern flags every dam downstream, even one that's cleared, until it's resolved" {
  play(() => {
    valley = large_valley.after_storm()
    valley.report("Mill", :all_clear)
    valley.report("High Lake", :concern, note: "Muddy seepage.")
    tab = open_board(valley)
    expect tab.is_visible("Concern at High Lake") and tab.is_visible("Muddy seepage.")
    expect tab.texts(css(".chain button")) == ["Quarry", "Mill", "Town"]
    expect tab.texts(css(".chain .badge")) == ["Not asked", "All clear", "Not asked"]
    expect counts(tab) == "4 1 0 1 3"

    tab.click("Resolve the concern at High Lake")
    tab.type("What was found or done", "It's a spring.")
    tab.click("Resolve it")
    expect counts(tab) == "5 0 0 1 0" and call_list(tab).starts_with("High Lake")
    expect valley.ann.open_tab("/").is_visible("It's a spring.")
    expect valley.report("High Lake", :all_clear, time: "07:00") fails e
      and e.message.starts_with("That's before the concern was seen")
    valley.report("High Lake", :all_clear, time: "08:30")
    expect check_at(valley.ann, "High Lake").answer == :all_clear
  })
}

test "an owner can't end their own concern, and its dam can't be removed" {
  play(() => {
    valley = large_valley.after_storm()
    valley.report("Summit", :concern)
    valley.report("Summit", :all_clear, time: "08:30")
    expect valley.bo.send(Server.concerns.resolve(valley.open_concern_ids()[0], "Fine.")) fails e
      and e.kind is :forbidden
    expect valley.remove_dam("Summit") fails e
      and e.message == "This dam has an open concern. Resolve that first."
    expect counts(open_board(valley)) == "5 1 0 0 1"
  })
}

test "the flags follow a correction to the river" {
  play(() => {
    valley = large_valley.after_storm()
    valley.report("Summit", :concern)
    beaver = valley.dam_id("Beaver")
    valley.change_dam("Summit", dam => { dam.next_id = beaver })
    expect call_list(open_board(valley)) == "Beaver, Mill, High Lake, Orchard, Lone Pond"
  })
}

test "a river with a concern is drawn first, and the concern that flags the most is listed first" {
  play(() => {
    valley = large_valley.after_storm()
    valley.report("Orchard", :concern)
    expect open_board(valley).texts(css(".river button"))[0] == "Summit"
    valley.report("Beaver", :concern)
    expect open_board(valley).texts(css(".concern-card h2"))
      == ["Concern at Beaver", "Concern at Orchard"]
  })
}

test "a concern at a dam with no owner and nothing below it says so, and flags nothing" {
  play(() => {
    valley = small_valley.after_storm()
    valley.record("Pond", :concern, "08:00")
    tab = open_board(valley)
    for words in ["No owner to ask", "No listed dam lies below it."] {
      expect tab.has_text(css(".concern-card"), words)
    }

    expect counts(tab) == "2 1 0 0 0"
  })
}

// ## A dam that's below a concern mustn't look safe, even if it's been cleared

test "a cleared dam below a concern is marked, and isn't green until that's resolved" {
  play(() => {
    valley = small_valley.without_pond().after(small_valley.storm())
    valley.report("Low", :all_clear)
    valley.report("Up", :concern)
    tab = open_board(valley)
    for low in [css(".chain li"), css(".river li:last-child")] {
      for words in ["Low", "All clear", "Below a concern"] { expect tab.has_text(low, words) }
    }

    expect not tab.has_text(css(".river li:first-child"), "Below a concern")
    expect tab.count(css(".chain .success")) == 0 and tab.count(css("circle.all_clear")) == 0

    valley.resolve_all()
    expect becomes_true(15s, () => tab.count(css("circle.all_clear")) == 1)
    expect tab.texts(css(".river li:last-child small")) == ["All clear"]
  })
}

// This leaves out the list of reports, where a badge says what was found and not where a dam
// stands.
fn has_green(tab: BrowserTab) -> Bool {
  tab.count(css(".success, circle.all_clear")) > tab.count(css(".reports .success"))
}

table Said    | inches: Rainfall | finding: Finding? | words: Str {
  not_asked   | 1                | none              | "Not asked"
  silent      | 3                | none              | "No answer"
  concern     | 3                | :concern          | "Concern"
  unreachable | 3                | :unreachable      | "Unable to reach"
  all_clear   | 3                | :all_clear        | "All clear"
}

test "whatever a dam has said, it's marked just while it's flagged, and is then green nowhere" {
  set_time_limit(3m)
  play(() => {
    (said, is_flagged) = (Said.all[each(0..Said.all.size)], each(true, false))
    valley = small_valley.without_pond().after(small_valley.storm(in_y: said.inches))
    if said.finding is some(finding) { valley.report("Low", finding) }
    if is_flagged { valley.report("Up", :concern) }

    (tab, may_be_green) = (open_board(valley), said == :all_clear and not is_flagged)
    expect has_green(tab) == may_be_green
    for place in [".river li:last-child", ".chain li"][..if is_flagged { 2 } else { 1 }] {
      expect tab.has_text(css(place), said.words)
      expect tab.has_text(css(place), "Below a concern") == is_flagged
    }

    for target in ["Every answer", "Low"] {
      tab.click(target)
      expect has_green(tab) == may_be_green
    }

    expect has_green(valley.bo.open_tab("/")) == may_be_green
  })
}
