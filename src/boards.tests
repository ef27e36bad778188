// The engineers' board. Each expected order is worked out by hand from large_valley.tests' picture.
import tasks
import test_tabs { css }
import server/scenarios { becomes_true }
import ./importing
import ./main { play }
import ./testing/large_valley
import ./testing/screens { call_list, column, counts, open_board }
import ./testing/small_valley

with scenarios, test_tabs

test "the affected dams are ranked by how many lie beneath them" {
  play(() => {
    tab = open_board(large_valley.after_storm())
    expect call_list(tab) == "High Lake, Beaver, Summit, Mill, Orchard, Lone Pond"
    expect tab.texts(css(".rank")).join(" ") == "1 2 3 4 5 6"
    expect tab.texts(css(".beneath strong")).join(" ") == "3 2 1 1 0 0"
    expect tab.texts(css(".contact > span")).join(", ") == "ann, ann, bo, cy, ann, No owner to ask"
    expect tab.texts(css(".rain"))[0] == "Alder · 3.50 in fell · check at 3.00 in"
    expect tab.attribute(css("li:first-child .phone"), "href") == "tel:555-0100"
    expect counts(tab) == "6 0 0 0 0" and tab.is_visible("Heard from 0 of 6 dams")
  })
}

test "a concern moves the silent dams below it to the top, while the engineer watches" {
  play(() => {
    valley = large_valley.after_storm()
    tab = open_board(valley)
    valley.report("Summit", :concern)
    expect becomes_true(15s, () => call_list(tab) == "Orchard, High Lake, Beaver, Mill, Lone Pond")
    expect tab.texts(css(".ranked .flag")) == ["Below the concern at Summit"]
    expect counts(tab) == "5 1 0 0 1"
  })
}

test "reports that come in at once are all counted, and unreachable dams are listed apart" {
  play(() => {
    valley = large_valley.after_storm()
    sending = [
      (copy valley.ann, valley.report_call("High Lake", :concern)),
      (copy valley.ann, valley.report_call("Beaver", :unreachable)),
      (copy valley.cy, valley.report_call("Mill", :unreachable)),
      (copy valley.bo, valley.report_call("Summit", :all_clear)),
    ]

    _ = tasks.map_index(sending.size, i => sending[i].0.post_call(sending[i].1))
    tab = open_board(valley)
    expect call_list(tab) == "Orchard, Lone Pond"
    expect tab.texts(css(".out-of-reach h3")) == ["Mill", "Beaver"]
    expect counts(tab) == "2 1 2 1 3" and tab.is_visible("Heard from 4 of 6 dams")
    expect tab.attribute(css(".bar .unreachable"), "style") == "flex-grow: 2;"
  })
}

test "a storm that affects no dam says so" {
  play(() => {
    valley = large_valley.after_storm()
    valley.correct_storm(storm => {
      for edit row in storm.rainfall { row.inches = 0.5 }
    })

    tab = open_board(valley)
    expect tab.is_visible("This storm's rainfall doesn't call for a check at any dam.")
    expect call_list(tab) == ""
  })
}

test "the rivers are drawn from top to bottom, and are red just below a concern" {
  play(() => {
    valley = large_valley.after_storm()
    valley.report("Beaver", :concern)
    valley.report("Mill", :all_clear)
    tab = open_board(valley)
    expect tab.texts(css(".river button")).join(", ")
      == "High Lake, Quarry, Beaver, Mill, Town, Summit, Orchard"
    expect tab.texts(css(".river small.muted")).join(", ")
      == "No answer, Not asked, Concern, All clear, Not asked, No answer, No answer"

    // Beaver is in the third row and the second lane. Its water bends in to Mill, and goes on to
    // Town.
    expect tab.count(css(".river > svg path")) == 5 and tab.count(css(".threatened")) == 2
    for path in ["M 36 90 C 36 108 12 108 12 126 V 126", "M 12 126 C 12 144 12 144 12 162 V 162"] {
      expect tab.count(css(".threatened[d='{path}']")) == 1
    }

    expect tab.count(css(".river .flag")) == 2
    expect tab.attribute(css("circle.clear-but-flagged"), "cy") == "126"
  })
}

test "a table has every answer, and shows the flag on a dam that's cleared" {
  play(() => {
    valley = large_valley.after_storm()
    valley.report("Orchard", :all_clear)
    valley.report("Summit", :concern)
    tab = open_board(valley)
    tab.click("Every answer")
    expect tab.texts(css("tbody button")).join(",")
      == "Beaver,High Lake,Lone Pond,Mill,Orchard,Quarry,Summit,Town"
    expect column(tab, 2)[3..].join(",") == "No answer,All clear,Not asked,Concern,Not asked"
    expect column(tab, 5).join(" ") == "2.50 3.50 3.00 2.50 2.50 3.50 3.50 3.00"
    expect column(tab, 1)[4].ends_with("Below the concern at Summit")
  })
}

test "a county that has no reading is pointed out" {
  play(() => {
    valley = large_valley.after_storm()
    expect open_board(valley).count(css(".alert")) == 0
    valley.correct_storm(storm => { storm.rainfall[2].inches = none })
    tab = open_board(valley)
    expect tab.has_text(css(".alert"), "There's no reading for Cedar, so no owner there")
    tab.click("Rainfall")
    expect tab.texts(css("tbody tr > *")).join(" ")
      == "Alder 3.50 2 Birch 2.50 3 Cedar No reading 0"
  })
}

test "up to four counties that have no reading are named, and more are counted" {
  play(() => {
    valley = small_valley.after_storm()
    for county in ["A", "B", "C", "D"] { _ = valley.add_dam("Mill", county, 2) }
    expect open_board(valley).has_text(
      css(".alert"),
      "There's no reading for A, B, C, and D, so no owner there has been asked because of rain.",
    )
    _ = valley.add_dam("Mill", "E", 2)
    expect open_board(valley).has_text(
      css(".alert"),
      "There's no reading for 5 counties, so no owner there has been asked because of rain.",
    )
  })
}

test "a long call list and many rivers are shown in part, until the rest are asked for" {
  play(() => {
    valley = large_valley.after_storm()
    pairs = List.filled_by(10, i => "Upper {i},Alder,1,Lower {i}\nLower {i},Alder,1,")
    _ = valley.eve.send(
      Server.importing.add_dams("name,county,inches,downstream\n{pairs.join("\n")}")
    )
    tab = open_board(valley)
    expect tab.count(css(".rank")) == 25 and tab.count(css(".river")) == 6
    tab.click("Show all 26")
    tab.click("Show all 12 rivers")
    expect call_list(tab).ends_with("Orchard, Lone Pond") and tab.count(css(".river")) == 12
  })
}
