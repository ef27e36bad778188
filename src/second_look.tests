// A dam that had too little rain, but reported a concern, needs another look once that's resolved.
import test_tabs { css }
import server/scenarios
import ./main { play }
import ./model/storm { Rainfall }
import ./testing/mail { mail_to, once_mail_has_gone }
import ./testing/screens { call_list, counts, open_board }
import ./testing/small_valley
import ./testing/valley { Valley }

with scenarios, test_tabs

fn report_concerns(valley: Valley) {
  valley.report("Up", :concern, time: "08:00")
  valley.report("Low", :concern, time: "09:00")
}

test "a dam that had a concern is asked for another look, whatever its rainfall" {
  play(() => {
    in_y: Rainfall? = each(some(1), none)
    valley = small_valley.without_pond().after(small_valley.storm(in_y: in_y))
    report_concerns(valley)
    since = once_mail_has_gone()
    valley.resolve_all()

    tab = open_board(valley)
    expect call_list(tab) == "Up, Low" and counts(tab) == "2 0 0 0 0"
    tab.click("Close roll call")
    expect tab.has_text(css("dialog"), "Nobody has seen 2 dams since the storm.")
    expect mail_to("bo", since) == ["- Low needs a check after March storm."]
    counties = valley.board().counties
    expect counties.map(row => row.dams_asked) == [1, 0]

    own = valley.bo.open_tab("/")
    expect own.is_visible("The state is waiting for 1 report from you.")
    expect own.is_visible("Check needed")
    expect own.texts(css(".reason"))
      == ["A concern was reported here, so the dam needs another look, whatever its rainfall."]

    expect valley.report("Low", :all_clear, time: "08:30") fails e
      and e.message.starts_with("That's before the concern was seen")
    valley.report("Low", :all_clear, time: "10:00")
    expect counts(open_board(valley)) == "1 0 0 1 0"
  })
}
