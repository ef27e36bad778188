// How "Just now" is dated. The dams are Up, Low and Pond. First ended at six, and it's now noon.
import test_tabs { css }
import server/scenarios { TestHost, wait }
import ./boards { call_list, open_board }
import ./checks { check_at }
import ./main { play }
import ./recording { reports_at }
import ./valley { Valley, at }

with scenarios, test_tabs

// A tab goes by this clock during the steps that are run on this machine.
fn phone_with_clock(ahead_by: Duration) -> TestHost {
  phone = scenarios.host("phone")
  phone.move_clock(ahead_by)
  phone
}

fn is_in_minute(moment: Moment, time: Str) -> Bool { at(time) <= moment < at(time) + 1m }

test "it doesn't clear a storm that ended after it was chosen, whatever the phone's clock says" {
  play(() => {
    first = Valley.with_pond().after_rain(3, name: "First")
    (phone, tab) = (phone_with_clock(each(0s, 1h, -1h)), first.ann.open_tab("/"))
    phone.run_function(() => {
      for label in ["Report on Up", "All clear", "Just now"] { tab.click(label) }
    })

    wait(4m)
    second = first.after_rain(3, ended_at: at("12:03"), name: "Second")
    phone.run_function(() => tab.click("Send report"))
    expect tab.is_visible("Your report on Up has been sent. It answered First.")
    [listed] = reports_at(first, "Up") else panic("it isn't listed once")
    expect is_in_minute(listed.inspected_at, "12:00") and is_in_minute(listed.filed_at, "12:04")
    expect reports_at(second, "Up").is_empty() and call_list(open_board(second)) == "Up, Low, Pond"
  })
}

test "it's refused if the end is corrected to after it was chosen, and can be chosen afresh" {
  play(() => {
    valley = Valley.with_pond().after_rain(3)
    tab = valley.ann.open_tab("/")
    for label in ["Report on Up", "All clear", "Just now"] { tab.click(label) }
    tab.type("Notes, if any", "Spillway clear")
    wait(4m)
    valley.correct_storm(storm => { storm.ended_at = at("12:03") })
    tab.click("Send report")
    expect reports_at(valley, "Up").is_empty()
    expect tab.texts(css(".field-error"))
      == ["That's before the storm ended, so it can't count as all clear. Please look again."]
    expect tab.value("Notes, if any") == "Spillway clear"

    wait(16m)
    tab.click("Just now")
    tab.click("Send report")
    up = check_at(valley.ann, "Up")
    expect up.answer == :all_clear and is_in_minute(up.reports[0].inspected_at, "12:20")
    expect up.reports[0].note?.text == "Spillway clear"
  })
}
