// How an owner's "Just now" is dated.
import test_tabs { BrowserTab, css }
import server/scenarios { TestHost, wait }
import ./main { play }
import ./model/report { Finding }
import ./testing/large_valley
import ./testing/screens { call_list, open_board }
import ./testing/small_valley
import ./testing/valley { at, check_at }

with scenarios, test_tabs

// A tab goes by this clock during the steps that are run on this machine.
fn phone_with_clock(ahead_by: Duration) -> TestHost {
  phone = scenarios.host("phone")
  phone.move_clock(ahead_by)
  phone
}

fn is_in_minute(moment: Moment, time: Str) -> Bool { at(time) <= moment < at(time) + 1m }

test "it doesn't clear a storm that ended after it was chosen, whatever the phone's clock says" {
  play(() => {
    first = small_valley.after_storm(name: "First")
    (phone, tab) = (phone_with_clock(each(0s, 1h, -1h)), first.ann.open_tab("/"))
    press_on(phone, tab, ["Report on Up", "All clear", "Just now"])
    wait(4m)
    second = first.after(small_valley.storm(name: "Second", ended_at: at("12:03")))
    press_on(phone, tab, ["Send report"])
    expect tab.is_visible("Your report on Up has been sent. It answered First.")
    [listed] = first.reports_at("Up") else panic("it isn't listed once")
    expect is_in_minute(listed.inspected_at, "12:00") and is_in_minute(listed.filed_at, "12:04")
    expect second.reports_at("Up").is_empty() and call_list(open_board(second)) == "Up, Low, Pond"
  })
}

test "it's refused if the end is corrected to after it was chosen, and can be chosen afresh" {
  play(() => {
    valley = small_valley.after_storm()
    tab = valley.ann.open_tab("/")
    for label in ["Report on Up", "All clear", "Just now"] { tab.click(label) }
    tab.type("Notes, if any", "Spillway clear")
    wait(4m)
    valley.correct_end("12:03")
    tab.click("Send report")
    expect valley.reports_at("Up").is_empty()
    expect tab.texts(css(".field-error"))
      == ["That's before the storm ended, so it can't count as all clear. Please look again."]
    expect tab.value("Notes, if any") == "Spillway clear"

    wait(16m)
    tab.click("Just now")
    tab.click("Send report")
    up = check_at(valley.ann, "Up")
    expect up.answer == :all_clear and is_in_minute(up.reports[0].inspected_at, "12:20")
    expect up.reports[0].note?.text == "Spillway clear"
  })
}

test "a time that they type stands, even if it's after they had chosen it" {
  play(() => {
    valley = small_valley.after_storm()
    tab = valley.ann.open_tab("/")
    for label in ["Report on Up", "All clear", "Just now"] { tab.click(label) }
    wait(9m)
    tab.click(each("Earlier", "Send report"))
    tab.type("Date and time", "2027-03-01T12:08")
    tab.click("Send report")
    expect valley.reports_at("Up").map(it => it.inspected_at) == [at("12:08")]
  })
}

test "it's weighed against what was seen since it was chosen" {
  play(() => {
    valley = small_valley.after_storm()
    tab = valley.ann.open_tab("/")
    for label in ["Report on Up", "All clear", "Just now"] { tab.click(label) }
    wait(4m)
    finding: Finding = each(:concern, :unreachable)
    valley.record("Up", finding, "12:02")
    tab.click("Send report")
    expect check_at(valley.ann, "Up").answer.name == finding.name
    expect tab.is_visible("That's before the concern was seen, so it can't count as all clear.")
      == (finding == :concern)
  })
}

test "the time that a phone spends asleep counts, though its steady clock stops" {
  play(() => {
    valley = small_valley.after_storm()
    tab = valley.ann.open_tab("/")
    for label in ["Report on Up", "All clear", "Just now"] { tab.click(label) }
    scenarios.move_clock(4m)
    tab.click("Send report")
    expect is_in_minute(valley.reports_at("Up")[0].inspected_at, "12:00")
  })
}

// ## After five minutes, an all clear is held back

test "a look from during the storm isn't sent later as just now" {
  play(() => {
    valley = large_valley.after_storm()
    tab = valley.bo.open_tab("/")
    tab.click("Report on Summit")
    tab.click("All clear")
    tab.click("Just now")
    tab.set_network(:offline)  // There's no signal at the dam.
    tab.click("Send report")
    wait(20m)
    valley.correct_end("09:15")
    tab.set_network(:ok)
    tab.click("Send report")
    wait(45s)
    expect check_at(valley.bo, "Summit").answer == :silent
    expect tab.is_checked("Earlier") and tab.value("Date and time") == "2027-03-01T09:00"

    // They go and look again.
    tab.click("Just now")
    tab.click("Send report")
    expect check_at(valley.bo, "Summit").answer == :all_clear
  })
}

test "one that's held back and changed to a concern keeps the time that was offered" {
  play(() => {
    valley = small_valley.after_storm()
    tab = valley.ann.open_tab("/")
    for label in ["Report on Up", "All clear", "Just now"] { tab.click(label) }
    wait(6m)
    tab.click("Send report")
    expect valley.reports_at("Up").is_empty() and tab.value("Date and time") == "2027-03-01T12:00"

    tab.click("Concern")
    tab.type("What did you see?", "Seepage")
    tab.click("Send report")
    [listed] = valley.reports_at("Up") else panic("it isn't listed once")
    expect listed.finding == :concern
    expect is_in_minute(listed.inspected_at, "12:00") and is_in_minute(listed.filed_at, "12:06")
  })
}

test "the offered time is still there if they choose again, and then go back to Earlier" {
  play(() => {
    valley = small_valley.after_storm()
    tab = valley.ann.open_tab("/")
    for label in ["Report on Up", "All clear", "Just now"] { tab.click(label) }
    wait(6m)
    for label in ["Send report", "Just now"] { tab.click(label) }
    expect tab.is_checked("Just now") and tab.is_focused("Just now")
    expect not tab.is_visible("Date and time")
    tab.click("Earlier")
    expect tab.value("Date and time") == "2027-03-01T12:00"
  })
}

test "however long a report waits, it's saved once, and an all clear has the time of the look" {
  set_time_limit(3m)
  play(() => {
    bo = large_valley.after_storm().bo
    (tab, finding) = (bo.open_tab("/"), each("All clear", "Concern", "Unable to reach"))
    (delay, is_offline) = (each(4m, 6m, 15m), each(false, true))
    tab.click("Report on Summit")
    tab.click("Just now")
    looked_at = Clock.now()
    tab.click(finding)
    tab.type(css("textarea"), "I looked.")
    if is_offline {
      tab.set_network(:offline)
      tab.click("Send report")
    }

    tab.hide()
    wait(delay)
    tab.show()
    tab.set_network(:ok)
    tab.click("Send report")

    // They may be asked to confirm the time, but bad news is never held back.
    if finding == "All clear" and delay > 5m and tab.is_visible("Send report") {
      tab.click("Send report")
    }

    [report] = check_at(bo, "Summit").reports else panic("it wasn't saved once")
    if finding == "All clear" {
      // The time that they confirm is to the minute.
      expect looked_at - (if delay > 5m { 1m } else { 1s }) <= report.inspected_at <= looked_at + 1s
    }
  })
}

// ## Whatever happens before it's sent

// What can happen between choosing "Just now" and sending the report.
type Delay = a_moment | four_minutes | six_minutes | no_signal | choose_again | clock_set_back
type Delays = List<Delay> where it.size <= 4
type Offset = Int where -90 <= it <= 90

test "an all clear is dated from the look, and bad news from when it's sent" (
  finding: Finding,
  minutes_fast: Offset,
  delays: Delays,
) {
  set_time_limit(3m)
  check_date(finding, 1m * minutes_fast, delays)
}

test "nor does a wrong clock date it later, once it has been held back or the clock is set" {
  set_time_limit(3m)
  check_date(:all_clear, each(1h, -1h), [each(:six_minutes, :four_minutes), each(Delay.all)])
}

fn check_date(finding: Finding, ahead_by: Duration, delays: [Delay]) {
  play(() => {
    valley = small_valley.after_storm()
    (phone, tab) = (phone_with_clock(ahead_by), valley.ann.open_tab("/"))
    press_on(phone, tab, ["Report on Up", "Just now"])
    var looked_at = Clock.now()
    phone.run_function(() => {
      tab.click(css("input[value='{finding.name}']"))
      tab.type(css("textarea"), "I looked.")
    })

    for delay in delays {
      phone.run_function(() => go_through(delay, phone, tab))
      if delay == :choose_again { looked_at = Clock.now() }
    }

    sent_at = Clock.now()
    is_held = finding == :all_clear and sent_at - looked_at > 5m
    if not tab.is_checked("Earlier") {
      press_on(phone, tab, ["Send report"])
      expect valley.reports_at("Up").is_empty() == is_held
    }

    if is_held { press_on(phone, tab, ["Send report"]) }

    [saved] = valley.reports_at("Up") else panic("it wasn't saved once")
    due = if finding == :all_clear { looked_at } else { sent_at }
    expect saved.inspected_at <= due + 1s

    // The time that they confirm is to the minute, and by their own clock.
    slow_by = max(0s, Clock.now() - phone.run_function(() => Clock.now()))
    expect saved.inspected_at >= due - if is_held { slow_by + 61s } else { 1s }
  })
}

fn go_through(delay: Delay, phone: TestHost, tab: BrowserTab) {
  match delay {
    :a_moment => wait(20s)
    :four_minutes => wait(4m)
    :six_minutes => wait(6m)
    :clock_set_back => phone.move_clock(-3m)
    :choose_again => tab.click("Just now")
    :no_signal => {
      tab.set_network(:offline, optional: true)
      tab.click("Send report")
      wait(45s)
      tab.set_network(:ok)
    }
  }
}

fn press_on(phone: TestHost, tab: BrowserTab, labels: [Str]) {
  phone.run_function(() => {
    for label in labels { tab.click(label) }
  })
}
