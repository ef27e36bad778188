// Several roll calls are open at once: which of them an all clear answers, and what a concern in
// one does to the others.
import tasks
import test_tabs { css }
import server/scenarios { kill, start }
import ./checks
import ./closing
import ./history { SignedNote }
import ./main { play }
import ./model/storm { Rainfall }
import ./storms { CountyRain }
import ./testing/large_valley
import ./testing/mail { mail_to, once_mail_has_gone }
import ./testing/screens { call_list, counts, open_board }
import ./testing/small_valley
import ./testing/valley { Valley, at, checks_of, dams_shown_to }

with scenarios, test_tabs

// First ended at six, and Second at seven.
fn first_and_second(second_in_x: Rainfall = 3, second_in_y: Rainfall = 3) -> (Valley, Valley) {
  first = small_valley.after_storm(name: "First")
  second = first.after(
    small_valley.storm(in_x: second_in_x, in_y: second_in_y, name: "Second", ended_at: at("07:00"))
  )
  (first, second)
}

// ## An owner's all clear answers each one that asks the dam

test "one all clear answers both storms, and sends no mail" {
  play(() => {
    ((first, second), since) = (first_and_second(), once_mail_has_gone())
    told =
      first.ann.send(first.report_call("Up", :all_clear, time: "09:00", note: "Spillway clear"))
    expect told.storm_names == ["First", "Second"]
    expect first.ann.open_tab("/").is_visible("The state isn't waiting for any report from you.")
    for roll in [copy first, copy second] {
      expect call_list(open_board(roll)) == "Low, Pond"
      [listed] = roll.reports_at("Up") else panic("it isn't listed once")
      expect listed.finding == :all_clear and listed.inspected_at == at("09:00")
      expect listed.note == SignedNote { author: "ann", text: "Spillway clear" }
      expect listed.recording is none
    }

    low = second.dam_id("Low")
    bo_told = second.bo.send(Server.checks.send_report(second.storm_id, low, :all_clear, :just_now))
    expect bo_told.storm_names == ["Second", "First"]
    expect first.reports_at("Low")[0].inspected_at == second.reports_at("Low")[0].inspected_at
    for roll in [first, second] {
      tab = open_board(roll)
      expect call_list(tab) == "Pond" and counts(tab) == "1 0 0 2 0"
    }

    for name in ["ann", "bo", "eve", "admin"] { expect mail_to(name, since).is_empty() }
  })
}

test "the form says which storms it answered, and the screen lists the report under each" {
  play(() => {
    (first, _) = first_and_second()
    (finding, time, answered, listed) = each(
      ("All clear", "09:00", "First and Second", 2),
      ("All clear", "06:30", "First", 1),
      ("Unable to reach", "09:00", "First", 1),
    )

    tab = first.ann.open_tab("/")
    tab.click(css(".storms > :last-child .check button"))  // The newest storm is at the top.
    tab.click(finding)
    tab.click("Earlier")
    tab.type("Date and time", "2027-03-01T{time}")
    tab.type("Notes, if any", "Spillway clear")
    tab.click("Send report")
    expect tab.is_visible("Your report on Up has been sent. It answered {answered}.")
    expect tab.count(css(".reports .note"), showing: "Spillway clear") == listed
    expect tab.count(css(".badge"), showing: "Check needed") == 2 - listed
  })
}

test "an all clear doesn't reach a storm that hadn't ended when the dam was seen" {
  play(() => {
    (first, second) = first_and_second()
    told = first.ann.send(first.report_call("Up", :all_clear, time: "06:59"))
    expect told.storm_names == ["First"]
    first.report("Low", :all_clear, time: "07:00")
    expect call_list(open_board(first)) == "Pond" and call_list(open_board(second)) == "Up, Pond"
    expect second.reports_at("Up").is_empty()
    second.correct_end("06:30")
    expect second.answer_at("Up") == :silent
  })
}

test "a roll call asks a dam that had a concern there, but not one that's flagged or has answered" {
  play(() => {
    (first, second) = first_and_second(second_in_x: 1, second_in_y: 1)
    second.record("Up", :concern, "08:00")
    if each(false, true) { second.report("Low", :unreachable, time: "08:00") }

    before = second.reports_at("Low")
    first.report("Low", :all_clear, time: "09:00")
    expect second.reports_at("Low") == before

    second.resolve_all()
    first.report("Up", :all_clear, time: "09:00")
    expect second.answer_at("Up") == :all_clear
  })
}

test "an all clear spreads from a roll call that only warned its owner, to each that asks" {
  play(() => {
    (first, second) = first_and_second(second_in_y: 1)
    third = first.after(small_valley.storm(in_y: 2, name: "Third", ended_at: at("08:00")))
    second.report("Up", :concern)
    told = second.bo.send(second.report_call("Low", :all_clear, time: "09:00"))
    expect told.storm_names == ["Second", "Third", "First"]
    for roll in [first, second, third] { expect roll.reports_at("Low").size == 1 }
  })
}

test "a roll call that only later comes to ask the dam doesn't pick up an all clear" {
  play(() => {
    ((first, second), since) = (first_and_second(second_in_x: 1), once_mail_has_gone())
    told = first.ann.send(first.report_call("Up", :all_clear, time: "09:00"))
    expect told.storm_names == ["First"]
    expect second.reports_at("Up").is_empty()
    second.correct_storm(storm => { storm.rainfall[0].inches = 3 })
    expect call_list(open_board(second)) == "Up, Low, Pond"
    expect mail_to("ann", since) == ["- Up needs a check after Second."]
  })
}

test "nor does one that's reopened or entered later" {
  play(() => {
    (first, second) = first_and_second()
    first.close()
    told = second.ann.send(second.report_call("Up", :all_clear, time: "09:00"))
    expect told.storm_names == ["Second"]
    expect first.answer_at("Up") == :silent
    first.eve.send(Server.closing.reopen(first.storm_id))
    expect first.answer_at("Up") == :silent and first.reports_at("Up").is_empty()
    third = first.after(small_valley.storm(name: "Third", ended_at: at("08:00")))
    expect call_list(open_board(third)) == "Up, Low, Pond"
  })
}

test "an all clear stops the other's closing, and the next owner reads its note in neither" {
  play(() => {
    (first, second) = first_and_second()
    stale = second.close_call()
    first.report("Up", :all_clear, time: "09:00", note: "Spillway clear")
    expect second.eve.send(stale) fails e and e.code == "changed_elsewhere"
    expect seen_of_up(first.ann).map(it => it.note?.text)
      == [some("Spillway clear"), some("Spillway clear")]

    first.give_dam("Up", to: "bo")
    expect seen_of_up(first.bo).map(it => (it.finding, it.note))
      == [(:all_clear, none), (:all_clear, none)]
    tab = first.bo.open_tab("/")
    expect tab.received_text().contains("all_clear")
      and not tab.received_text().contains("Spillway")
  })
}

// Every report on Up that's on this owner's screen, under any storm.
fn seen_of_up(owner: scenarios.TestClient) -> List<history.ShownReport> {
  checks_of(owner).filter(check => check.dam_name == "Up").flat_map(check => check.reports)
}

test "an all clear and the other roll call's closing can't both get in first" {
  play(() => {
    (first, second) = first_and_second()
    (report, closing, turn) = (first.report_call("Up", :all_clear), second.close_call(), each(0, 1))
    statuses = tasks.map_index(2, i => {
      if i == turn {
        first.ann.post_call(report).status()
      } else {
        second.eve.post_call(closing).status()
      }
    })

    is_closed = second.board().closed_at is not none
    expect statuses[turn] == 200 and statuses[1 - turn] == if is_closed { 200 } else { 400 }
    expect first.reports_at("Up").size == 1
    expect second.reports_at("Up").size == if is_closed { 0 } else { 1 }
  })
}

test "an all clear is saved in both or neither, and once, even if the server or its disk fails" {
  play(() => {
    (first, second) = first_and_second()
    (same_call, report) =
      (first.ann.with_header("idempotency-key", "k1"), first.report_call("Up", :all_clear))
    _ = simulate(() => same_call.post_call(report))
    expect first.reports_at("Up").size == second.reports_at("Up").size
    expect same_call.send(report).storm_names == ["First", "Second"]
    kill()
    start([])
    expect first.reports_at("Up").size == 1 and second.reports_at("Up").size == 1
  })
}

// ## Any other report stays where it was given

test "unable to reach stays where it was sent, and outranks an all clear that was seen earlier" {
  play(() => {
    (first, second) = first_and_second()
    told = second.ann.send(second.report_call("Up", :unreachable, time: "10:00"))
    expect told.storm_names == ["Second"]
    expect call_list(open_board(first)) == "Up, Low, Pond"
    told_again = first.ann.send(first.report_call("Up", :all_clear, time: "09:00"))
    expect told_again.storm_names == ["First", "Second"]
    expect first.answer_at("Up") == :all_clear and second.answer_at("Up") == :unreachable
    expect second.reports_at("Up").map(it => it.finding) == [:all_clear, :unreachable]
    first.report("Up", :all_clear, time: "11:00")
    expect first.answer_at("Up") == :all_clear and second.answer_at("Up") == :all_clear
  })
}

test "a concern stays where it was sent, and an all clear doesn't end it in either roll call" {
  play(() => {
    (first, second) = first_and_second()
    told = second.ann.send(second.report_call("Up", :concern, time: "08:00"))
    expect told.storm_names == ["Second"]
    expect first.reports_at("Up").is_empty()
    first.report("Up", :all_clear, time: "09:00")
    for roll in [copy first, copy second] {
      expect roll.answer_at("Up") == :concern and roll.concerns_above("Low") == ["Up"]
    }

    second.resolve_all()
    expect first.answer_at("Up") == :all_clear and second.answer_at("Up") == :all_clear
  })
}

test "a recorded all clear stays where it was given, and a refused one is saved nowhere" {
  play(() => {
    (first, second) = first_and_second()
    first.record("Pond", :all_clear, "09:00", source: :state_inspection)
    expect call_list(open_board(second)) == "Up, Low, Pond"
    expect first.bo.send(first.report_call("Up", :all_clear, time: "09:00")) fails e
      and e.message == "That isn't one of your dams."
    expect first.report("Up", :all_clear, time: "12:30") fails e
      and e.message.starts_with("That's in the future.")

    // First would have taken each of these.
    expect second.report("Up", :all_clear, time: "06:30") fails e
      and e.message.starts_with("That's before the storm ended")
    second.close()
    expect second.report("Up", :all_clear, time: "09:00") fails e
      and e.message.starts_with("This roll call has been closed.")
    expect first.reports_at("Up").is_empty() and second.reports_at("Up").is_empty()
  })
}

test "a recorded all clear is for one roll call, but a recorded concern flags dams in both" {
  play(() => {
    first = small_valley.after_storm()
    second = first.after(small_valley.storm(ended_at: at("06:30")))
    first.record("Low", :all_clear, "09:00")
    expect call_list(open_board(first)) == "Up, Pond"
    expect call_list(open_board(second)) == "Up, Low, Pond"
    first.record("Up", :concern, "09:00")
    expect first.concerns_above("Low") == ["Up"] and second.concerns_above("Low") == ["Up"]
    expect second.record("Up", :all_clear, "08:59") fails e
      and e.message.starts_with("That's before the concern was seen")
  })
}

// ## A concern bears on every one

test "a concern that's still open ranks the next storm's dams too" {
  play(() => {
    var valley = large_valley.after_storm()
    valley.report("Summit", :concern)
    valley.report("High Lake", :all_clear)
    valley = valley.after(large_valley.storm(name: "Second storm", ended_at: at("08:30")))
    tab = open_board(valley)
    expect call_list(tab) == "Orchard, High Lake, Beaver, Summit, Mill, Lone Pond"
    expect tab.is_visible("Reported after March storm")
      and tab.is_visible("Has a concern from another storm")
  })
}

test "an open concern doesn't bring anyone into a later storm that missed them" {
  play(() => {
    valley = large_valley.after_storm()
    valley.report("High Lake", :concern)
    shower = storms.Details {
      ..large_valley.storm(),
      rainfall: [CountyRain { county: "Birch", inches: 0.5 }],
    }

    _ = valley.after(shower)
    expect dams_shown_to(valley.ann) == ["High Lake", "Beaver", "Orchard"]
    expect dams_shown_to(valley.cy) == ["Mill", "Town"]
  })
}

test "a resolved concern doesn't add its dam to a roll call that didn't ask it" {
  play(() => {
    first = small_valley.without_pond().after(small_valley.storm(in_y: 1))
    second = first.after(small_valley.storm(in_y: 1))
    first.report("Up", :concern, time: "08:00")
    first.report("Low", :concern, time: "09:00")
    first.resolve_all()
    expect call_list(open_board(second)) == "Up"
  })
}

test "once a concern is resolved, its dam is unanswered in both roll calls" {
  play(() => {
    first = large_valley.after_storm()
    second = first.after(large_valley.second_storm())
    second.report("Summit", each(:all_clear, :unreachable), time: "07:00")
    first.report("Summit", :concern)
    first.resolve_all()
    expect first.answer_at("Summit") == :silent and second.answer_at("Summit") == :silent

    second.report("Summit", :all_clear, time: "08:30")
    expect first.answer_at("Summit") == :all_clear and second.answer_at("Summit") == :all_clear
  })
}

test "an all clear from before a concern was seen is refused in the other roll call too" {
  play(() => {
    first = large_valley.after_storm()
    second = first.after(large_valley.second_storm())
    first.report("Summit", :concern)
    stale = second.report_call("Summit", :all_clear, time: "07:59")
    expect second.bo.send(stale) fails e and e.message.starts_with("That's before the concern")
    first.resolve_all()
    first.close()
    expect second.bo.send(stale) fails e and e.message.starts_with("That's before the concern")
  })
}

test "an all clear is marked as not counting when the other roll call has a later concern" {
  play(() => {
    first = large_valley.after_storm()
    second = first.after(large_valley.second_storm())
    second.report("Summit", :all_clear, time: "07:00")
    first.report("Summit", :concern)
    expect second.answer_at("Summit") == :concern
    expect second.reports_at("Summit").map(report => report.too_early) == [some(:before_concern)]
  })
}
