// An engineer withdraws an answer that was recorded by mistake.
import calls { ExportCall }
import tasks
import test_tabs { css }
import server/scenarios
import ./account { signed_in }
import ./main { play }
import ./recording
import ./testing/mail { mail_to, once_mail_has_gone }
import ./testing/screens { call_list, counts, open_board }
import ./testing/small_valley
import ./testing/valley { Valley, at, check_at }

with scenarios, test_tabs

fn withdraw_newest(valley: Valley, name: Str) -> ExportCall<()> {
  Server.recording.withdraw(valley.reports_at(name)[0].id, "The wrong dam.")
}

test "a dam stands as its other reports leave it, and its owner is asked again if there are none" {
  play(() => {
    valley = small_valley.after_storm()
    valley.report("Up", :unreachable, time: "07:00")
    for name in ["Up", "Low"] { valley.record(name, :all_clear, "09:00") }
    since = once_mail_has_gone()
    valley.eve.send(withdraw_newest(valley, "Up"))
    signed_in("admin").send(withdraw_newest(valley, "Low"))

    expect valley.answer_at("Up") == :unreachable and call_list(open_board(valley)) == "Low, Pond"
    expect mail_to("bo", since) == ["- Low needs a check after March storm."]
    for name in ["ann", "eve", "admin"] { expect mail_to(name, since).is_empty() }
    for (owner, name, engineer) in [
      (copy valley.ann, "Up", "eve"),
      (copy valley.bo, "Low", "Admin"),
    ] {
      withdrawal = check_at(owner, name).reports[0].withdrawal else panic("it isn't marked")
      expect withdrawal.engineer == engineer and withdrawal.reason is none
      expect valley.reports_at(name)[0].withdrawal?.reason == "The wrong dam."
    }
  })
}

test "only an engineer withdraws, once, and never an owner's report, a concern or a closed answer" {
  play(() => {
    valley = small_valley.after_storm()
    valley.record("Up", :all_clear, "09:00")
    valley.report("Low", :all_clear)
    valley.record("Pond", :unreachable, "09:00")
    twice = withdraw_newest(valley, "Pond")
    valley.eve.send(twice)
    valley.record("Pond", :concern, "09:00")
    valley.resolve_all()
    valley.record("Pond", :concern, "10:00")
    (since, before) = (once_mail_has_gone(), ["Up", "Low", "Pond"].map(it => valley.reports_at(it)))

    for (call, why) in [
      (twice, "That answer has already been withdrawn."),
      (withdraw_newest(valley, "Low"), "An owner's own report can't be withdrawn."),
      (withdraw_newest(valley, "Pond"), "A concern can't be withdrawn."),
      (Server.recording.withdraw(before[2][1].id, "Oops."), "A concern can't be withdrawn."),
      (Server.recording.withdraw("gone", "Oops."), "There's no such answer."),
    ] {
      expect valley.eve.send(call) fails e and e.message.starts_with(why)
    }

    expect valley.ann.send(withdraw_newest(valley, "Up")) fails e and e.kind is :forbidden
    for reason in [Text(""), Text(" "), "a".repeat(2_001)] {
      body = `{"id":"` + before[0][0].id + `","reason":"` + reason + `"}`
      expect valley.eve.post("/_calls/recording/withdraw", body).status() == 400
    }

    expect ["Up", "Low", "Pond"].map(it => valley.reports_at(it)) == before
    valley.resolve_all()
    valley.close()
    expect valley.eve.send(withdraw_newest(valley, "Up")) fails e
      and e.message == "This roll call has been closed."
    expect valley.reports_at("Up") == before[0]
    for name in ["ann", "bo", "eve", "admin"] { expect mail_to(name, since).is_empty() }
  })
}

test "a withdrawal doesn't bring back a report that a resolved concern set aside" {
  play(() => {
    valley = small_valley.after_storm()
    valley.report("Up", :unreachable, time: "11:00")
    valley.record("Up", :concern, "08:00", source: :state_inspection)
    expect valley.record("Up", :all_clear, "07:30") fails e
      and e.message.starts_with("That's before the concern was seen")
    valley.record("Up", :all_clear, "10:00")
    expect valley.answer_at("Up") == :concern and valley.concerns_above("Low") == ["Up"]
    valley.resolve_all()
    expect valley.answer_at("Up") == :all_clear
    valley.eve.send(withdraw_newest(valley, "Up"))
    expect call_list(open_board(valley)) == "Up, Low, Pond"
  })
}

test "a dam that wasn't asked leaves the roll again, but its withdrawn answer stays in sight" {
  play(() => {
    valley = small_valley.after_storm(in_x: 1)
    valley.record("Up", :all_clear, "09:00")
    expect counts(open_board(valley)) == "1 0 0 1 0"
    since = once_mail_has_gone()
    valley.eve.send(withdraw_newest(valley, "Up"))
    tab = open_board(valley)
    expect counts(tab) == "1 0 0 0 0" and tab.is_visible("Up")
    expect check_at(valley.ann, "Up").reports.size == 1 and mail_to("ann", since).is_empty()
  })
}

test "an all clear can be withdrawn after a correction has left it before the storm's end" {
  play(() => {
    valley = small_valley.after_storm()
    valley.record("Up", :all_clear, "06:30")
    valley.correct_end("07:00")
    valley.eve.send(withdraw_newest(valley, "Up"))
    valley.correct_end("06:00")
    expect valley.answer_at("Up") == :silent
  })
}

test "of two withdrawals and a closing at the same time, just one goes through" {
  play(() => {
    (valley, admin) = (small_valley.after_storm(), signed_in("admin"))
    valley.record("Up", :all_clear, "09:00")
    sending = [
      (copy valley.eve, withdraw_newest(valley, "Up")),
      (copy admin, withdraw_newest(valley, "Up")),
      (copy admin, valley.close_call()),
    ]

    first = each(0..3)
    statuses = tasks.map_index(3, i => {
      (engineer, call) = sending[(first + i) % 3]
      engineer.post_call(call).status()
    })

    expect statuses.count(it => it == 200) == 1 and statuses.all(it => it < 500)
    is_closed = valley.board().closed_at is not none
    expect valley.answer_at("Up") == if is_closed { :all_clear } else { :silent }
    expect (valley.reports_at("Up")[0].withdrawal is none) == is_closed
  })
}

// ## Through the page

test "she withdraws an answer in the drawer, and its owner sees that without the reason" {
  play(() => {
    valley = small_valley.after_storm()
    valley.record("Up", :all_clear, "09:00", note: "")
    valley.record("Up", :unreachable, "07:00", note: "")
    tab = open_board(valley)
    tab.click(css(".river button", text: "Up"))
    tab.click("Withdraw “All clear” from Mar 1, 2027, 9:00 AM")
    tab.type("Reason", " ")
    tab.click("Withdraw it")
    expect tab.has_text(css(".field-error"), "Say why")
    tab.type("Reason", "That was Low.")
    tab.click("Withdraw it")
    expect tab.count(css("dialog")) == 1 and counts(tab) == "2 0 1 0 0"
    expect tab.texts(css(".decision .note")) == ["That was Low."]
    expect tab.count(css(".reports button")) == 1

    own = valley.ann.open_tab("/")
    for shown in [tab, own] {
      expect shown.texts(css(".reports .badge")) == ["Unable to reach", "Withdrawn"]
      expect shown.texts(css(".reports del")) == ["All clear"]
      expect shown.texts(css(".decision small")) == ["Withdrawn by eve, Mar 1, 2027, 12:00 PM"]
      expect shown.count(css(".badge.success")) == 0
    }

    expect own.count(css(".reports button")) == 0 and not own.received_text().contains("That was")
  })
}

test "only a recorded answer that isn't a concern has the button, and only in an open roll call" {
  play(() => {
    valley = small_valley.after_storm()
    valley.report("Up", :all_clear)
    valley.record("Up", :concern, "08:00")
    valley.resolve_all()
    valley.record("Up", :all_clear, "09:00")
    is_closed = each(false, true)
    if is_closed { valley.close() }
    tab = open_board(valley)
    tab.click(css(".river button", text: "Up"))
    expect tab.count(css(".reports li")) == 3
    expect tab.count(css(".reports button")) == if is_closed { 0 } else { 1 }
    expect tab.texts(css(".sender"))[0]
      == "Recorded by eve, Mar 1, 2027, 12:00 PM · Source: The owner"
  })
}
