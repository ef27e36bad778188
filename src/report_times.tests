// When a report has to have been seen in order to count. Every storm here ended at six. See also
// just_now.tests and clock_changes.tests.
import tasks
import test_tabs { css }
import time
import server/scenarios
import ./history { ShownRecording }
import ./main { play }
import ./recording
import ./testing/large_valley
import ./testing/mail { mail_to, once_mail_has_gone }
import ./testing/screens { call_list, counts, open_board }
import ./testing/small_valley
import ./testing/valley { at, check_at }

with scenarios, test_tabs

// ## From the storm's end until now

test "an all clear has to be from between the storm's end and now" {
  play(() => {
    valley = large_valley.after_storm()
    expect valley.report("Beaver", :all_clear, time: "05:59") fails e
      and e.message.starts_with("That's before the storm ended")
    expect valley.report("Beaver", :all_clear, time: "10:00") fails e
      and e.message.starts_with("That's in the future")
    valley.report("Beaver", :all_clear, time: "06:00")
    expect check_at(valley.ann, "Beaver").answer == :all_clear
  })
}

test "an early try is refused, whether it's sent or recorded, but a concern counts from any time" {
  play(() => {
    valley = small_valley.after_storm()
    expect valley.report("Low", :unreachable, time: "05:59") fails e
      and e.message
        == "That's before the storm ended, so it can't count as unable to reach. Please try again once it's safe."
    long_ago = time.parse("1990-01-01T00:00:00Z") else panic("that's a time")
    recording = Server.recording.record(
      valley.storm_id,
      valley.dam_id("Pond"),
      :unreachable,
      long_ago,
      :owner,
    )
    expect valley.eve.send(recording) fails e
      and e.message.starts_with("That's before the storm ended")
    expect call_list(open_board(valley)) == "Up, Low, Pond"
    expect valley.reports_at("Low").is_empty() and valley.reports_at("Pond").is_empty()

    valley.report("Up", :concern, time: "01:00")
    expect valley.concerns_above("Low") == ["Up"]
  })
}

test "a recorded all clear counts from the storm's end, even at a dam with no owner" {
  play(() => {
    (valley, since) = (small_valley.after_storm(), once_mail_has_gone())
    expect valley.record("Up", :all_clear, "05:59") fails e
      and e.message.starts_with("That's before the storm ended")
    valley.record("Up", :all_clear, "06:00")
    valley.record("Pond", :all_clear, "09:00", source: :state_inspection)
    tab = open_board(valley)
    expect call_list(tab) == "Low" and counts(tab) == "1 0 0 2 0"
    expect mail_to("ann", since)
      == ["- An engineer recorded an all clear for Up, after March storm."]

    [shown] = check_at(valley.ann, "Up").reports else panic("it isn't listed once")
    expect shown.finding == :all_clear and shown.inspected_at == at("06:00") and shown.note is none
    expect shown.recording == ShownRecording { engineer: "eve", source: :owner, informant: none }
    expect valley.reports_at("Up")[0].note?.text == "I looked."

    valley.correct_end("07:00")
    expect call_list(open_board(valley)) == "Up, Low" and valley.answer_at("Pond") == :all_clear
  })
}

test "a time in the future is refused before a missing note, in each sender's own words" {
  play(() => {
    valley = small_valley.after_storm()
    expect valley.report("Up", :concern, time: "12:30", note: "") fails e
      and e.field == "inspected.earlier"
      and e.message == "That's in the future. Report once you've been."
    expect valley.record("Up", :concern, "12:30", note: "") fails e
      and e.field == "seen_at"
      and e.message == "That's in the future."

    expect valley.report("Up", :concern, time: "08:00", note: "") fails e
      and e.field == "note"
      and e.message == "Say what you saw, so that the engineer can judge it."
    expect valley.record("Up", :concern, "08:00", note: "") fails e
      and e.field == "note"
      and e.message == "Say what was seen. A concern needs a note."
    expect valley.reports_at("Up").is_empty()
  })
}

// ## When the end is corrected

test "an all clear stops counting if the storm turns out to have ended after it" {
  play(() => {
    valley = large_valley.after_storm()
    valley.report("Beaver", :all_clear, time: "07:00")
    valley.correct_end("07:30")
    beaver = check_at(valley.ann, "Beaver")
    expect beaver.answer == :silent and beaver.reports[0].too_early == :before_storm_ended
  })
}

test "a dam is back on the call list if its all clear turns out to be from during the storm" {
  play(() => {
    valley = large_valley.after_storm()
    valley.report("High Lake", :all_clear, time: "07:00")
    valley.report("Beaver", :all_clear, time: "08:00")
    valley.correct_end("07:30")
    expect call_list(open_board(valley)) == "High Lake, Summit, Mill, Orchard, Lone Pond"
  })
}

test "a try counts from the very end, and not while a corrected end leaves it too early" {
  play(() => {
    valley = small_valley.after_storm()
    valley.report("Low", :unreachable, time: "06:00")
    expect valley.answer_at("Low") == :unreachable

    since = once_mail_has_gone()
    valley.correct_end("07:00")
    (board, own) = (open_board(valley), valley.bo.open_tab("/"))
    expect call_list(board) == "Up, Low, Pond"
    expect mail_to("bo", since) == ["- Low needs a check after March storm."]
    expect own.is_visible("The state is waiting for 1 report from you.")
    board.click(css(".unanswered button", text: "Low"))
    for tab in [board, own] {
      expect tab.texts(css(".reports .badge")) == ["Unable to reach"]
      expect tab.is_visible("This doesn't count, since it's from before the storm ended.")
    }

    valley.correct_end("06:00")
    expect valley.answer_at("Low") == :unreachable and valley.reports_at("Low")[0].too_early is none
  })
}

test "a dam that was only flagged isn't asked when its all clear stops counting" {
  play(() => {
    valley = small_valley.without_pond().after(small_valley.storm(in_y: 1))
    valley.report("Up", :concern)
    valley.report("Low", :all_clear, time: "07:00")
    valley.correct_end("07:30")
    tab = open_board(valley)
    expect tab.texts(css(".chain button")) == ["Low"]
    expect call_list(tab) == "" and counts(tab) == "0 1 0 0 1"
  })
}

// ## Which of several decides

test "the answer is what was seen latest, whoever sent it and whenever" {
  play(() => {
    valley = small_valley.after_storm()
    valley.report("Up", :all_clear, time: "10:00")
    valley.record("Up", :unreachable, "07:00")
    expect valley.reports_at("Up").size == 2 and valley.answer_at("Up") == :all_clear
    valley.record("Up", :unreachable, "10:00")
    expect valley.answer_at("Up") == :unreachable
    valley.report("Up", :all_clear, time: "09:00")
    expect valley.answer_at("Up") == :unreachable
    valley.report("Up", :all_clear, time: "11:00")
    expect valley.answer_at("Up") == :all_clear
    valley.report("Up", :unreachable, time: "08:00")
    expect valley.answer_at("Up") == :all_clear
  })
}
