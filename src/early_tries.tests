// An "unable to reach" from before the storm ended, at six. The dams are Up, Low and Pond.
import test_tabs { css }
import time
import server/scenarios
import ./main { play }
import ./recording
import ./testing/mail { mail_to, once_mail_has_gone }
import ./testing/screens { call_list, open_board }
import ./testing/small_valley

with scenarios, test_tabs

test "it's refused, whether it's sent or recorded, but a concern counts from any time" {
  play(() => {
    valley = small_valley.after_storm()
    expect valley.report("Low", :unreachable, time: "05:59") fails e
      and e.message
        == "That's before the storm ended, so it can't count as unable to reach. Please try again once it's safe."
    long_ago = time.parse("1990-01-01T00:00:00Z") else panic("that's a time")
    recording = Server.recording.record(
      valley.storm_id,
      valley.dam_id("Pond"),
      :unreachable,
      long_ago,
      :owner,
    )
    expect valley.eve.send(recording) fails e
      and e.message.starts_with("That's before the storm ended")
    expect call_list(open_board(valley)) == "Up, Low, Pond"
    expect valley.reports_at("Low").is_empty() and valley.reports_at("Pond").is_empty()

    valley.report("Up", :concern, time: "01:00")
    expect valley.concerns_above("Low") == ["Up"]
  })
}

test "it counts from the very end, and not while a corrected end leaves it too early" {
  play(() => {
    valley = small_valley.after_storm()
    valley.report("Low", :unreachable, time: "06:00")
    expect valley.answer_at("Low") == :unreachable

    since = once_mail_has_gone()
    valley.correct_end("07:00")
    (board, own) = (open_board(valley), valley.bo.open_tab("/"))
    expect call_list(board) == "Up, Low, Pond"
    expect mail_to("bo", since) == ["- Low needs a check after March storm."]
    expect own.is_visible("The state is waiting for 1 report from you.")
    board.click(css(".unanswered button", text: "Low"))
    for tab in [board, own] {
      expect tab.texts(css(".reports .badge")) == ["Unable to reach"]
      expect tab.is_visible("This doesn't count, since it's from before the storm ended.")
    }

    valley.correct_end("06:00")
    expect valley.answer_at("Low") == :unreachable and valley.reports_at("Low")[0].too_early is none
  })
}
