// Two roll calls are open at once, and a concern is reported in just one of them.
import server/scenarios
import ./main { play }
import ./testing/large_valley

with scenarios

test "once a concern is resolved, its dam is unanswered in both roll calls" {
  play(() => {
    first = large_valley.after_storm()
    second = first.after(large_valley.second_storm())
    second.report("Summit", each(:all_clear, :unreachable), time: "07:00")
    first.report("Summit", :concern)
    first.resolve_all()
    expect first.answer_at("Summit") == :silent and second.answer_at("Summit") == :silent

    second.report("Summit", :all_clear, time: "08:30")
    expect first.answer_at("Summit") == :all_clear and second.answer_at("Summit") == :all_clear
  })
}

test "an all clear from before a concern was seen is refused in the other roll call too" {
  play(() => {
    first = large_valley.after_storm()
    second = first.after(large_valley.second_storm())
    first.report("Summit", :concern)
    stale = second.report_call("Summit", :all_clear, time: "07:59")
    expect second.bo.send(stale) fails e and e.message.starts_with("That's before the concern")
    first.resolve_all()
    first.close()
    expect second.bo.send(stale) fails e and e.message.starts_with("That's before the concern")
  })
}

test "an all clear is marked as not counting when the other roll call has a later concern" {
  play(() => {
    first = large_valley.after_storm()
    second = first.after(large_valley.second_storm())
    second.report("Summit", :all_clear, time: "07:00")
    first.report("Summit", :concern)
    expect second.answer_at("Summit") == :concern
    expect second.reports_at("Summit").map(report => report.too_early) == [some(:before_concern)]
  })
}
