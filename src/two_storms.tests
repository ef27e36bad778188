// Two roll calls are open at once, and a concern is reported in just one of them.
import server/scenarios
import ./boards
import ./closing { close_now }
import ./concerns { open_ids }
import ./follow_up
import ./main { play }
import ./model/report { Answer }
import ./testing/large_valley
import ./testing/valley { Valley }

with scenarios

pub fn answer_at(valley: Valley, name: Str) -> Answer? {
  board = valley.eve.send(Server.boards.board(valley.storm_id))
  board.dams.first_where(dam => dam.name == name)?.answer
}

fn resolve_concern(valley: Valley) {
  valley.eve.send(Server.concerns.resolve(open_ids(valley)[0], "Debris cleared."))
}

test "once a concern is resolved, its dam is unanswered in both roll calls" {
  play(() => {
    first = large_valley.after_storm()
    second = first.after(large_valley.second_storm())
    second.report("Summit", each(:all_clear, :unreachable), time: "07:00")
    first.report("Summit", :concern)
    resolve_concern(first)
    expect answer_at(first, "Summit") == :silent and answer_at(second, "Summit") == :silent

    second.report("Summit", :all_clear, time: "08:30")
    expect answer_at(first, "Summit") == :all_clear and answer_at(second, "Summit") == :all_clear
  })
}

test "an all clear from before a concern was seen is refused in the other roll call too" {
  play(() => {
    first = large_valley.after_storm()
    second = first.after(large_valley.second_storm())
    first.report("Summit", :concern)
    stale = second.report_call("Summit", :all_clear, time: "07:59")
    expect second.bo.send(stale) fails e and e.message.starts_with("That's before the concern")
    resolve_concern(first)
    close_now(first)
    expect second.bo.send(stale) fails e and e.message.starts_with("That's before the concern")
  })
}

test "an all clear is marked as not counting when the other roll call has a later concern" {
  play(() => {
    first = large_valley.after_storm()
    second = first.after(large_valley.second_storm())
    second.report("Summit", :all_clear, time: "07:00")
    first.report("Summit", :concern)
    expect answer_at(second, "Summit") == :concern
    record = second.eve.send(Server.follow_up.record(second.storm_id, second.dam_id("Summit")))
    expect record.reports.map(report => report.too_early) == [some(:before_concern)]
  })
}
