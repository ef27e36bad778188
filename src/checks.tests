// Who is asked and who may report, by calls that are sent straight to the server, as anyone could.
import server/scenarios { anonymous, kill, start }
import ./account { joined }
import ./main { play }
import ./testing/large_valley
import ./testing/mail { once_mail_has_gone }
import ./testing/valley { at, check_at, dams_shown_to }

with scenarios

test "only the owners that a storm affected are asked, and only about those dams" {
  play(() => {
    valley = large_valley.after_storm()
    expect dams_shown_to(valley.ann) == ["High Lake", "Beaver", "Orchard"]
    expect dams_shown_to(valley.bo) == ["Summit"] and dams_shown_to(valley.cy) == ["Mill"]
    expect joined("mal").send(Server.checks.mine()) == OwnDams { storms: [], dams: [] }
    expect valley.report("Quarry", :all_clear) fails e
      and e.message.starts_with("This storm doesn't call for a check at that dam.")

    valley.correct_storm(storm => { storm.rainfall[0].inches = 4 })
    expect dams_shown_to(valley.bo) == ["Quarry", "Summit"]
  })
}

test "nobody but its owner can report for a dam, not even an engineer" {
  play(() => {
    valley = large_valley.after_storm()
    for other in [copy valley.bo, copy valley.eve, joined("mal")] {
      for name in ["High Lake", "Lone Pond"] {
        expect other.send(valley.report_call(name, :all_clear)) fails e
          and e.message == "That isn't one of your dams."
      }
    }

    expect anonymous().send(valley.report_call("High Lake", :all_clear)) fails e
      and e.kind is :signed_out
    expect check_at(valley.ann, "High Lake").reports.is_empty()
  })
}

test "a concern warns the owners below it, who may then report, and outlasts a lower reading" {
  play(() => {
    valley = large_valley.after_storm()
    valley.report("Mill", :all_clear)
    valley.report("High Lake", :concern, time: "03:00")
    valley.correct_storm(storm => { storm.rainfall[0].inches = 0 })
    expect check_at(valley.ann, "High Lake").answer == :concern
    for name in ["Mill", "Town"] {
      expect check_at(valley.cy, name).concerns_above == ["High Lake"]
    }

    expect check_at(valley.ann, "Beaver").concerns_above.is_empty()
    valley.report("Quarry", :all_clear)
  })
}

test "a report is saved once, even if the server crashes or its disk fails" {
  play(() => {
    valley = large_valley.after_storm()
    _ = once_mail_has_gone()  // so that the faults fall on the report, and not on the storm's mail
    (same_call, report) =
      (valley.ann.with_header("idempotency-key", "k1"), valley.report_call("Beaver", :concern))
    _ = simulate(() => same_call.post_call(report))
    _ = same_call.send(report)
    kill()
    start([])
    expect check_at(valley.ann, "Beaver").reports.size == 1
    expect check_at(valley.cy, "Town").concerns_above == ["Beaver"]
  })
}
