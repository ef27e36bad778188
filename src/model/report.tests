pub fn hour(count: Int) -> Moment { Moment.epoch() + 1h * count }

// Ann's report on the upper dam, which she files at noon.
pub fn found(finding: Finding, inspected: Int) -> Report {
  Report {
    storm_id: "march",
    dam_id: "upper",
    reporter_id: "ann",
    finding,
    inspected_at: hour(inspected),
    filed_at: hour(12),
  }
}

pub fn resolved(concern: Report) -> Report {
  Report { ..concern, resolution: Resolution { engineer_id: "eve", at: hour(12) } }
}

pub fn withdrawn(mistake: Report) -> Report {
  Report { ..mistake, withdrawal: Withdrawal { engineer_id: "eve", at: hour(12) } }
}

// The storm ended at six.
fn answer(reports: [Report]) -> Answer { answer_from(reports, hour(6)) }

test "an all clear counts from the moment that the storm ended" {
  expect answer([]) == :silent
  expect answer([Report { ..found(:all_clear, 6), inspected_at: hour(6) - 1ms }]) == :silent
  expect answer([found(:all_clear, 6)]) == :all_clear
  expect answer([found(:unreachable, 7), found(:all_clear, 5)]) == :unreachable
}

test "a concern counts even from during the storm, and outlasts any later report" {
  expect answer([found(:concern, 2), found(each(:all_clear, :unreachable), 9)]) == :concern
}

test "otherwise what was seen latest stands, and a tie goes to what was sent last" {
  expect answer([found(:unreachable, 8), found(:all_clear, each(8, 9))]) == :all_clear
  expect answer([found(:all_clear, 8), found(:unreachable, each(8, 9))]) == :unreachable
  expect answer([found(:unreachable, 8), found(:all_clear, 7)]) == :unreachable
  expect answer([found(:all_clear, 8), found(:unreachable, 7)]) == :all_clear
}

test "an all clear that doesn't count doesn't outrank an earlier try" {
  concern = resolved(found(:concern, 9))
  expect answer([concern, found(:all_clear, 8), found(:unreachable, 7)]) == :unreachable
}

test "a try counts from the moment that the storm ended" {
  expect answer([found(:all_clear, 5), found(:unreachable, 4)]) == :silent
  expect answer([Report { ..found(:unreachable, 6), inspected_at: hour(6) - 1ms }]) == :silent
  expect answer([found(:unreachable, 6), found(:unreachable, 5)]) == :unreachable
}

test "a resolved concern sets aside what was sent before it, even if that was seen later" {
  (earlier, concern) = (found(each(:all_clear, :unreachable), 11), resolved(found(:concern, 8)))
  expect answer([earlier, concern]) == :silent
  expect answer([earlier, concern, found(:all_clear, 10)]) == :all_clear
  expect answer([earlier, concern, found(:unreachable, 7)]) == :unreachable
}

test "after a concern is resolved, only a later inspection clears the dam" {
  concern = resolved(found(:concern, 8))
  expect answer([found(:all_clear, 7), concern]) == :silent
  expect answer([concern, found(:all_clear, 7)]) == :silent
  expect answer([concern, found(:all_clear, 9)]) == :all_clear
}

test "a withdrawn answer never counts, and the dam stands as its other reports leave it" {
  mistake = withdrawn(found(each(:all_clear, :unreachable), 10))
  expect answer([mistake]) == :silent
  expect answer([found(:unreachable, 7), mistake]) == :unreachable
  expect answer([mistake, found(:all_clear, 7)]) == :all_clear
  expect answer([found(:all_clear, 9), resolved(found(:concern, 8)), mistake]) == :silent
}
