// What was found at a dam, and what its reports add up to.

pub type Finding = all_clear | concern | unreachable

// Whose word an engineer recorded.
pub type Source = owner | state_inspection | someone_else

// A form shows the message that follows each `where`. A reason is for resolving or withdrawing.
pub type Note = Text where it.char_count() <= 2_000, "Keep it to 2,000 characters."

pub type Reason = Text
  where not it.is_blank() and it.char_count() <= 2_000, "Say why, in up to 2,000 characters."

pub data Resolution { engineer_id: Text, at: Moment }
pub data Withdrawal { engineer_id: Text, at: Moment }

// A report's note is kept apart from it, and so is who "someone else" was, so that nothing that's
// worked out here can give one away.
pub data Report {
  storm_id: Text,
  dam_id: Text,
  reporter_id: Text,  // the owner who sent it, or the engineer who recorded it
  finding: Finding,
  inspected_at: Moment,  // when they looked, or tried to get there
  filed_at: Moment,
  resolution: Resolution? = none,  // only for a concern
  source: Source? = none,          // none if it's the owner's own
  withdrawal: Withdrawal? = none,  // only for a recorded answer that isn't a concern
} where source != :someone_else or finding == :concern

pub fn Report.is_open_concern(self) -> Bool { @finding == :concern and @resolution is none }

// Why a report doesn't count.
pub type TooEarly = before_storm_ended | before_concern

// Returns none if the report is late enough to count. A concern counts whenever it was seen.
// `reports` has the same dam's concerns, from any storm.
pub fn Report.too_early(self, ended_at: Moment, reports: [Report]) -> TooEarly? {
  if @finding == :concern { return none }
  if @inspected_at < ended_at { return :before_storm_ended }
  if @finding == :all_clear
      and reports.any(other => other.finding == :concern and other.inspected_at > @inspected_at) {
    return :before_concern
  }

  none
}

pub type Answer = silent | concern | unreachable | all_clear

// Returns where a dam stands, given its reports in the order that they were filed. Unless a concern
// is open, the report that counts and was seen latest decides, since messages arrive out of order.
// A concern sets aside all that was filed before it, so once it's resolved the dam needs another
// look.
pub fn answer_from(reports: [Report], ended_at: Moment) -> Answer {
  claim result == due_answer(reports, ended_at)
  claim if result == :all_clear { has_sound_all_clear(reports, ended_at) }
  claim if result == :all_clear { hides_no_later_try(reports) }
  claim if result != :silent and result != :concern { has_visit_since(reports, ended_at) }
  claim if ends_with_fresh_all_clear(reports, ended_at) { result == :all_clear }

  // Nothing that's reported afterward hides a concern.
  claim (result == :concern)
    == any it in reports { it.finding == :concern and it.resolution is none }

  concerns = reports.filter(report => report.finding == :concern)
  if concerns.any(concern => concern.is_open_concern()) { return :concern }

  var latest: Size? = none
  for at, report in reports {
    invariant match latest {
      some(best) => is_latest(reports, ended_at, best, at)
      none => every other in 0..at { not is_in_force(reports, ended_at, other, at) }
    }

    if report.finding == :concern {
      latest = none
    } else if report.withdrawal is none and report.too_early(ended_at, concerns) is none {
      is_stale = latest is some(best) and reports[best].inspected_at > report.inspected_at
      if not is_stale { latest = at }
    }
  }

  deciding = latest else return :silent
  if reports[deciding].finding == :all_clear { :all_clear } else { :unreachable }
}

// ## The rules, for claims
// These call none of the code above, so that one slip can't change both.

pub spec fn due_answer(reports: [Report], ended_at: Moment) -> Answer {
  if any report in reports { report.finding == :concern and report.resolution is none } {
    :concern
  } else if latest_word_is(reports, ended_at, :unreachable) {
    :unreachable
  } else if latest_word_is(reports, ended_at, :all_clear) {
    :all_clear
  } else {
    :silent
  }
}

spec fn latest_word_is(reports: [Report], ended_at: Moment, finding: Finding) -> Bool {
  any at, report in reports {
    report.finding == finding and is_latest(reports, ended_at, at, reports.size)
  }
}

// Whether, of the first `filed` reports, the one at `at` is in force, and each other that's in
// force was seen before it, or else was seen at the same time and filed before it.
spec fn is_latest(reports: [Report], ended_at: Moment, at: Int, filed: Int) -> Bool {
  is_in_force(reports, ended_at, at, filed) and every other in 0..filed {
    if is_in_force(reports, ended_at, other, filed) {
      reports[other].inspected_at < reports[at].inspected_at
        or (reports[other].inspected_at == reports[at].inspected_at and other <= at)
    }
  }
}

// Whether it's one of the first `filed` reports, counts, and comes after every concern among them.
spec fn is_in_force(reports: [Report], ended_at: Moment, at: Int, filed: Int) -> Bool {
  0 <= at < filed <= reports.size
    and counts(reports[at], reports, ended_at)
    and every later in at..filed { reports[later].finding != :concern }
}

pub spec fn counts(report: Report, reports: [Report], ended_at: Moment) -> Bool {
  if report.withdrawal is not none { return false }
  match report.finding {
    :concern => true
    :unreachable => report.inspected_at >= ended_at
    :all_clear => report.inspected_at >= ended_at and every other in reports {
      if other.finding == :concern { other.inspected_at <= report.inspected_at }
    }
  }
}

// ## The harms, for claims
// These are worded apart from `due_answer`, so that they don't share a mistake in the rule.

// No dam is cleared by an inspection made before the storm ended, by the word of someone else, or
// by a withdrawn answer.
spec fn has_sound_all_clear(reports: [Report], ended_at: Moment) -> Bool {
  any report in reports {
    report.finding == :all_clear
      and report.inspected_at >= ended_at
      and report.source != :someone_else
      and report.withdrawal is none
  }
}

// At a dam that has had no concern, stale good news never hides that it can't be reached now.
spec fn hides_no_later_try(reports: [Report]) -> Bool {
  if reports.all(report => report.finding != :concern) {
    every tried in reports {
      if tried.finding == :unreachable and tried.withdrawal is none {
        any it in reports {
          it.finding == :all_clear and it.inspected_at >= tried.inspected_at
        }
      }
    }
  }
}

// Only a concern can answer for a dam that nobody has been to, or tried to, since the storm.
spec fn has_visit_since(reports: [Report], ended_at: Moment) -> Bool {
  any report in reports {
    report.finding != :concern and report.inspected_at >= ended_at
  }
}

// At a dam that has had no concern, an all clear from after the storm does count, unless it's
// withdrawn or something else was seen later.
spec fn ends_with_fresh_all_clear(reports: [Report], ended_at: Moment) -> Bool {
  reports.last() is some(last)
    and last.finding == :all_clear
    and last.inspected_at >= ended_at
    and last.withdrawal is none
    and reports.all(it => it.finding != :concern and it.inspected_at <= last.inspected_at)
}

// Resolving a concern never clears a dam, or brings back an earlier answer. It's unanswered until
// its owner sends something other than an all clear from before the concern was seen.
pub proof fn resolved_concern_needs_another_look(reports: [Report], ended_at: Moment, at: Size) {
  require at < reports.size and reports[at].finding == :concern
  require every report in reports { report.finding != :concern or report.resolution is not none }
  require every later in at + 1..reports.size {
    reports[later].finding == :all_clear and reports[later].inspected_at < reports[at].inspected_at
  }

  claim answer_from(reports, ended_at) == :silent
}

// No report from before the storm ended takes a dam off the call list, other than a concern.
pub proof fn early_reports_are_no_answer(reports: [Report], ended_at: Moment) {
  require every report in reports {
    report.finding != :concern and report.inspected_at < ended_at
  }

  claim answer_from(reports, ended_at) == :silent
}

// Nor does it change the answer that the dam's other reports give.
pub proof fn early_report_changes_nothing(
  earlier: List<Report>,
  early: Report,
  later: List<Report>,
  ended_at: Moment,
) {
  require early.inspected_at < ended_at and early.finding != :concern

  claim due_answer(earlier + [early] + later, ended_at) == due_answer(earlier + later, ended_at)
}

// A mistake that's withdrawn leaves no trace on the answer.
pub proof fn withdrawn_answer_changes_nothing(
  earlier: List<Report>,
  mistake: Report,
  later: List<Report>,
  ended_at: Moment,
) {
  require mistake.withdrawal is not none and mistake.finding != :concern

  claim due_answer(earlier + [mistake] + later, ended_at) == due_answer(earlier + later, ended_at)
}

// The answer depends on whether each concern is resolved, but not on who did that or when.
pub proof fn resolver_changes_nothing(one: [Report], other: [Report], ended_at: Moment) {
  require one.size == other.size
  require every i, report in one {
    other[i] == Report { ..report, resolution: other[i].resolution }
      and (other[i].resolution is none) == (report.resolution is none)
  }

  claim due_answer(one, ended_at) == due_answer(other, ended_at)
}
