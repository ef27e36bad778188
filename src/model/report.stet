// What an owner found at a dam, and what their reports add up to.

pub type Finding = all_clear | concern | unreachable

pub data Resolution { engineer_id: Text, at: Moment }

// A report's note is kept apart from it, so that nothing that's worked out here can give one away.
pub data Report {
  storm_id: Text,
  dam_id: Text,
  reporter_id: Text,
  finding: Finding,
  inspected_at: Moment,  // when they looked, or tried to get there
  filed_at: Moment,
  resolution: Resolution? = none,  // only for a concern
}

pub fn Report.is_open_concern(self) -> Bool { @finding == :concern and @resolution is none }

// Why an all clear doesn't count.
pub type TooEarly = before_storm_ended | before_concern

// Returns none if the report counts. Bad news counts whenever it was seen. `reports` has the same
// dam's concerns, from any storm.
pub fn Report.too_early(self, ended_at: Moment, reports: [Report]) -> TooEarly? {
  if @finding != :all_clear { return none }
  if @inspected_at < ended_at { return :before_storm_ended }
  if reports.any(other => other.finding == :concern and other.inspected_at > @inspected_at) {
    return :before_concern
  }

  none
}

pub type Answer = silent | concern | unreachable | all_clear

// Returns where a dam stands, given its reports in the order that they were filed. Unless a concern
// is open, the last report that counts decides. So after a concern is resolved, the dam needs
// another look.
pub fn answer_from(reports: [Report], ended_at: Moment) -> Answer {
  // An inspection made before the storm ended never counts as all clear.
  claim if result == :all_clear {
    any report in reports {
      report.finding == :all_clear and report.inspected_at >= ended_at
    }
  }

  // Nothing that's reported afterward hides a concern.
  claim (result == :concern)
    == any report in reports { report.finding == :concern and report.resolution is none }

  // At a dam that has had no concern, an all clear from after the storm does count.
  claim if reports.last() is some(last)
      and last.finding == :all_clear
      and last.inspected_at >= ended_at
      and reports.all(report => report.finding != :concern) {
    result == :all_clear
  }

  if reports.any(report => report.is_open_concern()) { return :concern }
  match reports.last_where(report => report.too_early(ended_at, reports) is none)?.finding {
    some(:all_clear) => :all_clear
    some(:unreachable) => :unreachable
    some(:concern) | none => :silent
  }
}
