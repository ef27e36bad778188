// How a report is dated, and what's checked before it's saved, whether an owner sends it or an
// engineer records it.
import calls
import time
import ./model/report { Finding, Report, TooEarly }
import ./model/storm { Storm }

// ## Dating an owner's report

// What their form says. `just_now` goes by the server's clock, since a phone's may be wrong.
pub type Inspected = just_now | earlier(Moment)

// How long ago they chose "Just now", which even a phone whose clock is wrong can measure. The page
// sends it until they type a time of their own.
pub type ChosenAgo = time.Milliseconds where it >= 0s

// An all clear may be sent long after the look, so it's never dated later than "Just now" was
// chosen. That goes for an `earlier` time too. When the page holds an all clear back, it fills that
// time in by the phone's clock, and a fast one could date it after a storm that the look came
// before.
pub fn time_seen(
  finding: Finding,
  inspected: Inspected,
  chosen_ago: ChosenAgo?,
  now: Moment,
) -> Moment {
  stated = if inspected is :earlier(given) { given } else { now }
  if finding == :all_clear and chosen_ago is some(ago) { min(stated, now - ago) } else { stated }
}

pub table time_field(inspected: Inspected) -> Str {
  :just_now   => "inspected"
  :earlier(_) => "inspected.earlier"
}

// ## Checking any report

// An owner has been to the dam, and an engineer may only have been told.
pub table Sender | if_in_future: Str                                | if_no_note: Str {
  owner          | "That's in the future. Report once you've been." | "Say what you saw, so that the engineer can judge it."
  engineer       | "That's in the future."                          | "Say what was seen. A concern needs a note."
}

table if_too_early(reason: TooEarly, finding: Finding) -> Str {
  :before_storm_ended | :unreachable => "That's before the storm ended, so it can't count as unable to reach. Please try again once it's safe."
  :before_storm_ended | _            => "That's before the storm ended, so it can't count as all clear. Please look again."
  :before_concern     | _            => "That's before the concern was seen, so it can't count as all clear."
}

// Refuses a report whose time isn't allowed, or a concern that has no note. `concerns` are the
// dam's, from any storm, and `field` is where the sender's form has the time.
pub fn check(
  report: Report,
  note: Str,
  storm: Storm,
  concerns: [Report],
  sender: Sender,
  field: Str,
) {
  if report.inspected_at > report.filed_at { fail calls.invalid(sender.if_in_future, field: field) }
  if report.too_early(storm.ended_at, concerns) is some(reason) {
    fail calls.invalid(if_too_early(reason, report.finding), field: field)
  }

  if report.finding == :concern and note.is_blank() {
    fail calls.invalid(sender.if_no_note, field: "note")
  }
}
