// What the saved rows say about a roll call, written from NOTES.md for the claims to use. None of
// it is ever run. It reads whole tables and no index. The only code that it calls is
// `Storm.rain_in`, which has claims of its own in model/storm.stet.
part meaning_lemmas

import ./model/dam { Dam }
import ./model/report { Answer, Finding, Report, due_answer }
import ./model/river
import ./model/roll { Flag, Line, Standings, Tally }
import ./model/storm { Storm }
import ./state { ReportTable, State }

// This goes by rainfall alone.
pub spec fn is_affected(storm: Storm, dam: Dam) -> Bool {
  storm.rain_in(dam.county) is some(rain) and rain >= dam.trigger
}

// This is none unless the report with this id is a concern that hasn't been resolved.
pub spec fn open_concern(db: State, id: Text) -> Report? {
  report = try db.reports.row(id)
  if report.finding == :concern and report.resolution is none { report } else { none }
}

// It may be from any storm.
pub spec fn has_open_concern(reports: ReportTable, dam_id: Text) -> Bool {
  opaque

  any id: Text {
    reports.row(id) is some(report)
      and report.dam_id == dam_id
      and report.finding == :concern
      and report.resolution is none
  }
}

// It needn't count, and may be a concern that has been resolved.
pub spec fn has_report(reports: ReportTable, storm_id: Text, dam_id: Text) -> Bool {
  opaque

  any id: Text {
    reports.row(id) is some(report) and report.storm_id == storm_id and report.dam_id == dam_id
  }
}

// It's from this storm, and may have been resolved.
pub spec fn reported_concern(reports: ReportTable, storm_id: Text, dam_id: Text) -> Bool {
  opaque

  claim if result { has_report(reports, storm_id, dam_id) }

  any id: Text {
    reports.row(id) is some(report)
      and report.storm_id == storm_id
      and report.dam_id == dam_id
      and report.finding == :concern
  }
}

pub spec fn is_asked(db: State, storm_id: Text, storm: Storm, dam_id: Text) -> Bool {
  db.dams.row(dam_id) is some(dam)
    and (is_affected(storm, dam) or reported_concern(db.reports, storm_id, dam_id))
}

// Whether each of the dam's reports for this storm is from before it ended, and isn't an open
// concern.
pub spec fn has_only_early_reports(
  reports: ReportTable,
  storm_id: Text,
  storm: Storm,
  dam_id: Text,
) -> Bool {
  opaque

  every id: Text {
    if reports.row(id) is some(report) and report.storm_id == storm_id and report.dam_id == dam_id {
      report.inspected_at < storm.ended_at
        and (report.finding != :concern or report.resolution is not none)
    }
  }
}

pub spec fn threatens(db: State, upper_id: Text, lower_id: Text) -> Bool {
  has_open_concern(db.reports, upper_id) and river.flows_to(db.dams.contents(), upper_id, lower_id)
}

pub spec fn is_flagged(db: State, dam_id: Text) -> Bool {
  opaque

  any upper_id: Text { threatens(db, upper_id, dam_id) }
}

pub spec fn bears_on(report: Report, storm_id: Text, dam_id: Text) -> Bool {
  report.dam_id == dam_id
    and (report.storm_id == storm_id
      or (report.finding == :concern and report.resolution is not none))
}

// Ids sort in the order that they were given out, so the oldest comes first.
pub spec fn evidence(reports: ReportTable, storm_id: Text, dam_id: Text) -> [Report] {
  opaque

  reports.entries().filter(row => bears_on(row.1, storm_id, dam_id)).map(row => row.1)
}

pub spec fn answer(db: State, storm_id: Text, storm: Storm, dam_id: Text) -> Answer {
  opaque

  due = due_answer(evidence(db.reports, storm_id, dam_id), storm.ended_at)
  if due == :all_clear and has_open_concern(db.reports, dam_id) { :concern } else { due }
}

// Whether all that the line says is so.
pub spec fn is_true(db: State, storm_id: Text, storm: Storm, line: Line) -> Bool {
  db.dams.row(line.dam_id) == line.dam
    and line.rainfall == storm.rain_in(line.dam.county)
    and line.is_affected == is_affected(storm, line.dam)
    and line.answer == answer(db, storm_id, storm, line.dam_id)
    and line.has_concern == has_open_concern(db.reports, line.dam_id)
    and line.has_report == has_report(db.reports, storm_id, line.dam_id)
    and line.had_concern == reported_concern(db.reports, storm_id, line.dam_id)
    and names_threats(db, line)
    and river.counts_downstream(line.dams_below, db.dams.contents(), line.dam_id)
}

spec fn names_threats(db: State, line: Line) -> Bool {
  every upper_id: Text {
    line.concerns_above.has(upper_id) == threatens(db, upper_id, line.dam_id)
  }
}

// ## Owners

pub spec fn owns(db: State, user_id: Text, dam_id: Text) -> Bool {
  db.dams.row(dam_id) is some(dam) and dam.owner_id == user_id
}

// Whether the dam's owner is shown this storm, and may report for it.
pub spec fn is_involved(db: State, storm_id: Text, storm: Storm, dam_id: Text) -> Bool {
  db.dams.row(dam_id) is some(dam)
    and (is_affected(storm, dam)
      or answer(db, storm_id, storm, dam_id) != :silent
      or has_report(db.reports, storm_id, dam_id)
      or any upper_id: Text {
        threatens(db, upper_id, dam_id) and answer(db, storm_id, storm, upper_id) == :concern
      })
}

// This is none if there's no such storm, or its roll call is closed.
pub spec fn open_storm(db: State, storm_id: Text) -> Storm? {
  if db.closings.row(storm_id) is none { db.storms.row(storm_id) } else { none }
}

pub spec fn may_report(db: State, user_id: Text, storm_id: Text, dam_id: Text) -> Bool {
  owns(db, user_id, dam_id)
    and open_storm(db, storm_id) is some(storm)
    and is_involved(db, storm_id, storm, dam_id)
}

pub spec fn is_saved(db: State, report: Report) -> Bool {
  any id: Text { db.reports.row(id) == report }
}

// Whether a report with this finding and time is late enough to count.
pub spec fn is_late_enough(
  db: State,
  storm_id: Text,
  dam_id: Text,
  finding: Finding,
  inspected_at: Moment,
) -> Bool {
  match finding {
    :concern => true
    :unreachable => db.storms.row(storm_id) is some(storm) and inspected_at >= storm.ended_at
    :all_clear => could_clear(db, storm_id, dam_id, inspected_at)
  }
}

// The concerns may be from any storm.
spec fn could_clear(db: State, storm_id: Text, dam_id: Text, inspected_at: Moment) -> Bool {
  db.storms.row(storm_id) is some(storm)
    and inspected_at >= storm.ended_at
    and every other: Report {
      if is_saved(db, other) and other.dam_id == dam_id and other.finding == :concern {
        other.inspected_at <= inspected_at
      }
    }
}

// Whether this roll call is open, and asks about the dam.
pub spec fn asks(db: State, storm_id: Text, dam_id: Text) -> Bool {
  open_storm(db, storm_id) is some(storm) and is_asked(db, storm_id, storm, dam_id)
}

// Whether an owner's report, once it's accepted, belongs in this roll call.
pub spec fn reaches(db: State, sent: Report, storm_id: Text) -> Bool {
  storm_id == sent.storm_id
    or (sent.finding == :all_clear
      and asks(db, storm_id, sent.dam_id)
      and db.storms.row(storm_id) is some(storm)
      and storm.ended_at <= sent.inspected_at)
}

// This is none unless a change added a report with this id.
pub spec fn added(before: State, after: State, id: Text) -> Report? {
  if before.reports.row(id) is none { after.reports.row(id) } else { none }
}

// Whether `after` has the same dams and reports as `before`, except that this one is resolved. That
// may be by anyone, at any time.
pub spec fn resolves(before: State, after: State, id: Text) -> Bool {
  identical(after.dams, before.dams)
    and after.reports.differs_only_at(before.reports, id)
    and before.reports.row(id) is some(report)
    and after.reports.row(id)?.resolution is some(resolution)
    and after.reports.row(id) == Report { ..report, resolution }
}

// ## The whole state

// The dam's answer, or none if it isn't on the roll.
pub spec fn standing(db: State, storm_id: Text, storm: Storm, dam_id: Text) -> Answer? {
  if db.dams.row(dam_id) is none { return none }
  given = answer(db, storm_id, storm, dam_id)
  if is_asked(db, storm_id, storm, dam_id) or given != :silent { given } else { none }
}

// Whether each dam that's on the roll, is flagged, or has a concern or a report has one line, and
// every line is true.
pub spec fn is_whole_roll(db: State, storm_id: Text, storm: Storm, lines: [Line]) -> Bool {
  lines.all_distinct(line => line.dam_id)
    and every line in lines { is_true(db, storm_id, storm, line) }
    and every id in db.dams.contents().keys() {
      if standing(db, storm_id, storm, id) is not none
          or is_flagged(db, id)
          or has_open_concern(db.reports, id)
          or has_report(db.reports, storm_id, id) {
        any line in lines { line.dam_id == id }
      }
    }
}

pub spec fn is_tally(db: State, storm_id: Text, storm: Storm, tally: Tally) -> Bool {
  opaque

  ids = db.dams.contents().keys()
  tally.silent == ids.count(id => standing(db, storm_id, storm, id) == :silent)
    and tally.concern == ids.count(id => standing(db, storm_id, storm, id) == :concern)
    and tally.unreachable == ids.count(id => standing(db, storm_id, storm, id) == :unreachable)
    and tally.all_clear == ids.count(id => standing(db, storm_id, storm, id) == :all_clear)
    and tally.flagged == ids.count(id => is_flagged(db, id))
}

// Whether these have just the dams on the roll, each with its answer, and just the flags that
// stand.
pub spec fn are_standings(db: State, storm_id: Text, storm: Storm, shown: Standings) -> Bool {
  every id: Text { shown.answers.get(id) == standing(db, storm_id, storm, id) }
    and every flag: Flag {
      shown.flags.has(flag)
        == (db.dams.row(flag.dam_id) is not none and threatens(db, flag.source_id, flag.dam_id))
    }
}

// Whether these are the dams on the roll that have this answer, once each and in the right order.
pub spec fn is_ranking(
  db: State,
  storm_id: Text,
  storm: Storm,
  wanted: Answer,
  ids: [Text],
) -> Bool {
  opaque

  ids.all_distinct(id => id)
    and every id: Text { ids.has(id) == (standing(db, storm_id, storm, id) == wanted) }
    and every later in 0..ids.size {
      every earlier in 0..later { may_precede(db, ids[earlier], ids[later]) }
    }
}

// Those below a concern come first, and then those with the most dams beneath them.
spec fn may_precede(db: State, first_id: Text, second_id: Text) -> Bool {
  opaque

  if is_flagged(db, first_id) != is_flagged(db, second_id) { return is_flagged(db, first_id) }
  any more: Size {
    any fewer: Size {
      river.counts_downstream(more, db.dams.contents(), first_id)
        and river.counts_downstream(fewer, db.dams.contents(), second_id)
        and more >= fewer
    }
  }
}
