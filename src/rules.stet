// The tests that `State.rules` and `State.invariants` put to every change, which name each one.
import ../share/one_line { is_one_line }
import ./model/report { Report }
import ./model/river
import ./state { State, engineers_only }

pub fn leaves_others_names(before: State, after: State, user_id: Str) -> Bool {
  after.names.all_changes(before.names, (member_id, _, _) => member_id == user_id)
}

pub fn leaves_office_work(before: State, after: State) -> Bool {
  after.dams.all_changes(before.dams, (_, _, _) => false)
    and after.storms.all_changes(before.storms, (_, _, _) => false)
    and after.closings.all_changes(before.closings, (_, _, _) => false)
    and after.phone_calls.all_changes(before.phone_calls, (_, _, _) => false)
    and after.reasons.all_changes(before.reasons, (_, _, _) => false)
    and after.reports.all_new_values(before.reports, report => report.resolution, it => it is none)
    and after.reports.all_new_values(before.reports, report => report.source, it => it is none)
    and after.reports.all_new_values(before.reports, report => report.withdrawal, it => it is none)
    and after.informants.all_changes(before.informants, (_, _, _) => false)
}

// ## Reports

// So an engineer can't leave out the source, and have her entry pass as the owner's.
pub fn reports_are_own(before: State, after: State, user_id: Str) -> Bool {
  after.reports.all_new_values(
    before.reports,
    report => (report.reporter_id, report.dam_id, report.source),
    ((by, dam_id, source)) => {
      dam = before.dams.get(dam_id) else return false
      by == user_id and (source is not none or dam.owner_id == user_id)
    },
  )
}

// A private row's owner decides who can read it. A note belongs to the owner who sent the report,
// or to the engineers if it was recorded.
pub fn notes_have_right_owners(before: State, after: State, user_id: Str) -> Bool {
  after.notes.all_changes(before.notes, (id, _, note) => {
    is_recorded = after.reports.get(id)?.source is not none
    note is none or note?.owner == if is_recorded { engineers_only } else { user_id }
  })
}

// So does the reason that it was resolved or withdrawn.
pub fn reasons_have_right_owners(before: State, after: State) -> Bool {
  after.reasons.all_changes(before.reasons, (id, _, reason) => {
    owner = reason?.owner else return true
    report = after.reports.get(id) else return false
    owner == if report.source is none { report.reporter_id } else { engineers_only }
  })
}

pub fn informants_are_hidden(before: State, after: State) -> Bool {
  after.informants.all_new_values(before.informants, it => it.owner, id => id == engineers_only)
}

pub fn reports_are_timely(before: State, after: State, now: Moment) -> Bool {
  after.reports.all_new_values(
    before.reports,
    report => (report.storm_id, report.finding, report.inspected_at),
    ((storm_id, finding, inspected_at)) => {
      storm = after.storms.get(storm_id) else return false
      inspected_at <= now and (finding == :concern or inspected_at >= storm.ended_at)
    },
  )
}

// All that can happen to a report is that an open concern is resolved, or that any other answer
// that was recorded is withdrawn.
pub fn reports_stand(before: State, after: State) -> Bool {
  after.notes.all_old_rows(before.notes, _ => false)
    and after.reasons.all_old_rows(before.reasons, _ => false)
    and after.informants.all_old_rows(before.informants, _ => false)
    and after.reports.all_changes(before.reports, (_, old_report, new_report) => {
      earlier = old_report else return true
      if earlier.finding == :concern {
        earlier.resolution is none
          and new_report == Report { ..earlier, resolution: new_report?.resolution }
      } else {
        earlier.source is not none
          and earlier.withdrawal is none
          and new_report == Report { ..earlier, withdrawal: new_report?.withdrawal }
      }
    })
}

// ## Storms

pub fn storms_have_ended(before: State, after: State, now: Moment) -> Bool {
  after.storms.all_new_values(before.storms, storm => storm.ended_at, end => end <= now)
}

pub fn storms_stay(before: State, after: State) -> Bool {
  after.storms.all_changes(before.storms, (_, _, storm) => storm is not none)
}

// It can be reopened, which removes it.
pub fn closings_stand(before: State, after: State) -> Bool {
  after.closings.all_changes(
    before.closings,
    (_, old_one, new_one) => old_one is none or new_one is none,
  )
}

pub fn leaves_closed_storms(before: State, after: State) -> Bool {
  State { storms, closings, reports, .. } = after
  no_corrections = storms.all_changes(
    before.storms,
    (id, old_storm, _) => old_storm is none or not closings.has(id),
  )
  no_corrections
    and reports.all_new_values(
      before.reports,
      it => (it.storm_id, it.withdrawal),
      ((id, _)) => not closings.has(id),
    )
}

pub fn closings_are_settled(before: State, after: State) -> Bool {
  after.closings.all_changes(before.closings, (id, _, closing) => {
    closing is none or after.reports.count_by(it => it.open_concern_in, id) == 0
  })
}

// ## Dams

// This isn't in their types, since a dam that an earlier release saved may have a line break.
pub fn names_are_one_line(before: State, after: State) -> Bool {
  after.dams.all_new_values(before.dams, dam => dam.name, name => is_one_line(name))
    and after.dams.all_new_values(before.dams, dam => dam.county, county => is_one_line(county))
}

pub fn has_no_loose_ends(before: State, after: State) -> Bool {
  after.dams.all_changes(before.dams, (id, _, dam) => match dam {
    some(saved) => if saved.next_id is some(next_id) { after.dams.has(next_id) } else { true }
    none => after.dams.count_by(it => it.next, id) == 0
  })
}

pub fn has_no_circles(before: State, after: State) -> Bool {
  // Most changes leave the dams alone, and needn't pay for a copy of them.
  if after.dams.all_changes(before.dams, (_, _, _) => false) { return true }
  dams = after.dams.all().to_map()
  after.dams.all_changes(before.dams, (id, _, _) => not river.runs_in_circle(dams, id))
}
