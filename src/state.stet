// What the server saves, and the rules that it follows. Rows are held in memory, and each change is
// synced to a log on disk before the reply is sent.
import server/members
import server/private_rows { Private }
import server/saved_state
import server/store
import ./model/dam { Dam, place_key }
import ./model/phone_call { PhoneCall }
import ./model/report { Report }
import ./model/river
import ./model/roll { Line }
import ./model/storm { Storm }
import ./notices
import ./roles { Role }

// A form shows the message that follows each `where`.
pub type UserName = Text
  where not it.is_blank() and it.char_count() <= 100, "Enter a name of up to 100 characters."

pub data DamIndexes {
  owner: store.Index<Text>,
  next: store.Index<Text>,
  place: store.Index<(Text, Text)>,
}

pub DamIndexes is store.Indexes<Text, Dam> {
  fn add_keys(edit self, _id: Text, dam: Dam) {
    if dam.owner_id is some(owner_id) { @owner.add(owner_id) }
    if dam.next_id is some(next_id) { @next.add(next_id) }
    @place.add_unique((place_key(dam.name), place_key(dam.county)))
  }
}

pub data ReportIndexes {
  storm_and_dam: store.Index<(Text, Text)>,
  open_concern_at: store.Index<Text>,  // by dam id
  open_concern_in: store.Index<Text>,  // by storm id
}

pub ReportIndexes is store.Indexes<Text, Report> {
  fn add_keys(edit self, _id: Text, report: Report) {
    @storm_and_dam.add((report.storm_id, report.dam_id))
    if report.is_open_concern() {
      @open_concern_at.add(report.dam_id)
      @open_concern_in.add(report.storm_id)
    }
  }
}

// A roll call as it stood when it was closed, so that later changes to the dams don't rewrite it.
pub data Closing { at: Moment, lines: List<Line> }

pub type State {
  // By user id. Show these to others, and not email addresses.
  pub names: store.Table<Text, UserName> = store.Table(),
  pub dams: store.Table<Text, Dam, store.InMemory, DamIndexes> = store.Table(),  // by id
  pub storms: store.Table<Text, Storm> = store.Table(),  // by id
  pub closings: store.Table<Text, Closing> = store.Table(),  // by storm id
  pub reports: store.Table<Text, Report, store.InMemory, ReportIndexes> = store.Table(),  // by id

  // By storm id, dam id and the call's own id.
  pub phone_calls: store.Table<(Text, Text, Text), PhoneCall> = store.Table(),

  // What the owner wrote, and why an engineer resolved their concern. Both are by report id, and
  // belong to whoever made the report.
  pub notes: store.Table<Text, Private<Text>> = store.Table(),
  pub reasons: store.Table<Text, Private<Text>> = store.Table(),
}

pub State is store.Tables

pub const database = saved_state.Database<State>.new()

// Users sign in with an email address that they've shown is theirs. Their session is in a cookie.
pub const store_options: saved_state.Options = saved_state.Options {
  members: members.Options {
    token_transport: :cookie,
    names: :confirmed_emails,
    // So that an admin who leaves can be removed by another. Any admin can then demote or disable
    // the rest, so say that in your README.
    top_role: Role.admin.rank(),
  },
}

pub State is saved_state.Stored {
  keeps_members = true
  keeps_jobs = true
  staff_role = Role.engineer.rank()  // The lowest rank for an export that takes `Staff`.

  fn add_to_change(before: State, edit after: State, edit tx: saved_state.Tx) {
    notices.send_new(before, after, edit tx)
  }

  // This runs after every change, whichever mutation, job or sign-up made it. If a rule is broken,
  // nothing is saved. Each `proved require` shows that no mutation even tries to break its rule.
  fn rules(before: State, after: State, edit tx: saved_state.Tx) {
    State { names, dams, storms, closings, reports, phone_calls, notes, reasons } = after
    is_engineer = roles.is_engineer(tx.role)

    only_own_name = names.all_changes(before.names, (member_id, _, _) => member_id == tx.user_id)
    tx.guard_rule("only an engineer can set someone else's name", only_own_name or is_engineer)

    leaves_office_work = dams.all_changes(before.dams, (_, _, _) => false)
      and storms.all_changes(before.storms, (_, _, _) => false)
      and closings.all_changes(before.closings, (_, _, _) => false)
      and phone_calls.all_changes(before.phone_calls, (_, _, _) => false)
      and reasons.all_changes(before.reasons, (_, _, _) => false)
      and reports.all_new_values(before.reports, report => report.resolution, it => it is none)
    kept_office =
      tx.keeps_rule("only an engineer does the office's work", is_engineer or leaves_office_work)
    proved require kept_office

    has_ended = storms.all_new_values(before.storms, storm => storm.ended_at, end => end <= tx.now)
    kept_has_ended = tx.keeps_rule("no storm ends in the future", has_ended)
    proved require kept_has_ended

    only_own_dams = reports.all_new_values(
      before.reports,
      report => (report.reporter_id, report.dam_id),
      ((reporter_id, dam_id)) => {
        reporter_id == tx.user_id and before.dams.get(dam_id)?.owner_id == tx.user_id
      },
    )
    kept_own_dams = tx.keeps_rule("owners report only for their own dams", only_own_dams)
    proved require kept_own_dams

    is_timely = reports.all_new_values(
      before.reports,
      report => (report.storm_id, report.finding, report.inspected_at),
      ((storm_id, finding, inspected_at)) => {
        storm = storms.get(storm_id) else return false
        inspected_at <= tx.now and (finding != :all_clear or inspected_at >= storm.ended_at)
      },
    )
    kept_timely = tx.keeps_rule(
      "an inspection is in the past, and an all clear is from after the storm",
      is_timely,
    )
    proved require kept_timely

    reports_stand = notes.all_old_rows(before.notes, _ => false)
      and reasons.all_old_rows(before.reasons, _ => false)
      and reports.all_changes(before.reports, (_, old_report, new_report) => {
        earlier = old_report else return true
        earlier.is_open_concern()
          and new_report == Report { ..earlier, resolution: new_report?.resolution }
      })

    kept_reports = tx.keeps_rule("nobody can change or remove a report or its note", reports_stand)
    proved require kept_reports

    only_own_notes = notes.all_new_values(before.notes, note => note.owner, id => id == tx.user_id)
    kept_own_notes = tx.keeps_rule("a note belongs to whoever wrote it", only_own_notes)
    proved require kept_own_notes

    concerns_stay = dams.all_changes(before.dams, (id, _, dam) => {
      dam is not none or reports.count_by(it => it.open_concern_at, id) == 0
    })

    kept_concerns = tx.keeps_rule("a dam that has an open concern isn't removed", concerns_stay)
    proved require kept_concerns

    stays_closed = storms.all_changes(
      before.storms,
      (id, old_storm, _) => old_storm is none or not closings.has(id),
    )
      and reports.all_new_values(
        before.reports,
        report => report.storm_id,
        id => not closings.has(id),
      )
    kept_closed = tx.keeps_rule("a closed roll call takes no reports or corrections", stays_closed)
    proved require kept_closed

    is_settled = closings.all_changes(before.closings, (id, _, closing) => {
      closing is none or reports.count_by(it => it.open_concern_in, id) == 0
    })

    kept_settled = tx.keeps_rule("a roll call isn't closed while its concerns are open", is_settled)
    proved require kept_settled
  }

  // These are checked after every change too, and on all the rows that a new release starts with.
  fn invariants(before: State, after: State, edit checks: saved_state.Checks) {
    State { dams, .. } = after
    if dams.all_changes(before.dams, (_, _, _) => false) { return }

    no_loose_ends = dams.all_changes(before.dams, (id, _, dam) => match dam {
      some(saved) => saved.next_id is none or dams.has(saved.next_id else "")
      none => dams.count_by(it => it.next, id) == 0
    })

    checks.guard_rule("the next dam downstream is a listed dam", no_loose_ends)

    by_id = dams.all().to_map()
    no_circles = dams.all_changes(before.dams, (id, _, _) => not river.runs_in_circle(by_id, id))
    checks.guard_rule("a river never runs in a circle", no_circles)
  }
}
