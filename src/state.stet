// What the server saves, and the rules that it follows. Rows are held in memory, and each change is
// synced to a log on disk before the reply is sent.
import server/members
import server/private_rows { Private }
import server/saved_state
import server/store
import ./model/dam { County, Dam, place_key }
import ./model/phone_call { PhoneCall }
import ./model/report { Report }
import ./model/roll { Line }
import ./model/storm { Storm }
import ./notices
import ./roles { Role }
import ./rules

// A form shows the message that follows each `where`.
pub type UserName = Text
  where not it.is_blank() and it.char_count() <= 100, "Enter a name of up to 100 characters."

pub data DamIndexes {
  owner: store.Index<Text>,
  next: store.Index<Text>,
  place: store.Index<(Text, Text)>,
}

pub DamIndexes is store.Indexes<Text, Dam> {
  fn add_keys(edit self, _id: Text, dam: Dam) {
    if dam.owner_id is some(owner_id) { @owner.add(owner_id) }
    if dam.next_id is some(next_id) { @next.add(next_id) }
    @place.add_unique((place_key(dam.name), place_key(dam.county)))
  }
}

pub data ReportIndexes {
  storm_and_dam: store.Index<(Text, Text)>,
  concern_at: store.Index<Text>,       // by dam id, whether it's open or resolved
  open_concern_at: store.Index<Text>,  // by dam id
  open_concern_in: store.Index<Text>,  // by storm id
}

pub ReportIndexes is store.Indexes<Text, Report> {
  fn add_keys(edit self, _id: Text, report: Report) {
    @storm_and_dam.add((report.storm_id, report.dam_id))
    if report.finding == :concern { @concern_at.add(report.dam_id) }
    if report.is_open_concern() {
      @open_concern_at.add(report.dam_id)
      @open_concern_in.add(report.storm_id)
    }
  }
}

pub type DamTable = store.Table<Text, Dam, store.InMemory, DamIndexes>
pub type ReportTable = store.Table<Text, Report, store.InMemory, ReportIndexes>

// A roll call as it stood when it was closed, so that later changes to the dams don't rewrite it.
pub data Closing {
  at: Moment,
  lines: List<Line>,
  counties: List<County> = [],  // those that had a dam
}

// Stands in for the owner of a private row that only the engineers may read. The engineer who wrote
// it won't do, since she may be an owner one day.
pub const engineers_only = "engineers"

pub type State {
  // By user id. Show these to others, and not email addresses.
  pub names: store.Table<Text, UserName> = store.Table(),
  pub dams: DamTable = store.Table(),                        // by id
  pub storms: store.Table<Text, Storm> = store.Table(),      // by id
  pub closings: store.Table<Text, Closing> = store.Table(),  // by storm id
  pub reports: ReportTable = store.Table(),                  // by id

  // By storm id, dam id and the call's own id.
  pub phone_calls: store.Table<(Text, Text, Text), PhoneCall> = store.Table(),

  // A report's note, why an engineer resolved or withdrew it, and who "someone else" was. Each is
  // by report id, and belongs to the owner who made the report, or to `engineers_only` if it was
  // recorded.
  pub notes: store.Table<Text, Private<Text>> = store.Table(),
  pub reasons: store.Table<Text, Private<Text>> = store.Table(),
  pub informants: store.Table<Text, Private<Text>> = store.Table(),
}

pub State is store.Tables

pub const database = saved_state.Database<State>.new()

// Users sign in with an email address that they've shown is theirs. Their session is in a cookie.
pub const store_options: saved_state.Options = saved_state.Options {
  members: members.Options {
    token_transport: :cookie,
    names: :confirmed_emails,
    // So that an admin who leaves can be removed by another. Any admin can then demote or disable
    // the rest, so say that in your README.
    top_role: Role.admin.rank(),
  },
}

pub State is saved_state.Stored {
  keeps_members = true
  keeps_jobs = true
  staff_role = Role.engineer.rank()  // The lowest rank for an export that takes `Staff`.

  fn add_to_change(before: State, edit after: State, edit tx: saved_state.Tx) {
    notices.send_new(before, after, edit tx)
  }

  // This runs after every change, whichever mutation, job or sign-up made it. If a rule is broken,
  // nothing is saved. Each `proved require` shows that no mutation even tries to break its rule.
  fn rules(before: State, after: State, edit tx: saved_state.Tx) {
    // A new table won't compile until it's listed here, as a reminder to give it a rule.
    State {
      names: _,
      dams,
      storms: _,
      closings: _,
      reports,
      phone_calls: _,
      notes: _,
      reasons: _,
      informants: _,
    } = after

    is_engineer = roles.is_engineer(tx.role)
    tx.guard_rule(
      "only an engineer can set someone else's name",
      is_engineer or rules.leaves_others_names(before, after, tx.user_id),
    )

    kept_office = tx.keeps_rule(
      "only an engineer does the office's work",
      is_engineer or rules.leaves_office_work(before, after),
    )
    proved require kept_office

    kept_own_dams = tx.keeps_rule(
      "a report is in its sender's name, and is for their own dam unless it's recorded",
      rules.reports_are_own(before, after, tx.user_id),
    )
    proved require kept_own_dams

    kept_notes = tx.keeps_rule(
      "a note belongs to the owner who wrote it, or to the engineers if it's recorded",
      rules.notes_have_right_owners(before, after, tx.user_id),
    )
    proved require kept_notes

    kept_reasons = tx.keeps_rule(
      "a reason belongs to the owner who made the report, or to the engineers if it's recorded",
      rules.reasons_have_right_owners(before, after),
    )
    proved require kept_reasons

    kept_informants = tx.keeps_rule(
      "who someone else was belongs to the engineers",
      rules.informants_are_hidden(before, after),
    )
    proved require kept_informants

    kept_timely = tx.keeps_rule(
      "an inspection is in the past, and only a concern is from before the storm ended",
      rules.reports_are_timely(before, after, tx.now),
    )
    proved require kept_timely

    kept_reports = tx.keeps_rule(
      "nobody can change or remove a report or its note",
      rules.reports_stand(before, after),
    )
    proved require kept_reports

    kept_ended =
      tx.keeps_rule("no storm ends in the future", rules.storms_have_ended(before, after, tx.now))
    proved require kept_ended

    kept_storms = tx.keeps_rule("a storm isn't deleted", rules.storms_stay(before, after))
    proved require kept_storms

    kept_closings =
      tx.keeps_rule("a closed roll call stays as it stood", rules.closings_stand(before, after))
    proved require kept_closings

    kept_closed = tx.keeps_rule(
      "a closed roll call takes no reports, withdrawals or corrections",
      rules.leaves_closed_storms(before, after),
    )
    proved require kept_closed

    kept_settled = tx.keeps_rule(
      "a roll call isn't closed while its concerns are open",
      rules.closings_are_settled(before, after),
    )
    proved require kept_settled

    kept_lines = tx.keeps_rule(
      "a dam's name and county are each on one line",
      rules.names_are_one_line(before, after),
    )
    proved require kept_lines

    // This one is written out here, where the prover can follow it through the loops that edit
    // dams.
    concerns_stay = dams.all_changes(before.dams, (id, _, dam) => {
      dam is not none or reports.count_by(it => it.open_concern_at, id) == 0
    })

    kept_dams = tx.keeps_rule("a dam that has an open concern isn't removed", concerns_stay)
    proved require kept_dams
  }

  // These are checked after every change too, and on all the rows that a new release starts with.
  fn invariants(before: State, after: State, edit checks: saved_state.Checks) {
    checks.guard_rule("the next dam downstream is listed", rules.has_no_loose_ends(before, after))
    checks.guard_rule("a river never runs in a circle", rules.has_no_circles(before, after))
  }
}
