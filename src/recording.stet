// Answers that an engineer records, from what she's told or what the state saw, and how she
// withdraws a mistake.
import calls
import server/backend { Staff, Tx }
import server/private_rows { Private }
import ../share/one_line { is_one_line }
import ./access
import ./filing
import ./meaning
import ./model/report { Finding, Note, Reason, Report, Source, Withdrawal }
import ./model/storm { Storm }
import ./state { State, engineers_only }

pub type Informant = Text
  where not it.is_blank() and it.char_count() <= 100 and is_one_line(it),
    "Say who it was, on one line of up to 100 characters."

// A `Source`, with the name that's saved apart from the report.
pub type NamedSource = owner | state_inspection | someone_else(Informant)

table without_name(source: NamedSource) -> Source {
  :owner            => :owner
  :state_inspection => :state_inspection
  :someone_else(_)  => :someone_else
}

// The storm needn't involve the dam.
export mutation record(
  staff: Staff,
  edit db: State,
  edit tx: Tx,
  storm_id: Text,
  dam_id: Text,
  finding: Finding,
  seen_at: Moment,
  source: NamedSource,
  note: Note = "",
) {
  claim succeeds == may_record(old db, storm_id, dam_id, finding, seen_at, source, note, old tx.now)

  // What's saved is what she entered, in her name.
  claim if succeeds {
    any id: Text {
      meaning.added(old db, db, id) is some(saved)
        and (saved.storm_id, saved.dam_id, saved.reporter_id) == (storm_id, dam_id, old tx.user_id)
        and (saved.finding, saved.inspected_at, saved.filed_at) == (finding, seen_at, old tx.now)
        and is_new_from(source, saved)
    }
  }

  storm = access.open_storm(db, staff, storm_id)
  _ = access.any_dam(db, staff, dam_id)
  if source is :someone_else(_) and finding != :concern {
    fail calls.invalid(
      "“Someone else” can only raise a concern. It takes the owner or a state inspection to say that a dam is clear, or can't be reached.",
      field: "source",
    )
  }

  report = Report {
    storm_id,
    dam_id,
    reporter_id: tx.user_id,
    finding,
    inspected_at: seen_at,
    filed_at: tx.now,
    source: without_name(source),
  }

  concerns = access.concerns_for_engineer(db, staff, dam_id)
  filing.check(report, note, storm, concerns, :engineer, "seen_at")

  id = tx.new_id()
  db.reports.insert(id, report)
  db.notes.insert(id, Private(engineers_only, Text(note)))
  if source is :someone_else(name) {
    db.informants.insert(id, Private(engineers_only, Text(name)))
  }
}

// What a report says never changes, so its id is enough to say what the engineer saw.
export mutation withdraw(staff: Staff, edit db: State, edit tx: Tx, id: Text, reason: Reason) {
  claim succeeds == may_withdraw(old db, id)
  claim if succeeds {
    db.reports.row(id)?.withdrawal == Withdrawal { engineer_id: staff.id, at: old tx.now }
      and db.reports.differs_only_at((old db).reports, id)
  }

  var report = access.any_report(db, staff, id) else fail calls.not_found("There's no such answer.")
  _ = access.open_storm(db, staff, report.storm_id)
  if report.source is none {
    fail calls.invalid("An owner's own report can't be withdrawn.")
  }

  if report.finding == :concern {
    fail calls.invalid("A concern can't be withdrawn. Resolve it instead.")
  }

  if report.withdrawal is not none {
    fail calls.invalid("That answer has already been withdrawn.")
  }

  report.withdrawal = Withdrawal { engineer_id: staff.id, at: tx.now }
  db.reasons.insert(id, Private(engineers_only, Text(reason)))
  db.reports.put(id, report)
}

// ## The rules, for claims

spec fn may_record(
  db: State,
  storm_id: Text,
  dam_id: Text,
  finding: Finding,
  seen_at: Moment,
  source: NamedSource,
  note: Text,
  now: Moment,
) -> Bool {
  meaning.open_storm(db, storm_id) is not none
    and db.dams.row(dam_id) is not none
    and (finding == :concern or source is :owner | :state_inspection)
    and seen_at <= now
    and (finding != :concern or not note.is_blank())
    and meaning.is_late_enough(db, storm_id, dam_id, finding, seen_at)
}

// Whether it has this source, and is neither resolved nor withdrawn.
spec fn is_new_from(source: NamedSource, saved: Report) -> Bool {
  saved.resolution is none and saved.withdrawal is none and match source {
    :owner => saved.source == :owner
    :state_inspection => saved.source == :state_inspection
    :someone_else(_) => saved.source == :someone_else
  }
}

spec fn may_withdraw(db: State, id: Text) -> Bool {
  db.reports.row(id) is some(saved)
    and meaning.open_storm(db, saved.storm_id) is not none
    and saved.source is not none
    and saved.finding != :concern
    and saved.withdrawal is none
}
