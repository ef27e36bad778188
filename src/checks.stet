// What an owner is asked to check, and how they answer.
import json { Json }
import server/backend { Tx, User }
import server/private_rows { Private }
import ./access
import ./filing { ChosenAgo, Inspected }
import ./history { ShownReport }
import ./meaning
import ./model/dam { Inches }
import ./model/report { Answer, Finding, Note, Report }
import ./model/storm { Storm }
import ./state { State }

// One of an owner's dams, in one storm.
pub data Check {
  key dam_id: Text,
  dam_name: Text,
  county: Text,
  trigger: Inches,
  rainfall: Inches?,
  is_affected: Bool,  // Its rainfall calls for a check.
  is_waiting: Bool,   // It's on the call list.
  answer: Answer,
  has_concern: Bool,
  concerns_above: List<Text>,  // dams' names
  reports: List<ShownReport>,
}

// A page that was opened before a release still expects the old name.
pub Check is Json { is_affected as "is_asked" }

pub data StormChecks { key id: Text, name: Text, ended_at: Moment, checks: List<Check> }
pub data OwnDam { key id: Text, name: Text, county: Text, trigger: Inches, next_name: Text? }
pub data OwnDams { storms: List<StormChecks>, dams: List<OwnDam> }

export query mine(user: User, db: State) -> OwnDams {
  claim succeeds
    and shows_only_due_checks(db, user.id, result)
    and misses_no_check(db, user.id, result)
    and lists_just_own_dams(db, user.id, result)

  storms = access.open_storms(db, user).map((id, storm) => StormChecks {
    id,
    name: storm.name,
    ended_at: storm.ended_at,
    checks: checks_in(db, user, id, storm),
  })

  dams = access.own_dams(db, user).map((id, dam) => OwnDam {
    id,
    name: dam.name,
    county: dam.county,
    trigger: dam.trigger,
    next_name: dam.next_id.map(next_id => access.dam_name(db, next_id)),
  })

  OwnDams {
    storms: storms.filter(storm => not storm.checks.is_empty()),
    dams: dams.sorted_by(dam => dam.name[..]),
  }
}

pub fn checks_in(db: State, user: User, storm_id: Str, storm: Storm) -> List<Check> {
  claim every check in result { is_due(db, user.id, storm_id, storm, check) }
  claim every id: Text {
    if meaning.owns(db, user.id, id) and meaning.is_involved(db, storm_id, storm, id) {
      any check in result { check.dam_id == id }
    }
  }

  access.own_lines(db, user, storm_id, storm).map(line => Check {
    dam_id: line.dam_id,
    dam_name: line.dam.name,
    county: line.dam.county,
    trigger: line.dam.trigger,
    rainfall: line.rainfall,
    is_affected: line.is_affected,
    is_waiting: line.is_on_call_list(),
    answer: line.answer,
    has_concern: line.has_concern,
    concerns_above: line.concerns_above.map(id => access.dam_name(db, id)),
    reports: history.of_dam(db, user, storm_id, storm, line.dam_id),
  })
}

// The storms that a report was saved for, beginning with the one that it was sent for.
pub data Answered { storm_names: List<Text> }

export mutation send_report(
  user: User,
  edit db: State,
  edit tx: Tx,
  storm_id: Text,
  dam_id: Text,
  finding: Finding,
  inspected: Inspected,
  note: Note = "",
  chosen_ago: ChosenAgo? = none,
) -> Answered {
  spec sent = Report {
    storm_id,
    dam_id,
    reporter_id: user.id,
    finding,
    inspected_at: due_time(finding, inspected, chosen_ago, old tx.now),
    filed_at: old tx.now,
  }

  claim succeeds == is_acceptable(old db, sent, note)
  claim if fails { identical(db, old db) }
  claim if succeeds { lands_where_it_reaches(old db, db, sent) }
  claim if succeeds { names_storms_reached(old db, sent, result) }
  claim adds_only_copies(old db, db, sent, note)
  claim never_strays(old db, db, sent)
  claim if finding == :all_clear and chosen_ago is some(ago) {
    answers_only_storms_ended_by(old db, db, old tx.now - ago)
  }

  storm = access.storm_to_answer(db, user, storm_id, dam_id)
  report = Report {
    storm_id,
    dam_id,
    reporter_id: user.id,
    finding,
    inspected_at: filing.time_seen(finding, inspected, chosen_ago, tx.now),
    filed_at: tx.now,
  }

  concerns = access.concerns_for_user(db, user, dam_id)
  filing.check(report, note, storm, concerns, :owner, filing.time_field(inspected))

  others = also_answered(db, user, report)
  save_with_copies(edit db, edit tx, report, note, others)
  Answered { storm_names: [Text(storm.name)] + others.map((_, other) => Text(other.name)) }
}

// Returns the other storms that this report answers. An inspection says nothing about a storm that
// hadn't ended yet.
fn also_answered(db: State, user: User, report: Report) -> Map<Text, Storm> {
  claim if meaning.owns(db, user.id, report.dam_id) {
    every id: Text {
      is_other = id != report.storm_id and meaning.reaches(db, report, id)
      identical(result.get(id), if is_other { db.storms.row(id) } else { none })
    }
  }

  if report.finding != :all_clear { return Map() }
  var storms = access.storms_asking(db, user, report.dam_id)
  storms.retain((id, storm) => id != report.storm_id and storm.ended_at <= report.inspected_at)
  storms
}

// Saves it for its own storm, and for each of the others.
fn save_with_copies(
  edit db: State,
  edit tx: Tx,
  report: Report,
  note: Note,
  others: Map<Text, Storm>,
) {
  proved require not others.has(report.storm_id)

  save(edit db, edit tx, report, note)
  for other_id, _ in others {
    invariant every id: Text {
      (old db).reports.row(id) is none or db.reports.row(id) is not none
    }

    invariant every done_id: Text {
      (done_id == report.storm_id or (others.has(done_id) and not _rest.has(done_id)))
        == any id: Text { meaning.added(old db, db, id)?.storm_id == done_id }
    }

    invariant adds_only_copies(old db, db, report, note)

    save(edit db, edit tx, Report { ..report, storm_id: other_id }, note)
  }
}

fn save(edit db: State, edit tx: Tx, report: Report, note: Note) {
  id = tx.new_id()
  db.reports.insert(id, report)
  db.notes.insert(id, Private(report.reporter_id, Text(note)))
}

// ## The rules for an owner's screen, for claims

// Each check is for a dam of theirs that an open storm involves, and shows it as it stands.
spec fn shows_only_due_checks(db: State, user_id: Text, screen: OwnDams) -> Bool {
  every shown in screen.storms {
    meaning.open_storm(db, shown.id) is some(storm)
      and every check in shown.checks { is_due(db, user_id, shown.id, storm, check) }
  }
}

spec fn is_due(db: State, user_id: Text, storm_id: Text, storm: Storm, check: Check) -> Bool {
  db.dams.row(check.dam_id) is some(dam)
    and dam.owner_id == user_id
    and meaning.is_involved(db, storm_id, storm, check.dam_id)
    and check.is_affected == meaning.is_affected(storm, dam)
    and check.is_waiting == (meaning.standing(db, storm_id, storm, check.dam_id) == :silent)
    and check.answer == meaning.answer(db, storm_id, storm, check.dam_id)
    and check.has_concern == meaning.has_open_concern(db.reports, check.dam_id)
    and check.concerns_above.is_empty() != meaning.is_flagged(db, check.dam_id)
}

spec fn misses_no_check(db: State, user_id: Text, screen: OwnDams) -> Bool {
  every storm_id: Text {
    every dam_id: Text {
      if meaning.may_report(db, user_id, storm_id, dam_id) {
        any shown in screen.storms {
          shown.id == storm_id and any check in shown.checks { check.dam_id == dam_id }
        }
      }
    }
  }
}

spec fn lists_just_own_dams(db: State, user_id: Text, screen: OwnDams) -> Bool {
  every id: Text {
    meaning.owns(db, user_id, id) == any dam in screen.dams { dam.id == id }
  }
}

// ## The rules for a report, for claims

spec fn due_time(
  finding: Finding,
  inspected: Inspected,
  chosen_ago: ChosenAgo?,
  now: Moment,
) -> Moment {
  stated = if inspected is :earlier(typed) { typed } else { now }
  match chosen_ago {
    some(ago) if finding == :all_clear and now - ago < stated => now - ago
    else => stated
  }
}

spec fn is_acceptable(db: State, sent: Report, note: Text) -> Bool {
  meaning.may_report(db, sent.reporter_id, sent.storm_id, sent.dam_id)
    and sent.inspected_at <= sent.filed_at
    and (sent.finding != :concern or not note.is_blank())
    and meaning.is_late_enough(db, sent.storm_id, sent.dam_id, sent.finding, sent.inspected_at)
}

// It's saved in each roll call that it reaches, and in no other.
spec fn lands_where_it_reaches(before: State, after: State, sent: Report) -> Bool {
  every storm_id: Text {
    meaning.reaches(before, sent, storm_id)
      == any id: Text { meaning.added(before, after, id)?.storm_id == storm_id }
  }
}

// The owner is told the names of just those storms.
spec fn names_storms_reached(db: State, sent: Report, told: Answered) -> Bool {
  every name: Text {
    told.storm_names.has(name) == any id: Text {
      meaning.reaches(db, sent, id) and db.storms.row(id)?.name == name
    }
  }
}

// Whether each new report differs from `sent` only in its storm, has its note, and is the only new
// one for that storm.
spec fn adds_only_copies(before: State, after: State, sent: Report, note: Text) -> Bool {
  every id: Text {
    if meaning.added(before, after, id) is some(saved) {
      saved == Report { ..sent, storm_id: saved.storm_id }
        and identical(after.notes.row(id), some(Private(sent.reporter_id, note)))
        and every other: Text {
          if meaning.added(before, after, other)?.storm_id == saved.storm_id { other == id }
        }
    }
  }
}

// It never lands on another dam, in a closed roll call, or in one that it's too early for. Nor does
// it spread to one that doesn't ask the dam.
spec fn never_strays(before: State, after: State, sent: Report) -> Bool {
  every id: Text {
    if meaning.added(before, after, id) is some(saved) {
      saved.dam_id == sent.dam_id
        and meaning.open_storm(before, saved.storm_id) is not none
        and meaning.is_late_enough(
          before, saved.storm_id, sent.dam_id, sent.finding, sent.inspected_at,
        )
        and (saved.storm_id == sent.storm_id or meaning.asks(before, saved.storm_id, sent.dam_id))
    }
  }
}

spec fn answers_only_storms_ended_by(before: State, after: State, chosen_at: Moment) -> Bool {
  every id: Text {
    if meaning.added(before, after, id) is some(saved) {
      before.storms.row(saved.storm_id) is some(answered) and answered.ended_at <= chosen_at
    }
  }
}
