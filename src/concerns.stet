// The concerns that are open, and how an engineer resolves one.
import calls
import server/backend { Now, Staff, Tx, User }
import server/private_rows { Private }
import ./access
import ./history { ShownRecording }
import ./meaning
import ./model/report { Answer, Reason, Report, Resolution }
import ./model/river
import ./state { State, engineers_only }

pub data Concern {
  key id: Text,
  dam_id: Text,
  storm_id: Text,
  storm_name: Text,
  inspected_at: Moment,
  note: Text,
  recording: ShownRecording?,
  flagged_ids: List<Text>,  // nearest first
}

// A dam is no safer because another storm has come, so these are from every storm. The one that
// flags the most dams comes first.
pub fn all_open(db: State, staff: Staff) -> List<Concern> {
  claim if succeeds { is_every_open_concern(db, result) }

  var found = List<Concern>()
  open = access.open_concerns(db, staff)
  for id, report in open {
    invariant every concern in found { is_placed(db, concern) }
    invariant every other: Text {
      (open.has(other) and not _rest.has(other)) == any concern in found { concern.id == other }
    }

    found.push(Concern {
      id,
      dam_id: report.dam_id,
      storm_id: report.storm_id,
      storm_name: access.any_storm(db, staff, report.storm_id).name,
      inspected_at: report.inspected_at,
      note: access.private_text(User.of_staff(staff), db.notes.get(id)) else "",
      recording: history.recording_of(db, User.of_staff(staff), id, report),
      flagged_ids: access.dams_below(db, staff, report.dam_id),
    })
  }

  found.sorted_by(concern => -concern.flagged_ids.size)
}

// How resolving a concern would leave its dam in one roll call.
pub data Outlook {
  answer: Answer?,  // none if it wouldn't be on the roll
  has_concern: Bool,
}

// This resolves it in a copy of the rows, so that the roll call's own rules give the answer. The
// concern may be from another storm.
export query outlook(staff: Staff, db: State, now: Now, storm_id: Text, id: Text) -> Outlook {
  claim if succeeds { comes_true(db, storm_id, id, result) }

  storm = access.open_storm(db, staff, storm_id)
  report = access.any_report(db, staff, id) else fail calls.not_found("There's no such concern.")
  var trial = copy db

  // allow(lost-edit): It's a dry run.
  trial.reports.put(id, Report {
    ..report,
    resolution: Resolution { engineer_id: staff.id, at: now },
  })

  line = access.line_for(trial, staff, storm_id, storm, report.dam_id)
  proof meaning.any_resolution_agrees(db, trial, id, storm_id, storm, line.dam_id)
  Outlook { answer: line.standing(), has_concern: line.has_concern }
}

// What a report says never changes, so its id is enough to say what the engineer saw. A newer
// concern at the same dam has another id, and stays open.
export mutation resolve(staff: Staff, edit db: State, edit tx: Tx, id: Text, reason: Reason) {
  claim succeeds == (meaning.open_concern(old db, id) is not none)
  claim if succeeds {
    meaning.resolves(old db, db, id) and identical(db.storms, (old db).storms)
  }

  var report =
    access.any_report(db, staff, id) else fail calls.not_found("There's no such concern.")
  if not report.is_open_concern() {
    fail calls.invalid("That concern has already been resolved.")
  }

  report.resolution = Resolution { engineer_id: staff.id, at: tx.now }
  reader = if report.source is none { report.reporter_id } else { engineers_only }
  db.reasons.insert(id, Private(reader, Text(reason)))
  db.reports.put(id, report)
}

// ## The rules, for claims

pub spec fn is_every_open_concern(db: State, concerns: [Concern]) -> Bool {
  opaque

  every id: Text {
    (meaning.open_concern(db, id) is not none) == any concern in concerns { concern.id == id }
  } and every concern in concerns { is_placed(db, concern) }
}

// Whether it's at the dam that it was reported for, has its source if it was recorded, and lists
// just the dams below it.
spec fn is_placed(db: State, concern: Concern) -> Bool {
  opaque

  meaning.open_concern(db, concern.id)?.dam_id == concern.dam_id
    and meaning.open_concern(db, concern.id)?.source == concern.recording?.source
    and river.lists_downstream(concern.flagged_ids, db.dams.contents(), concern.dam_id)
}

// Resolving the concern leaves its dam just as the outlook says, whoever does it and whenever.
spec fn comes_true(db: State, storm_id: Text, id: Text, told: Outlook) -> Bool {
  every after: State {
    if meaning.resolves(db, after, id) {
      meaning.open_storm(db, storm_id) is some(open)
        and db.reports.row(id) is some(concern)
        and told.answer == meaning.standing(after, storm_id, open, concern.dam_id)
        and told.has_concern == meaning.has_open_concern(after.reports, concern.dam_id)
    }
  }
}
