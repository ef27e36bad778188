// A dam's reports for one storm, as one person may see them.
import server/backend { User }
import ./access
import ./account
import ./model/report { Finding, Report, Source, TooEarly }
import ./model/storm { Storm }
import ./state { State }

pub data SignedNote { author: Text, text: Text }

// An engineer's decision to resolve a concern, or to withdraw an answer.
pub data ShownDecision { at: Moment, engineer: Text, reason: Text? }

// `informant` is who "someone else" was, which only an engineer is shown.
pub data ShownRecording { engineer: Text, source: Source, informant: Text? }

pub data ShownReport {
  key id: Text,
  finding: Finding,
  inspected_at: Moment,
  filed_at: Moment,
  too_early: TooEarly?,
  recording: ShownRecording?,  // none if it's an owner's own
  note: SignedNote?,           // none if this person may not read it
  resolution: ShownDecision?,
  withdrawal: ShownDecision?,
}

// Gives the newest first.
pub fn of_dam(
  db: State,
  user: User,
  storm_id: Str,
  storm: Storm,
  dam_id: Str,
) -> List<ShownReport> {
  // A recorded answer never passes as the owner's own, or a withdrawn one as still standing.
  claim every listed in result {
    db.reports.row(listed.id) is some(saved)
      and listed.recording?.source == saved.source
      and (listed.withdrawal is none) == (saved.withdrawal is none)
  }

  concerns = access.concerns_known_to(db, user, storm_id, dam_id)
  shown = access.reports_on(db, user, storm_id, dam_id).map((id, report) => ShownReport {
    id,
    finding: report.finding,
    inspected_at: report.inspected_at,
    filed_at: report.filed_at,
    too_early: report.too_early(storm.ended_at, concerns),
    recording: recording_of(db, user, id, report),
    note: access.private_text(user, db.notes.get(id))
      .map(text => SignedNote { author: account.name_of(db, report.reporter_id), text }),
    resolution: report.resolution.map(it => decision(db, user, id, it.engineer_id, it.at)),
    withdrawal: report.withdrawal.map(it => decision(db, user, id, it.engineer_id, it.at)),
  })

  shown.reversed()
}

fn decision(db: State, user: User, id: Str, engineer_id: Str, at: Moment) -> ShownDecision {
  ShownDecision {
    at,
    engineer: account.name_of(db, engineer_id),
    reason: access.private_text(user, db.reasons.get(id)),
  }
}

pub fn recording_of(db: State, user: User, id: Str, report: Report) -> ShownRecording? {
  ShownRecording {
    engineer: account.name_of(db, report.reporter_id),
    source: try report.source,
    informant: access.private_text(user, db.informants.get(id)),
  }
}
