// Following up on one dam in a roll call: what has been reported, and who has phoned its owner.
import server/backend { Staff, Tx, User }
import ./access
import ./account
import ./history { ShownReport }
import ./model/phone_call { Outcome, PhoneCall }
import ./state { State }

pub data ShownCall { engineer: Text, at: Moment, outcome: Outcome }

// Both lists have the newest first.
pub data ReportsAndCalls { reports: List<ShownReport>, calls: List<ShownCall> }

export query reports_and_calls(
  staff: Staff,
  db: State,
  storm_id: Text,
  dam_id: Text,
) -> ReportsAndCalls {
  storm = access.any_storm(db, staff, storm_id)
  ReportsAndCalls {
    reports: history.of_dam(db, User.of_staff(staff), storm_id, storm, dam_id),
    calls: calls_about(db, staff, storm_id, dam_id),
  }
}

pub fn calls_about(db: State, staff: Staff, storm_id: Str, dam_id: Str) -> List<ShownCall> {
  access.phone_calls(db, staff, storm_id, dam_id).map(call => ShownCall {
    engineer: account.name_of(db, call.engineer_id),
    at: call.at,
    outcome: call.outcome,
  })
}

export mutation log_call(
  staff: Staff,
  edit db: State,
  edit tx: Tx,
  storm_id: Text,
  dam_id: Text,
  outcome: Outcome,
) {
  _ = access.open_storm(db, staff, storm_id)
  _ = access.any_dam(db, staff, dam_id)
  call = PhoneCall { engineer_id: staff.id, at: tx.now, outcome }
  db.phone_calls.insert((storm_id, dam_id, tx.new_id()), call)
}
