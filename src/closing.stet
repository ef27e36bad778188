// Closing a roll call, which keeps it as it stood, and opening it again.
import calls { Seen }
import server/backend { Staff, Tx }
import ./access
import ./model/roll { Tally }
import ./state { Closing, State }

// `seen` is the tally that the engineer was shown, so she can't close over an answer that she
// hasn't seen.
export mutation close(
  staff: Staff,
  edit db: State,
  edit tx: Tx,
  storm_id: Text,
  seen: Seen<Tally>,
) {
  storm = access.open_storm(db, staff, storm_id)
  if db.reports.count_by(it => it.open_concern_in, storm_id) > 0 {
    fail calls.invalid("Resolve this storm's concerns before you close its roll call.")
  }

  lines = access.whole_roll(db, staff, storm_id, storm)
  seen.check_unchanged(Tally(lines))
  db.closings.insert(storm_id, Closing { at: tx.now, lines })
}

export mutation reopen(staff: Staff, edit db: State, storm_id: Text) {
  _ = access.any_storm(db, staff, storm_id)
  db.closings.remove(storm_id)
}
