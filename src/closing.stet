// Closing a roll call, which keeps it as it stood, and opening it again.
import calls { Seen }
import server/backend { Staff, Tx }
import ./access
import ./meaning
import ./model/roll { Standings }
import ./state { Closing, State }

// `seen` is what the engineer's board showed, so she can't close on answers or flags that have
// changed since.
export mutation close(
  staff: Staff,
  edit db: State,
  edit tx: Tx,
  storm_id: Text,
  seen: Seen<Standings>,
) {
  // What she closes on has every dam as it stands, and so do the lines that are kept.
  claim if succeeds {
    meaning.open_storm(old db, storm_id) is some(open)
      and meaning.are_standings(old db, storm_id, open, seen.value)
      and db.closings.row(storm_id) is some(closing)
      and meaning.is_whole_roll(old db, storm_id, open, closing.lines)
  }

  // It's closed just when she saw what stands, and this storm's concerns are resolved.
  claim succeeds
    == (meaning.open_storm(old db, storm_id) is some(open)
      and meaning.are_standings(old db, storm_id, open, seen.value)
      and every id: Text { meaning.open_concern(old db, id)?.storm_id != storm_id })

  storm = access.open_storm(db, staff, storm_id)
  if db.reports.count_by(it => it.open_concern_in, storm_id) > 0 {
    fail calls.invalid("Resolve this storm's concerns before you close its roll call.")
  }

  lines = access.whole_roll(db, staff, storm_id, storm)
  standings = Standings(lines)
  proof meaning.standings_miss_nothing(db, storm_id, storm, lines)
  prove if meaning.are_standings(db, storm_id, storm, seen.value) { seen.value == standings } by {
    meaning.same_standings_are_equal(seen.value, standings)
  }

  seen.check_unchanged(standings)
  db.closings.insert(storm_id, Closing { at: tx.now, lines, counties: access.counties(db, staff) })
}

export mutation reopen(staff: Staff, edit db: State, storm_id: Text) {
  _ = access.any_storm(db, staff, storm_id)
  db.closings.remove(storm_id)
}
