// Who may see and do what. An export gets its rows from here, by showing who is asking. Only the
// server can make a `Staff`, and it only makes one for an engineer.
import calls
import server/backend { Staff }
import ./model/dam { Dam }
import ./model/river { Dams }
import ./model/storm { Storm }
import ./state { State }

// ## Engineers

pub fn all_dams(db: State, _: Staff) -> Dams { db.dams.all().to_map() }

pub fn any_dam(db: State, _: Staff, id: Str) -> Dam {
  db.dams.get(id) else fail calls.not_found("That dam isn't on the list.")
}

pub fn any_storm(db: State, _: Staff, id: Str) -> Storm {
  db.storms.get(id) else fail calls.not_found("There's no such storm.")
}
