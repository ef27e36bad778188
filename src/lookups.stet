// Gathers the saved rows that the model works from. These don't ask who is looking, so a query
// reaches them through access.stet.
import ./model/report { Report }
import ./model/roll { Facts, Line }
import ./model/storm { Storm }
import ./state { State }

pub fn open_concerns(db: State) -> Map<Text, Report> {
  db.reports.all_by(it => it.open_concern_at).to_map()
}

// The ids of the dams that have an open concern.
pub fn concerned(db: State) -> List<Text> {
  db.dams.all().keys().filter(id => db.reports.count_by(it => it.open_concern_at, id) > 0)
}

// Returns a line for every dam in the state.
pub fn roll_of(db: State, storm_id: Str, storm: Storm) -> List<Line> {
  var reports = Map<Text, List<Report>>()
  for report in db.reports.all_with_key(it => it.storm, storm_id).values() {
    reports.get_or_insert(report.dam_id, []).push(report)
  }

  roll.lines(Facts { storm, dams: db.dams.all().to_map(), reports, concerned: concerned(db) })
}

// By id, oldest first.
pub fn reports_on(db: State, storm_id: Str, dam_id: Str) -> Map<Text, Report> {
  db.reports.all_with_key(it => it.storm_and_dam, (storm_id, dam_id)).to_map()
}

// By id, newest first.
pub fn open_storms(db: State) -> Map<Text, Storm> {
  var storms = db.storms.all().reversed().to_map()
  storms.retain((id, _) => not db.closings.has(id))
  storms
}
