// Gathers the saved rows that the model works from. These don't ask who is looking, so a query
// reaches them through access.stet.
import ./model/report { Report }
import ./model/river { Dams }
import ./model/roll { Facts, Line }
import ./model/storm { Storm }
import ./state { State }

pub fn open_concerns(db: State) -> Map<Text, Report> {
  db.reports.all_by(it => it.open_concern_at).to_map()
}

// Returns a line for each of these dams, and for the others that their lines depend on. Those are
// the ones that have a concern, and everything downstream. So an owner's screen doesn't cost as
// much as the whole state's.
pub fn roll_of(db: State, storm_id: Str, storm: Storm, dam_ids: [Text]) -> List<Line> {
  concerned = concerned_ids(db)
  dams = with_all_below(db, concerned + dam_ids)
  reports = Map.of(dams.keys(), id => (id, reports_to_weigh(db, storm_id, id)))
  roll.lines(Facts { storm, dams, reports, concerned })
}

fn concerned_ids(db: State) -> List<Text> {
  var ids = List<Text>()
  for _, concern in open_concerns(db) {
    if not ids.has(concern.dam_id) { ids.push(concern.dam_id) }
  }

  ids
}

fn with_all_below(db: State, dam_ids: [Text]) -> Dams {
  var dams = Dams()
  for first_id in dam_ids {
    var next_id: Text? = first_id
    while next_id is some(id) and not dams.has(id) and db.dams.get(id) is some(dam) {
      dams[id] = dam
      next_id = dam.next_id
    }
  }

  dams
}

// Returns what a dam's answer is worked out from, oldest first. A concern calls for another look in
// every roll call, so that includes the ones that were reported for other storms and are resolved.
fn reports_to_weigh(db: State, storm_id: Str, dam_id: Str) -> List<Report> {
  sent = db.reports.all_with_key(it => it.storm_and_dam, (storm_id, dam_id)).to_list()
  resolved_elsewhere = db.reports
    .all_with_key(it => it.concern_at, dam_id)
    .to_list()
    .filter(((_, concern)) => concern.storm_id != storm_id and concern.resolution is not none)
  (sent + resolved_elsewhere).sorted_by(row => row.0[..]).map(row => row.1)
}

// These are from every storm, and may be resolved.
pub fn concerns_at(db: State, dam_id: Str) -> List<Report> {
  db.reports.all_with_key(it => it.concern_at, dam_id).values()
}

// By id, oldest first.
pub fn reports_on(db: State, storm_id: Str, dam_id: Str) -> Map<Text, Report> {
  db.reports.all_with_key(it => it.storm_and_dam, (storm_id, dam_id)).to_map()
}

// By id, newest first.
pub fn open_storms(db: State) -> Map<Text, Storm> {
  var storms = db.storms.all().reversed().to_map()
  storms.retain((id, _) => not db.closings.has(id))
  storms
}
