// Gathers the saved rows that the model works from. These don't ask who is looking, so a query
// reaches them through access.stet. One that loops is given just the table that it reads, so that
// privacy.stet can prove that it doesn't depend on a note.
import server/store
import ./meaning
import ./model/report { Report }
import ./model/river { Dams }
import ./model/roll { Facts, Line }
import ./model/storm { Storm }
import ./state { Closing, DamTable, ReportTable, State }

pub fn open_concerns(reports: ReportTable) -> Map<Text, Report> {
  claim every id: Text {
    saved = reports.row(id)
    is_open = saved is some(report) and report.finding == :concern and report.resolution is none
    result.get(id) == if is_open { saved } else { none }
  }

  reports.all_by(it => it.open_concern_at).to_map()
}

// Returns a line for each of these dams, and for the others that their lines depend on. Those are
// the ones that have a concern, and everything downstream. So an owner's screen doesn't cost as
// much as the whole state's.
pub fn roll_of(db: State, storm_id: Str, storm: Storm, dam_ids: [Text]) -> List<Line> {
  claim every line in result { meaning.is_true(db, storm_id, storm, line) }
  claim result.all_distinct(line => line.dam_id)
  claim every id: Text {
    if db.dams.row(id) is not none
        and (dam_ids.has(id) or meaning.has_open_concern(db.reports, id)) {
      any line in result { line.dam_id == id }
    }
  }

  concerned = concerned_ids(db.reports)
  dams = with_all_below(db.dams, concerned + dam_ids)
  reports = reports_by_dam(db.reports, storm_id, dams)
  prove every id: Text {
    if dams.has(id) or concerned.has(id) {
      every lower_id: Text {
        river.flows_to(SpecMap.of(dams), id, lower_id)
          == river.flows_to(db.dams.contents(), id, lower_id)
      }
        and every count: Int {
          if river.counts_downstream(count, SpecMap.of(dams), id) {
            river.counts_downstream(count, db.dams.contents(), id)
          }
        }
    }
  } by {
    river.flows_alike(SpecMap.of(dams), db.dams.contents(), id)
  }

  roll.lines(Facts { storm_id, storm, dams, reports, concerned })
}

fn concerned_ids(reports: ReportTable) -> List<Text> {
  claim every id: Text { result.has(id) == meaning.has_open_concern(reports, id) }

  var ids = List<Text>()
  for _, concern in open_concerns(reports) {
    if not ids.has(concern.dam_id) { ids.push(concern.dam_id) }
  }

  ids
}

// Gives their ids, nearest first.
pub fn dams_below(listed: DamTable, dam_id: Text) -> List<Text> {
  claim river.lists_downstream(result, listed.contents(), dam_id)

  dams = with_all_below(listed, [dam_id])
  proof river.flows_alike(SpecMap.of(dams), listed.contents(), dam_id)
  river.below(dams, dam_id)
}

fn with_all_below(listed: DamTable, dam_ids: [Text]) -> Dams {
  // No river is cut short.
  claim river.has_whole_rivers(SpecMap.of(result), listed.contents())
  claim every id in dam_ids { result.has(id) == listed.contents().has(id) }

  var dams = Dams()
  for done, first_id in dam_ids {
    invariant is_whole_up_to(listed, dams, none)

    var next_id: Text? = first_id
    while next_id is some(id) and not dams.has(id) and listed.get(id) is some(dam) {
      invariant is_whole_up_to(listed, dams, next_id)
      invariant every i in 0..done { dams.has(dam_ids[i]) or listed.row(dam_ids[i]) is none }
      invariant dams.has(first_id) or next_id == first_id

      dams[id] = dam
      next_id = dam.next_id
    }
  }

  dams
}

// Whether these are saved dams, and each leads to another of them, or else to `pending`.
spec fn is_whole_up_to(listed: DamTable, dams: Dams, pending: Text?) -> Bool {
  every id: Text {
    if dams.get(id) is some(dam) {
      listed.row(id) == dam
        and if dam.next_id is some(next) {
          dams.has(next) or pending == next or listed.row(next) is none
        }
    }
  }
}

fn reports_by_dam(reports: ReportTable, storm_id: Str, dams: Dams) -> Map<Text, List<Report>> {
  claim every id: Text {
    if dams.has(id) {
      result.get(id) is some(found)
        and found == meaning.evidence(reports, storm_id, id)
        and meaning.has_report(reports, storm_id, id) == any it in found { it.storm_id == storm_id }
        and meaning.reported_concern(reports, storm_id, id)
          == any it in found { it.storm_id == storm_id and it.finding == :concern }
    }
  }

  var by_dam = Map<Text, List<Report>>()
  for id, _ in dams { by_dam[id] = reports_to_weigh(reports, storm_id, id) }

  by_dam
}

// Returns what a dam's answer is worked out from, oldest first. A concern calls for another look in
// every roll call, so that includes the ones that were reported for other storms and are resolved.
fn reports_to_weigh(reports: ReportTable, storm_id: Str, dam_id: Str) -> List<Report> {
  claim result == meaning.evidence(reports, storm_id, dam_id)
  claim meaning.has_report(reports, storm_id, dam_id)
    == any it in result { it.storm_id == storm_id }
  claim meaning.reported_concern(reports, storm_id, dam_id)
    == any it in result { it.storm_id == storm_id and it.finding == :concern }

  var by_id = reports_on(reports, storm_id, dam_id)
  concerns = concerns_at(reports, dam_id)
  for id, concern in concerns {
    invariant every other: Text {
      saved = reports.row(other)
      is_in = saved is some(report)
        and meaning.bears_on(report, storm_id, dam_id)
        and (report.storm_id == storm_id or not _rest.has(other))
      by_id.get(other) == if is_in { saved } else { none }
    }

    if concern.resolution is not none { by_id[id] = concern }
  }

  rows = oldest_first(by_id)
  spec due = reports.entries().filter(row => meaning.bears_on(row.1, storm_id, dam_id))
  prove due.strictly_sorted((a, b) => a.0 < b.0)
  prove every row in rows {
    reports.row(row.0) == row.1 and meaning.bears_on(row.1, storm_id, dam_id)
  }

  proof same_members_sorted(rows, due, (a, b) => a.0 < b.0)
  rows.map(row => row.1)
}

fn oldest_first(by_id: Map<Text, Report>) -> List<(Text, Report)> {
  claim result.strictly_sorted((a, b) => a.0 < b.0)
  claim every row: (Text, Report) { result.has(row) == (by_id.get(row.0) == row.1) }

  by_id.map((id, report) => (id, report)).sorted_by(row => row.0[..])
}

// By id. These are from every storm, and may be resolved.
pub fn concerns_at(reports: ReportTable, dam_id: Str) -> Map<Text, Report> {
  claim every id: Text {
    saved = reports.row(id)
    is_wanted = saved is some(report) and report.dam_id == dam_id and report.finding == :concern
    result.get(id) == if is_wanted { saved } else { none }
  }

  reports.all_with_key(it => it.concern_at, dam_id).to_map()
}

// By id, oldest first.
pub fn reports_on(reports: ReportTable, storm_id: Str, dam_id: Str) -> Map<Text, Report> {
  claim every id: Text {
    saved = reports.row(id)
    is_wanted = saved is some(report) and report.dam_id == dam_id and report.storm_id == storm_id
    result.get(id) == if is_wanted { saved } else { none }
  }

  reports.all_with_key(it => it.storm_and_dam, (storm_id, dam_id)).to_map()
}

// By id, newest first.
pub fn open_storms(db: State) -> Map<Text, Storm> {
  claim every id: Text { identical(result.get(id), meaning.open_storm(db, id)) }

  without_closed(db.storms.all().reversed().to_map(), db.closings)
}

fn without_closed(
  take storms: Map<Text, Storm>,
  closings: store.Table<Text, Closing>,
) -> Map<Text, Storm> {
  storms.retain((id, _) => not closings.has(id))
  storms
}
