// A storm's roll call, as the engineers see it.
import fields
import json { Json }
import server/backend { Staff }
import ./access
import ./account
import ./concerns { Concern }
import ./follow_up { ShownCall }
import ./meaning
import ./model/dam { Inches, place_key }
import ./model/report { Answer }
import ./model/roll { Line, Standings, Tally }
import ./model/storm { Storm }
import ./state { State }
import ./storms { CountyRain }

pub data BoardDam {
  key id: Text,
  name: Text,
  county: Text,
  trigger: Inches,
  rainfall: Inches?,
  owner: Text?,
  owner_id: Text?,
  is_owner_disabled: Bool = false,  // The page fills this in, from `people.disabled_ids`.
  phone: Text,
  next_id: Text?,
  answer: Answer?,  // none if it isn't on the roll
  has_concern: Bool,
  concerns_above: List<Text>,  // dams' names
  dams_below: Int,
}

pub BoardDam is fields.Fields

pub data RankedDam { key id: Text, last_call: ShownCall? }

pub data CountyTotal { key county: Text, inches: Inches?, dams_affected: Int }

pub CountyTotal is fields.Fields

// A page that was opened before a release still expects the old name.
pub CountyTotal is Json { dams_affected as "dams_asked" }

// The concerns and the two ranked lists refer to `dams` by id.
pub data Board {
  name: Text,
  ended_at: Moment,
  closed_at: Moment?,
  tally: Tally,
  standings: Standings,  // for the page to send back when she closes it
  counties: List<CountyTotal>,
  concerns: List<Concern>,
  dams: List<BoardDam>,
  unanswered: List<RankedDam>,
  unreachable: List<RankedDam>,
}

export query board(staff: Staff, db: State, storm_id: Text) -> Board {
  claim if succeeds and meaning.open_storm(db, storm_id) is some(open) {
    meaning.is_tally(db, storm_id, open, result.tally)
      and meaning.are_standings(db, storm_id, open, result.standings)
      and concerns.is_every_open_concern(db, result.concerns)
      and ranks_both_lists(db, storm_id, open, result)
      and shows_dams_as_they_stand(db, storm_id, open, result)
      and keeps_reports_in_sight(db, storm_id, result)
      and never_forgets_trouble(db, storm_id, result)
      and calls_until_heard_from(db, storm_id, open, result)
  }

  storm = access.any_storm(db, staff, storm_id)
  lines = access.whole_roll(db, staff, storm_id, storm)
  closed_at = access.closed_at(db, staff, storm_id)
  (silent, unreachable) = (roll.ranked(lines, :silent), roll.ranked(lines, :unreachable))
  standings = Standings(lines)
  proof meaning.board_misses_nothing(db, storm_id, storm, lines)
  Board {
    name: storm.name,
    ended_at: storm.ended_at,
    closed_at,
    tally: Tally(lines),
    standings,
    counties: county_totals(
      storms.by_county(storm.readings.values(), access.counties_in_roll(db, staff, storm_id)),
      lines,
    ),
    concerns: if closed_at is none { concerns.all_open(db, staff) } else { [] },
    dams: board_dams(db, lines),
    unanswered: ranked_dams(db, staff, storm_id, silent),
    unreachable: ranked_dams(db, staff, storm_id, unreachable),
  }
}

fn county_totals(rainfall: [CountyRain], lines: [Line]) -> List<CountyTotal> {
  var affected = Map<Text, Int>()
  for line in lines {
    if line.is_affected { affected.get_or_insert(place_key(line.dam.county), 0) += 1 }
  }

  rainfall.map(row => CountyTotal {
    county: row.county,
    inches: row.inches,
    dams_affected: affected.get(place_key(row.county)) else 0,
  })
}

fn ranked_dams(db: State, staff: Staff, storm_id: Str, lines: [Line]) -> List<RankedDam> {
  claim identical(result.map(dam => dam.id), lines.map(line => line.dam_id))

  lines.map(line => RankedDam {
    id: line.dam_id,
    last_call: follow_up.calls_about(db, staff, storm_id, line.dam_id).first(),
  })
}

fn board_dams(db: State, lines: [Line]) -> List<BoardDam> {
  claim result.size == lines.size
  claim every i, line in lines {
    result[i].id == line.dam_id
      and result[i].answer == (if roll.belongs_on_roll(line) { some(line.answer) } else { none })
      and result[i].has_concern == line.has_concern
      and result[i].concerns_above.is_empty() != meaning.has_source(line, lines)
  }

  names = Map.of(lines, line => (line.dam_id, Text(line.dam.name)))
  lines.map(line => BoardDam(db, names, line))
}

fn BoardDam.new(db: State, dam_names: Map<Text, Text>, line: Line) -> BoardDam {
  BoardDam {
    id: line.dam_id,
    name: line.dam.name,
    county: line.dam.county,
    trigger: line.dam.trigger,
    rainfall: line.rainfall,
    owner: line.dam.owner_id.map(id => account.name_of(db, id)),
    owner_id: line.dam.owner_id,
    phone: line.dam.phone,
    next_id: line.dam.next_id,
    answer: line.standing(),
    has_concern: line.has_concern,
    concerns_above: line.concerns_above.filter_map(id => dam_names.get(id)),
    dams_below: line.dams_below,
  }
}

// ## The rules, for claims

spec fn ranks_both_lists(db: State, storm_id: Text, storm: Storm, shown: Board) -> Bool {
  meaning.is_ranking(db, storm_id, storm, :silent, shown.unanswered.map(dam => dam.id))
    and meaning.is_ranking(db, storm_id, storm, :unreachable, shown.unreachable.map(dam => dam.id))
}

// Each dam is shown as it stands, and none that's on the roll or flagged is left out.
spec fn shows_dams_as_they_stand(db: State, storm_id: Text, storm: Storm, shown: Board) -> Bool {
  every dam in shown.dams {
    dam.answer == meaning.standing(db, storm_id, storm, dam.id)
      and dam.has_concern == meaning.has_open_concern(db.reports, dam.id)
      and dam.concerns_above.is_empty() != meaning.is_flagged(db, dam.id)
  }
    and every id in db.dams.contents().keys() {
      if meaning.standing(db, storm_id, storm, id) is not none or meaning.is_flagged(db, id) {
        any dam in shown.dams { dam.id == id }
      }
    }
}

// No report for this storm, and no open concern, drops out of sight for want of its dam's line.
spec fn keeps_reports_in_sight(db: State, storm_id: Text, shown: Board) -> Bool {
  every id in db.dams.contents().keys() {
    if meaning.has_report(db.reports, storm_id, id) or meaning.has_open_concern(db.reports, id) {
      any dam in shown.dams { dam.id == id }
    }
  }
}

// A dam that has reported a concern has an answer, or it's on the call list.
spec fn never_forgets_trouble(db: State, storm_id: Text, shown: Board) -> Bool {
  every id in db.dams.contents().keys() {
    if meaning.reported_concern(db.reports, storm_id, id) {
      any dam in shown.dams {
        dam.id == id
          and dam.answer is not none
          and (dam.answer != :silent or shown.unanswered.map(it => it.id).has(id))
      }
    }
  }
}

// An affected dam is on the call list until there's a concern there, or a report from since the
// storm ended.
spec fn calls_until_heard_from(db: State, storm_id: Text, storm: Storm, shown: Board) -> Bool {
  every id, dam in db.dams.contents() {
    if meaning.is_affected(storm, dam)
        and meaning.has_only_early_reports(db.reports, storm_id, storm, id) {
      shown.unanswered.map(it => it.id).has(id)
    }
  }
}
