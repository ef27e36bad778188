// A storm's roll call, as the engineers see it.
import fields
import server/backend { Staff }
import ./access
import ./account
import ./concerns { Concern }
import ./follow_up { ShownCall }
import ./model/dam { Inches, place_key }
import ./model/report { Answer }
import ./model/roll { Line, Tally }
import ./state { State }
import ./storms { CountyRain }

pub data BoardDam {
  key id: Text,
  name: Text,
  county: Text,
  trigger: Inches,
  rainfall: Inches?,
  owner: Text?,
  phone: Text,
  next_id: Text?,
  answer: Answer?,  // none if it isn't on the roll
  has_concern: Bool,
  concerns_above: List<Text>,  // dams' names
  dams_below: Int,
}

pub BoardDam is fields.Fields

pub data RankedDam { key id: Text, last_call: ShownCall? }

pub data CountyTotal { key county: Text, inches: Inches?, dams_asked: Int }

pub CountyTotal is fields.Fields

// The concerns and the two ranked lists refer to `dams` by id.
pub data Board {
  name: Text,
  ended_at: Moment,
  closed_at: Moment?,
  tally: Tally,
  counties: List<CountyTotal>,
  concerns: List<Concern>,
  dams: List<BoardDam>,
  unanswered: List<RankedDam>,
  unreachable: List<RankedDam>,
}

export query board(staff: Staff, db: State, storm_id: Text) -> Board {
  storm = access.any_storm(db, staff, storm_id)
  lines = access.whole_roll(db, staff, storm_id, storm)
  closed_at = access.closed_at(db, staff, storm_id)
  names = Map.of(lines, line => (line.dam_id, Text(line.dam.name)))
  Board {
    name: storm.name,
    ended_at: storm.ended_at,
    closed_at,
    tally: Tally(lines),
    counties: county_totals(
      storms.by_county(storm.readings.values(), access.all_dams(db, staff)),
      lines,
    ),
    concerns: if closed_at is none { concerns.all_open(db, staff) } else { [] },
    dams: lines.map(line => BoardDam(db, names, line)),
    unanswered: roll.ranked(lines, :silent).map(line => RankedDam(db, staff, storm_id, line)),
    unreachable: roll.ranked(lines, :unreachable).map(line => RankedDam(db, staff, storm_id, line)),
  }
}

fn county_totals(rainfall: [CountyRain], lines: [Line]) -> List<CountyTotal> {
  var asked = Map<Text, Int>()
  for line in lines {
    if line.is_asked { asked.get_or_insert(place_key(line.dam.county), 0) += 1 }
  }

  rainfall.map(row => CountyTotal {
    county: row.county,
    inches: row.inches,
    dams_asked: asked.get(place_key(row.county)) else 0,
  })
}

fn RankedDam.new(db: State, staff: Staff, storm_id: Str, line: Line) -> RankedDam {
  RankedDam {
    id: line.dam_id,
    last_call: follow_up.calls_about(db, staff, storm_id, line.dam_id).first(),
  }
}

fn BoardDam.new(db: State, dam_names: Map<Text, Text>, line: Line) -> BoardDam {
  BoardDam {
    id: line.dam_id,
    name: line.dam.name,
    county: line.dam.county,
    trigger: line.dam.trigger,
    rainfall: line.rainfall,
    owner: line.dam.owner_id.map(id => account.name_of(db, id)),
    phone: line.dam.phone,
    next_id: line.dam.next_id,
    answer: if line.is_on_roll() { line.answer } else { none },
    has_concern: line.has_concern,
    concerns_above: line.concerns_above.filter_map(id => dam_names.get(id)),
    dams_below: line.dams_below,
  }
}
