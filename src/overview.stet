// Every storm, for the engineers' first screen.
import fields
import server/backend { Staff }
import ./access
import ./model/roll { Tally }
import ./model/storm { Storm }
import ./state { State }

pub data StormSummary {
  key id: Text,
  name: Text,
  ended_at: Moment,
  tally: Tally,
  first_to_call: Text?,  // a dam's name
}

pub StormSummary is fields.Fields

pub data Overview { has_dams: Bool, open: List<StormSummary>, closed: List<StormSummary> }

// The storm that ended last comes first.
export query all(staff: Staff, db: State) -> Overview {
  var overview = Overview { has_dams: db.dams.size() > 0, open: [], closed: [] }
  for (id, storm) in access.all_storms(db, staff).sorted_by(((_, it)) => it.ended_at).reversed() {
    Storm { name, ended_at, .. } = storm
    if access.final_tally(db, staff, id) is some(tally) {
      overview.closed.push(StormSummary { id, name, ended_at, tally, first_to_call: none })
    } else {
      lines = access.whole_roll(db, staff, id, storm)
      first_to_call = roll.ranked(lines, :silent).first().map(line => Text(line.dam.name))
      overview.open.push(StormSummary { id, name, ended_at, tally: Tally(lines), first_to_call })
    }
  }

  overview
}
