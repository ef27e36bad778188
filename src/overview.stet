// Every storm, for the engineers' first screen.
import fields
import server/backend { Staff }
import ./access
import ./model/roll { Tally }
import ./state { State }

pub data StormSummary {
  key id: Text,
  name: Text,
  ended_at: Moment,
  tally: Tally,
  first_to_call: Text?,  // a dam's name
}

pub StormSummary is fields.Fields

pub data Overview { has_dams: Bool, open: List<StormSummary>, closed: List<StormSummary> }

// The storm that ended last comes first.
export query all(staff: Staff, db: State) -> Overview {
  summaries = access.all_storms(db, staff).map((id, storm) => {
    lines = access.whole_roll(db, staff, id, storm)
    StormSummary {
      id,
      name: storm.name,
      ended_at: storm.ended_at,
      tally: Tally(lines),
      first_to_call: roll.ranked(lines, :silent).first()?.dam.name,
    }
  })

  newest_first = summaries.sorted_by(storm => storm.ended_at).reversed()
  Overview {
    has_dams: db.dams.size() > 0,
    open: newest_first.filter(storm => not db.closings.has(storm.id)),
    closed: newest_first.filter(storm => db.closings.has(storm.id)),
  }
}
