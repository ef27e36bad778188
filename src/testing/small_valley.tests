// The valley for scenes about one dam's reports. It's noon. Each dam has its county, the rainfall
// that calls for a check, and its owner:
//
//   Up (X 2, Ann) → Low (Y 2, Bo)
//
//   Pond (X 2, nobody)
import server/scenarios { move_clock }
import ../model/storm { Rainfall, StormName }
import ../storms { CountyRain }
import ./valley { Valley, at }

pub fn before_storm() -> Valley {
  valley = without_pond()
  _ = valley.add_dam("Pond", "X", 2)
  valley
}

// This is before any storm too.
pub fn without_pond() -> Valley {
  move_clock(3h)
  valley = Valley()
  low = valley.add_dam("Low", "Y", 2, owner: "bo")
  _ = valley.add_dam("Up", "X", 2, owner: "ann", next_id: low)
  valley
}

pub fn after_storm(
  in_x: Rainfall = 3,
  in_y: Rainfall? = 3,
  name: StormName = "March storm",
) -> Valley {
  before_storm().after(storm(in_x: in_x, in_y: in_y, name: name))
}

// By default this affects all three dams.
pub fn storm(
  in_x: Rainfall = 3,
  in_y: Rainfall? = 3,
  name: StormName = "March storm",
  ended_at: Moment = at("06:00"),
) -> storms.Details {
  storms.Details {
    name,
    ended_at,
    rainfall: [CountyRain { county: "X", inches: in_x }, CountyRain { county: "Y", inches: in_y }],
  }
}
