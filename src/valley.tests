// The dams that most scenes use, with each one's county, the rainfall that calls for a check, and
// its owner:
//
//   High Lake (Alder 3, Ann) → Quarry (Alder 4, Bo) ↘
//                                                    Mill (Birch 2, Cy) → Town (Cedar 5, Cy)
//                         Beaver (Birch 2.5, Ann)   ↗
//
//   Summit (Alder 2, Bo) → Orchard (Birch 1, Ann)
//
//   Lone Pond (Cedar 3, nobody)
import calls { Edit, ExportCall }
import time
import server/scenarios { TestClient, move_clock }
import ./checks { Answered }
import ./dams { Details }
import ./model/dam { Inches }
import ./model/report { Finding }
import ./model/storm { Rainfall, StormName }
import ./people { invited }
import ./recording { NamedSource }
import ./storms { CountyRain }

// Eve is an engineer, and the others are owners.
pub data Valley {
  eve: TestClient,
  ann: TestClient,
  bo: TestClient,
  cy: TestClient,
  storm_id: Text = "",
}

pub fn Valley.new() -> Valley {
  (eve, _) = invited("eve", :engineer)
  ((ann, ann_id), (bo, bo_id), (cy, cy_id)) = (invited("ann"), invited("bo"), invited("cy"))
  town = add(eve, "Town", "Cedar", 5, cy_id)
  mill = add(eve, "Mill", "Birch", 2, cy_id, next_id: town)
  quarry = add(eve, "Quarry", "Alder", 4, bo_id, next_id: mill)
  _ = add(eve, "High Lake", "Alder", 3, ann_id, next_id: quarry)
  _ = add(eve, "Beaver", "Birch", 2.5, ann_id, next_id: mill)
  orchard = add(eve, "Orchard", "Birch", 1, ann_id)
  _ = add(eve, "Summit", "Alder", 2, bo_id, next_id: orchard)
  _ = add(eve, "Lone Pond", "Cedar", 3, none)
  Valley { eve, ann, bo, cy }
}

// A smaller valley, where it's noon: Up (X 2, Ann) → Low (Y 2, Bo).
pub fn Valley.up_and_low() -> Valley {
  move_clock(3h)
  (eve, _) = invited("eve", :engineer)
  ((ann, ann_id), (bo, bo_id), (cy, _)) = (invited("ann"), invited("bo"), invited("cy"))
  _ = add(eve, "Up", "X", 2, ann_id, next_id: add(eve, "Low", "Y", 2, bo_id))
  Valley { eve, ann, bo, cy }
}

// The same, with Pond (X 2, nobody), which stands alone.
pub fn Valley.with_pond() -> Valley {
  valley = Valley.up_and_low()
  _ = add(valley.eve, "Pond", "X", 2, none)
  valley
}

// Returns the smaller valley, in the roll call of a storm that left 3 inches in X by default.
pub fn Valley.after_rain(
  self,
  in_y: Rainfall?,
  ended_at: Moment = at("06:00"),
  in_x: Rainfall = 3,
  name: StormName = "March storm",
) -> Valley {
  rainfall: List<CountyRain> = [
    CountyRain { county: "X", inches: in_x },
    CountyRain { county: "Y", inches: in_y },
  ]
  storm = storms.Details { name, ended_at, rainfall }
  Valley { ..self, storm_id: @eve.send(Server.storms.add(storm)) }
}

fn add(
  eve: TestClient,
  name: Str,
  county: Str,
  trigger: Inches,
  owner_id: Text?,
  next_id: Text? = none,
) -> Text {
  eve.send(Server.dams.add(Details { name, county, trigger, owner_id, next_id, phone: "555-0100" }))
}

pub fn Valley.dam_id(self, name: Str) -> Text {
  @eve.send(Server.dams.list()).first_where(dam => dam.name == name)?.id else panic("no such dam")
}

pub fn Valley.details(self, name: Str) -> Details { @eve.send(Server.dams.one(@dam_id(name))) }

pub fn Valley.change_dam(self, name: Str, make_edit: fn(edit Details)) {
  saved = @details(name)
  var edited = copy saved
  make_edit(edit edited)
  _ = @eve.send(Server.dams.change(@dam_id(name), Edit.of(saved, edited)))
}

// A time such as "06:00", on the day that scenes start. They start just after 09:00.
pub fn at(time_of_day: Str) -> Moment {
  time.parse("2027-03-01T{time_of_day}:00Z") else panic("that isn't a time")
}

// This affects every dam but Quarry and Town. Beaver and Lone Pond get exactly their triggers.
pub fn march_storm() -> storms.Details {
  storms.Details {
    name: "March storm",
    ended_at: at("06:00"),
    rainfall: [
      CountyRain { county: "Alder", inches: 3.5 },
      CountyRain { county: "Birch", inches: 2.5 },
      CountyRain { county: "Cedar", inches: 3 },
    ],
  }
}

pub fn Valley.after_storm() -> Valley {
  var valley = Valley()
  valley.storm_id = valley.eve.send(Server.storms.add(march_storm()))
  valley
}

// Returns the same valley, in the roll call of a second storm with the same rainfall.
pub fn Valley.after_another_storm(self) -> Valley {
  storm = storms.Details { ..march_storm(), name: "Second storm", ended_at: at("06:30") }
  Valley { ..self, storm_id: @eve.send(Server.storms.add(storm)) }
}

pub fn Valley.correct_storm(self, make_edit: fn(edit storms.Details)) {
  saved = @eve.send(Server.storms.one(@storm_id))
  var edited = copy saved
  make_edit(edit edited)
  _ = @eve.send(Server.storms.correct(@storm_id, Edit.of(saved, edited)))
}

// Returns the call that makes this report, for someone to send.
pub fn Valley.report(
  self,
  name: Str,
  finding: Finding,
  time: Str = "08:00",
  note: Str = "I looked.",
) -> ExportCall<Answered> {
  Server.checks.send_report(@storm_id, @dam_id(name), finding, :earlier(at(time)), note: note)
}

// The same for an answer that an engineer records.
pub fn Valley.record(
  self,
  name: Str,
  finding: Finding,
  time: Str,
  source: NamedSource = :owner,
  note: Str = "I looked.",
) -> ExportCall<()> {
  Server.recording.record(@storm_id, @dam_id(name), finding, at(time), source, note: note)
}
