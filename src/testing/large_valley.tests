// The valley for scenes that need rivers and a ranking. It's just after 09:00. Each dam has its
// county, the rainfall that calls for a check, and its owner:
//
//   High Lake (Alder 3, Ann) → Quarry (Alder 4, Bo) ↘
//                                                    Mill (Birch 2, Cy) → Town (Cedar 5, Cy)
//                         Beaver (Birch 2.5, Ann)   ↗
//
//   Summit (Alder 2, Bo) → Orchard (Birch 1, Ann)
//
//   Lone Pond (Cedar 3, nobody)
import ../model/storm { StormName }
import ../storms { CountyRain }
import ./valley { Valley, at }

pub fn before_storm() -> Valley {
  valley = Valley()
  town = valley.add_dam("Town", "Cedar", 5, owner: "cy")
  mill = valley.add_dam("Mill", "Birch", 2, owner: "cy", next_id: town)
  quarry = valley.add_dam("Quarry", "Alder", 4, owner: "bo", next_id: mill)
  _ = valley.add_dam("High Lake", "Alder", 3, owner: "ann", next_id: quarry)
  _ = valley.add_dam("Beaver", "Birch", 2.5, owner: "ann", next_id: mill)
  orchard = valley.add_dam("Orchard", "Birch", 1, owner: "ann")
  _ = valley.add_dam("Summit", "Alder", 2, owner: "bo", next_id: orchard)
  _ = valley.add_dam("Lone Pond", "Cedar", 3)
  valley
}

pub fn after_storm() -> Valley { before_storm().after(storm()) }

// This affects every dam but Quarry and Town. Beaver and Lone Pond get exactly their triggers.
pub fn storm(name: StormName = "March storm", ended_at: Moment = at("06:00")) -> storms.Details {
  storms.Details {
    name,
    ended_at,
    rainfall: [
      CountyRain { county: "Alder", inches: 3.5 },
      CountyRain { county: "Birch", inches: 2.5 },
      CountyRain { county: "Cedar", inches: 3 },
    ],
  }
}

pub fn second_storm() -> storms.Details { storm(name: "Second storm", ended_at: at("06:30")) }
