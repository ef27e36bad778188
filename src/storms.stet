// Entering a storm, and correcting it as better readings come in.
import calls { Edit }
import server/backend { Staff, Tx }
import ./access
import ./model/dam { County, place_key }
import ./model/storm { Rainfall, Reading, Storm, StormName, is_reading_for, is_same_county }
import ./state { State }

// `inches` is none if the county has no reading yet.
pub data CountyRain { key county: County, inches: Rainfall? = none }

// What an engineer enters about a storm.
pub data Details { name: StormName, ended_at: Moment, rainfall: List<CountyRain> }

fn Details.new(storm: Storm, listed: [County]) -> Details {
  Details {
    name: storm.name,
    ended_at: storm.ended_at,
    rainfall: by_county(storm.readings.values(), listed),
  }
}

// Returns a row for each county that has a reading or is listed, in alphabetical order.
pub fn by_county(readings: [Reading], listed: [County]) -> List<CountyRain> {
  var rows = Map.of(
    readings,
    it => (place_key(it.county), CountyRain { county: it.county, inches: it.inches }),
  )
  for county in listed {
    _ = rows.get_or_insert(place_key(county), CountyRain { county })
  }

  rows.values().sorted_by(row => place_key(row.county))
}

// The rows for a new storm's form.
export query counties(staff: Staff, db: State) -> List<CountyRain> {
  by_county([], access.counties(db, staff))
}

export query one(staff: Staff, db: State, id: Text) -> Details {
  Details(access.any_storm(db, staff, id), access.counties(db, staff))
}

export mutation add(_: Staff, edit db: State, edit tx: Tx, details: Details) -> Text {
  claim if succeeds {
    identical(db.storms.row(result), some(checked(details, old tx.now)))
  }

  id = tx.new_id()
  db.storms.insert(id, checked(details, tx.now))
  id
}

export mutation correct(
  staff: Staff,
  edit db: State,
  edit tx: Tx,
  id: Text,
  details: Edit<Details>,
) -> Details {
  listed = access.counties(db, staff)
  storm = checked(details.over(Details(access.open_storm(db, staff, id), listed)), tx.now)
  db.storms.put(id, storm)
  Details(storm, listed)
}

fn checked(details: Details, now: Moment) -> Storm {
  claim succeeds
    == (details.ended_at <= now
      and details.rainfall.all_distinct(row => place_key(row.county))
      and any row in details.rainfall { row.inches is not none })
  claim if succeeds { result.ended_at == details.ended_at }

  // Each county finds just the reading that the engineer entered for it, and no other finds any.
  claim if succeeds {
    every row in details.rainfall { result.rain_in(row.county) == row.inches }
  }

  claim if succeeds {
    every county: Text {
      result.rain_in(county) is none
        or any row in details.rainfall { is_same_county(row.county, county) }
    }
  }

  if details.ended_at > now {
    fail calls.invalid("That's in the future. Enter a storm once it has ended.", field: "ended_at")
  }

  if Set.of(details.rainfall.map(row => place_key(row.county))).size < details.rainfall.size {
    fail calls.invalid("A county can only have one reading.")
  }

  readings =
    details.rainfall.filter_map(row => Reading { county: row.county, inches: try row.inches })
  if readings.is_empty() {
    fail calls.invalid("Enter the rainfall for at least one county.")
  }

  prove every row in details.rainfall {
    every reading in readings {
      if is_same_county(reading.county, row.county) { row.inches == reading.inches }
    }
  }

  Storm(details.name, details.ended_at, readings)
}
