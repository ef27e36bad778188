// Entering a storm, and correcting it as better readings come in.
import calls { Edit }
import server/backend { Staff, Tx }
import ./access
import ./model/dam { County, place_key }
import ./model/storm { Rainfall, Reading, Storm, StormName, is_reading_for, is_same_county }
import ./state { State }

// `inches` is none if the county has no reading yet.
pub data CountyRain { key county: County, inches: Rainfall? = none }

// What an engineer enters about a storm.
pub data Details { name: StormName, ended_at: Moment, rainfall: List<CountyRain> }

fn Details.new(storm: Storm, listed: [County]) -> Details {
  Details {
    name: storm.name,
    ended_at: storm.ended_at,
    rainfall: by_county(storm.readings.values(), listed),
  }
}

// Returns a row for each county that has a reading or is listed, in alphabetical order.
pub fn by_county(readings: [Reading], listed: [County]) -> List<CountyRain> {
  var rows = Map.of(
    readings,
    it => (place_key(it.county), CountyRain { county: it.county, inches: it.inches }),
  )
  for county in listed {
    _ = rows.get_or_insert(place_key(county), CountyRain { county })
  }

  rows.values().sorted_by(row => place_key(row.county))
}

// The rows for a new storm's form.
export query counties(staff: Staff, db: State) -> List<CountyRain> {
  by_county([], access.counties(db, staff))
}

export query one(staff: Staff, db: State, id: Text) -> Details {
  Details(access.any_storm(db, staff, id), access.counties(db, staff))
}

// If the end was typed in the hour that's repeated when the clocks go back, the page gives the
// first such moment in `details`, and the other as `second_end`.
export mutation add(
  _: Staff,
  edit db: State,
  edit tx: Tx,
  details: Details,
  second_end: Moment? = none,
) -> Text {
  claim if succeeds {
    identical(db.storms.row(result), some(checked(details, second_end, old tx.now)))
  }

  id = tx.new_id()
  db.storms.insert(id, checked(details, second_end, tx.now))
  id
}

export mutation correct(
  staff: Staff,
  edit db: State,
  edit tx: Tx,
  id: Text,
  details: Edit<Details>,
  second_end: Moment? = none,
) -> Details {
  listed = access.counties(db, staff)
  edited = details.over(Details(access.open_storm(db, staff, id), listed))
  storm = checked(edited, second_end, tx.now)
  db.storms.put(id, storm)
  Details(storm, listed)
}

fn checked(details: Details, second_end: Moment?, now: Moment) -> Storm {
  claim succeeds
    == (details.ended_at <= now
      and details.rainfall.all_distinct(row => place_key(row.county))
      and any row in details.rainfall { row.inches is not none })

  // The end is one of the moments that she could have meant, and none that has passed is later.
  claim if succeeds {
    (result.ended_at == details.ended_at or result.ended_at == second_end)
      and details.ended_at <= result.ended_at <= now
      and if second_end is some(second) and second <= now { second <= result.ended_at }
  }

  // Each county finds just the reading that the engineer entered for it, and no other finds any.
  claim if succeeds {
    every row in details.rainfall { result.rain_in(row.county) == row.inches }
  }

  claim if succeeds {
    every county: Text {
      result.rain_in(county) is none
        or any row in details.rainfall { is_same_county(row.county, county) }
    }
  }

  if details.ended_at > now {
    fail calls.invalid("That's in the future. Enter a storm once it has ended.", field: "ended_at")
  }

  if Set.of(details.rainfall.map(row => place_key(row.county))).size < details.rainfall.size {
    fail calls.invalid("A county can only have one reading.")
  }

  readings =
    details.rainfall.filter_map(row => Reading { county: row.county, inches: try row.inches })
  if readings.is_empty() {
    fail calls.invalid("Enter the rainfall for at least one county.")
  }

  prove every row in details.rainfall {
    every reading in readings {
      if is_same_county(reading.county, row.county) { row.inches == reading.inches }
    }
  }

  // The later end is the safe one, since no look from before it counts as all clear.
  ended_at = if second_end is some(second) and details.ended_at < second <= now {
    second
  } else {
    details.ended_at
  }

  Storm(details.name, ended_at, readings)
}
