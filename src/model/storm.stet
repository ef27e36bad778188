// A storm, and which dams it calls for a check at.
import unicode
import ./dam { County, Dam, Inches, place_key }

pub type StormName = Text
  where not it.is_blank() and it.char_count() <= 80, "Enter a name of up to 80 characters."

pub type Rainfall = Inches where 0 <= it <= 99, "Enter from 0 to 99 inches."

pub data Reading { county: County, inches: Rainfall }

// `readings` is by the county's `place_key`.
pub data Storm { name: StormName, ended_at: Moment, readings: Map<Text, Reading> }

pub fn Storm.new(name: StormName, ended_at: Moment, readings: [Reading]) -> Storm {
  claim result.ended_at == ended_at

  // Whatever is found for a county is one of its readings, and if it has any then one is found.
  claim every county: Text { is_reading_for(county, readings, result.rain_in(county)) }

  Storm { name, ended_at, readings: Map.of(readings, it => (place_key(it.county), it)) }
}

pub spec fn is_reading_for(county: Str, readings: [Reading], found: Rainfall?) -> Bool {
  match found {
    some(inches) => any reading in readings {
      is_same_county(reading.county, county) and reading.inches == inches
    }
    none => every reading in readings { not is_same_county(reading.county, county) }
  }
}

pub spec fn is_same_county(one: Str, other: Str) -> Bool {
  unicode.name_key(one) == unicode.name_key(other)
}

// This is none if the county has no reading yet, which isn't the same as no rain.
pub fn Storm.rain_in(self, county: Str) -> Rainfall? { @readings.get(place_key(county))?.inches }

pub fn Storm.affects(self, dam: Dam) -> Bool {
  @rain_in(dam.county) is some(inches) and inches >= dam.trigger
}

pub proof fn spelling_is_ignored(storm: Storm, one: Text, other: Text) {
  claim if is_same_county(one, other) { storm.rain_in(one) == storm.rain_in(other) }
}

test "a storm affects a dam from its trigger up, however its county is typed" {
  storm = Storm("May", Moment.epoch(), [
    Reading { county: "Birch", inches: 9 },
    Reading { county: "Alder", inches: 2.5 },
  ])
  dam = Dam { name: "Mill", county: each("Alder", " ALDER"), trigger: 2.5 }
  expect storm.affects(dam)
  expect not storm.affects(Dam { ..dam, trigger: 2.51 })
  expect not storm.affects(Dam { ..dam, county: "Cedar" })
}
