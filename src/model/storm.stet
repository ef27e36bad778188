// A storm, and which dams it calls for a check at.
import ./dam { County, Dam, Inches, place_key }

pub type StormName = Text
  where not it.is_blank() and it.char_count() <= 80, "Enter a name of up to 80 characters."

pub type Rainfall = Inches where 0 <= it <= 99, "Enter from 0 to 99 inches."

pub data Reading { county: County, inches: Rainfall }

// `readings` is by the county's `place_key`.
pub data Storm { name: StormName, ended_at: Moment, readings: Map<Text, Reading> }

pub fn Storm.new(name: StormName, ended_at: Moment, readings: [Reading]) -> Storm {
  Storm { name, ended_at, readings: Map.of(readings, it => (place_key(it.county), it)) }
}

// This is none if the county has no reading yet, which isn't the same as no rain.
pub fn Storm.rain_in(self, county: Str) -> Rainfall? { @readings.get(place_key(county))?.inches }

pub fn Storm.affects(self, dam: Dam) -> Bool {
  @rain_in(dam.county) is some(inches) and inches >= dam.trigger
}

test "a storm affects a dam from its trigger up, however its county is typed" {
  storm = Storm("May", Moment.epoch(), [
    Reading { county: "Birch", inches: 9 },
    Reading { county: "Alder", inches: 2.5 },
  ])
  dam = Dam { name: "Mill", county: each("Alder", " ALDER"), trigger: 2.5 }
  expect storm.affects(dam)
  expect not storm.affects(Dam { ..dam, trigger: 2.51 })
  expect not storm.affects(Dam { ..dam, county: "Cedar" })
}
