// A dam, as the state lists it.
import unicode

pub type Inches = Decimal(2)

// A form shows the message that follows each `where`.
pub type DamName = Text
  where not it.is_blank() and it.char_count() <= 80, "Enter a name of up to 80 characters."

pub type County = Text
  where not it.is_blank() and it.char_count() <= 40, "Enter a county of up to 40 characters."

pub type Trigger = Inches where 0 < it <= 99, "Enter from 0.01 to 99 inches."
pub type Phone = Text where it.char_count() <= 30, "Enter a number of up to 30 characters."

pub data Dam {
  name: DamName,
  county: County,
  trigger: Trigger,       // the rainfall that calls for a check
  next_id: Text? = none,  // the next dam downstream
  owner_id: Text? = none,
  phone: Phone = "",
}

// People type names, so "Alder" and " alder" have to be the same place.
pub fn place_key(name: Str) -> Text { unicode.name_key(name) }
