// The state's list of dams, which only engineers see and change.
import calls { Edit, Seen }
import fields
import unicode
import server/backend { Staff, Tx }
import ../share/one_line { is_one_line }
import ./access
import ./account
import ./meaning
import ./model/dam { County, Dam, DamName, Inches, Phone, Trigger, place_key }
import ./model/river
import ./state { State }

// What an engineer enters about a dam.
pub data Details {
  name: DamName,
  county: County,
  trigger: Trigger,
  next_id: Text? = none,
  owner_id: Text? = none,
  phone: Phone = "",
}

fn Details.new(dam: Dam) -> Details {
  Dam { name, county, trigger, next_id, owner_id, phone } = dam
  Details { name, county, trigger, next_id, owner_id, phone }
}

pub data ListedDam {
  key id: Text,
  name: Text,
  county: Text,
  trigger: Inches,
  next_name: Text,
  dams_below: Int,
  owner: Text,
}

pub ListedDam is fields.Fields

export query list(staff: Staff, db: State) -> List<ListedDam> {
  dams = access.all_dams(db, staff)
  dams.map((id, dam) => ListedDam {
    id,
    name: dam.name,
    county: dam.county,
    trigger: dam.trigger,
    next_name: dams.get(dam.next_id else "")?.name else "",
    dams_below: river.below(dams, id).size,
    owner: account.name_of(db, dam.owner_id else ""),
  })
}

export query one(staff: Staff, db: State, id: Text) -> Details {
  Details(access.any_dam(db, staff, id))
}

export mutation add(_: Staff, edit db: State, edit tx: Tx, details: Details) -> Text {
  id = tx.new_id()
  save(edit db, tx, id, details)
  id
}

export mutation change(
  staff: Staff,
  edit db: State,
  edit tx: Tx,
  id: Text,
  details: Edit<Details>,
) -> Details {
  edited = details.over(Details(access.any_dam(db, staff, id)))
  save(edit db, tx, id, edited)
  if river.runs_in_circle(access.all_dams(db, staff), id) {
    fail calls.invalid("That would make the river run in a circle.", field: "next_id")
  }

  Details(access.any_dam(db, staff, id))
}

// The water still runs the same way, so the dams above this one now lead to the one below it.
export mutation remove(staff: Staff, edit db: State, id: Text, seen: Seen<Details>) {
  // The rule in state.stet says this too, but trusts the same index as the code below.
  claim if succeeds { not meaning.has_open_concern((old db).reports, id) }

  dam = access.any_dam(db, staff, id)
  seen.check_unchanged(Details(dam))
  if db.reports.count_by(it => it.open_concern_at, id) > 0 {
    fail calls.invalid("This dam has an open concern. Resolve that first.")
  }

  for upper_id in db.dams.all_with_key(it => it.next, id).keys() {
    _ = db.dams.update(upper_id, upper => { upper.next_id = dam.next_id })
  }

  db.dams.remove(id)
}

pub fn save(edit db: State, tx: Tx, id: Str, details: Details) {
  Details { name, county, trigger, next_id, owner_id, phone } = details
  if not is_one_line(name) {
    fail calls.invalid("A name can't have a line break.", field: "name")
  }

  if not is_one_line(county) {
    fail calls.invalid("A county can't have a line break.", field: "county")
  }

  if db.dams.find(it => it.place, (place_key(name), place_key(county))) is some((other_id, _))
      and other_id != id {
    fail calls.invalid("That county already has a dam by this name.", field: "name")
  }

  if next_id is some(lower_id) and not db.dams.has(lower_id) {
    fail calls.invalid("That dam is no longer on the list.", field: "next_id")
  }

  if owner_id is some(member_id) and tx.members.get(member_id) is none {
    fail calls.invalid("That person no longer has an account.", field: "owner_id")
  }

  db.dams.put(id, Dam {
    name: DamName.of(unicode.trim(name)) else fail calls.invalid("Enter a name.", field: "name"),
    county: County.of(unicode.trim(county))
      else fail calls.invalid("Enter a county.", field: "county"),
    trigger,
    next_id,
    owner_id,
    phone,
  })
}
