// The state's list of dams, which only engineers see and change.
import fields
import server/backend { Staff }
import ./account
import ./model/dam { Inches }
import ./state { State }

pub data ListedDam { key id: Text, name: Text, county: Text, trigger: Inches, owner: Text }

pub ListedDam is fields.Fields

export query list(_: Staff, db: State) -> List<ListedDam> {
  db.dams.all().to_list().map(((id, dam)) => ListedDam {
    id,
    name: dam.name,
    county: dam.county,
    trigger: dam.trigger,
    owner: account.name_of(db, dam.owner_id else ""),
  })
}
