import ./model/dam { Dam, Inches }
import ./model/report { Finding, found, hour, resolved }
import ./model/storm { Reading }

type Small = Int where 1 <= it <= 9

// A dam flows to the one that's `gap` places before it, if there is one.
data DrawnDam { gap: Small, trigger: Small, reports: List<(Finding, Small, Bool)> }

fn state_with(drawn: [DrawnDam]) -> State {
  var db = State {}
  for i, dam in drawn {
    next_id: Text? = if dam.gap <= i { "{i - dam.gap}" } else { none }
    trigger = Inches.units(dam.trigger * 100)
    db.dams.insert("{i}", Dam { name: "Dam {i}", county: "Alder", trigger, next_id })
    for number, (finding, inspected, is_resolved) in dam.reports {
      filed = Report { ..found(finding, inspected), dam_id: "{i}" }
      db.reports.insert("{i} {number}", if is_resolved { resolved(filed) } else { filed })
    }
  }

  db
}

test "a dam's line is the same by itself as in the whole state's roll" (drawn: List<DrawnDam>) {
  (db, storm) =
    (state_with(drawn), Storm("March", hour(5), [Reading { county: "Alder", inches: 3 }]))
  whole = roll_of(db, "march", storm, db.dams.all().keys())
  expect whole.size == drawn.size
  for line in whole {
    expect roll_of(db, "march", storm, [copy line.dam_id]).has(line)
  }
}
