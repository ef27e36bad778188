// These tests break each rule in `State.rules` on purpose. The mutations never do, so nothing else
// would notice if a rule were weakened or removed.

const engineer = Role.engineer.rank()

fn hour(count: Int) -> Moment { Moment.epoch() + 1h * count }

fn dam_named(name: dam.DamName, next_id: Text? = none) -> Dam {
  Dam { name, county: "Alder", trigger: 2, next_id, owner_id: "ann" }
}

fn storm_ending(end: Int) -> Storm { Storm { name: "March", ended_at: hour(end), readings: [] } }

// Ann owns two dams, one above the other, and a storm ended at six.
fn sample_state() -> State {
  var sample = State {}
  sample.dams.insert("upper", dam_named("Upper", next_id: "lower"))
  sample.dams.insert("lower", dam_named("Lower"))
  sample.storms.insert("march", storm_ending(6))
  sample
}

// Returns whether the rules let `user_id` make this edit at noon.
fn is_allowed(user_id: Str, role: Int = 0, make_edit: fn(edit State)) -> Bool {
  before = sample_state()
  var after = copy before, tx = saved_state.fake_tx(user_id, hour(12), role)
  make_edit(edit after)
  saved_state.run_rules(before, after, edit tx)
  tx.broken_rule is none
}

test "only an engineer can set someone else's name" {
  expect is_allowed("ann", db => db.names.put("ann", "Ann"))
  expect not is_allowed("bo", db => db.names.put("ann", "Ann"))
  expect is_allowed("eve", engineer, db => db.names.put("ann", "Ann"))
}

test "only an engineer can change the list of dams" {
  role = each(0, engineer)
  expect is_allowed("ann", role, db => db.dams.put(each("upper", "new"), dam_named("New")))
    == (role == engineer)
  expect is_allowed("ann", role, db => db.dams.remove("upper")) == (role == engineer)
}

test "the next dam downstream is a listed dam" {
  expect is_allowed("eve", engineer, db => db.dams.put("new", dam_named("New", next_id: "upper")))
  expect not is_allowed(
    "eve",
    engineer,
    db => db.dams.put("new", dam_named("New", next_id: "gone")),
  )
  expect not is_allowed("eve", engineer, db => db.dams.remove("lower"))
}

test "a river never runs in a circle" {
  looped = dam_named("Lower", next_id: each("upper", "lower"))
  expect not is_allowed("eve", engineer, db => db.dams.put("lower", looped))
}

test "only an engineer can enter or correct a storm, and only once it has ended" {
  id = each("march", "new")
  expect is_allowed("eve", engineer, db => db.storms.put(id, storm_ending(12)))
  expect not is_allowed("eve", engineer, db => db.storms.put(id, storm_ending(13)))
  expect not is_allowed("ann", db => db.storms.put(id, storm_ending(12)))
}
