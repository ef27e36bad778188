// These tests break each rule in `State.rules` on purpose. The mutations never do, so nothing else
// would notice if a rule were weakened or removed.
import ./model/report { found, hour, resolved, withdrawn }

const engineer = Role.engineer.rank()

fn dam_named(name: dam.DamName, next_id: Text? = none) -> Dam {
  Dam { name, county: "Alder", trigger: 2, next_id, owner_id: "ann" }
}

fn storm_ending(end: Int) -> Storm { Storm("March", hour(end), []) }

// Ann owns four dams, and has reported a concern after a storm that ended at six. Eve has recorded
// some answers.
fn sample_state() -> State {
  var sample = State {}
  sample.dams.insert("upper", dam_named("Upper", next_id: "lower"))
  sample.dams.insert("lower", dam_named("Lower"))
  sample.dams.insert("spare", dam_named("Spare"))
  sample.dams.insert("garbled", Dam { ..dam_named("Old\nMill"), county: "2,\nC" })
  sample.storms.insert("march", storm_ending(6))
  sample.storms.insert("february", storm_ending(3))
  sample.storms.insert("january", storm_ending(1))
  sample.closings.insert("january", Closing { at: hour(2), lines: [] })
  sample.reports.insert("seep", found(:concern, 7))
  sample.notes.insert("seep", Private("ann", "It's seeping."))
  sample.reports.insert("phoned", recorded(:all_clear))
  sample.reports.insert("own", found(:all_clear, 8))
  sample.reports.insert("mistake", withdrawn(recorded(:all_clear)))
  sample.reports.insert("tip", recorded(:concern))
  sample.reports.insert("old", Report { ..recorded(:all_clear), storm_id: "january" })
  sample.reports.insert("early", Report { ..recorded(:unreachable), inspected_at: hour(1) })
  sample.informants.insert("tip", Private(engineers_only, "A hiker"))
  sample
}

fn recorded(finding: report.Finding) -> Report {
  Report { ..found(finding, 8), reporter_id: "eve", source: :owner }
}

// Returns whether the rules let `user_id` make this edit at noon.
fn is_allowed(user_id: Str, role: Int = 0, make_edit: fn(edit State)) -> Bool {
  before = sample_state()
  var after = copy before, tx = saved_state.fake_tx(user_id, hour(12), role)
  make_edit(edit after)
  saved_state.run_rules(before, after, edit tx)
  tx.broken_rule is none
}

test "only an engineer can set someone else's name" {
  expect is_allowed("ann", db => db.names.put("ann", "Ann"))
  expect not is_allowed("bo", db => db.names.put("ann", "Ann"))
  expect is_allowed("eve", engineer, db => db.names.put("ann", "Ann"))
}

test "only an engineer can change the list of dams" {
  role = each(0, engineer)
  expect is_allowed("ann", role, db => db.dams.put(each("upper", "new"), dam_named("New")))
    == (role == engineer)
  expect is_allowed("ann", role, db => db.dams.remove("spare")) == (role == engineer)
}

test "a dam isn't given a name or a county with a line break, but may keep one that it has" {
  (id, sound) = (each("upper", "new", "garbled"), dam_named("New"))
  expect is_allowed("eve", engineer, db => db.dams.put(id, sound))
  for broken in [Dam { ..sound, name: "A\nB" }, Dam { ..sound, county: "A\rB" }] {
    expect not is_allowed("eve", engineer, db => db.dams.put(id, broken))
  }

  expect is_allowed("eve", engineer, db => {
    _ = db.dams.update("garbled", dam => { dam.next_id = "lower" })
  })
}

test "the next dam downstream is a listed dam" {
  expect is_allowed("eve", engineer, db => db.dams.put("new", dam_named("New", next_id: "upper")))
  expect not is_allowed(
    "eve",
    engineer,
    db => db.dams.put("new", dam_named("New", next_id: "gone")),
  )
  expect not is_allowed("eve", engineer, db => db.dams.remove("lower"))
}

test "a river never runs in a circle" {
  looped = dam_named("Lower", next_id: each("upper", "lower"))
  expect not is_allowed("eve", engineer, db => db.dams.put("lower", looped))
}

test "only an engineer can enter or correct a storm, and only once it has ended" {
  id = each("march", "new")
  expect is_allowed("eve", engineer, db => db.storms.put(id, storm_ending(12)))
  expect not is_allowed("eve", engineer, db => db.storms.put(id, storm_ending(13)))
  expect not is_allowed("ann", db => db.storms.put(id, storm_ending(12)))
}

test "owners report only for their own dams, and in their own name" {
  expect is_allowed("ann", db => db.reports.put("new", found(:all_clear, 8)))
  forged = Report { ..found(:all_clear, 8), reporter_id: "bo" }
  expect not is_allowed(each("ann", "bo"), each(0, engineer), db => db.reports.put("new", forged))
  expect not is_allowed("bo", db => db.reports.put("new", found(:all_clear, 8)))
}

test "only an engineer records an answer, in her own name, and never as the owner's own" {
  (role, answer) = (each(0, engineer), recorded(:all_clear))
  expect is_allowed("eve", role, db => db.reports.put("new", answer)) == (role == engineer)
  expect not is_allowed("ann", role, db => db.reports.put("new", answer))
  expect not is_allowed("ann", db => db.reports.put("new", Report { ..answer, reporter_id: "ann" }))
  for forged in [Report { ..answer, source: none }, Report { ..answer, dam_id: "gone" }] {
    expect not is_allowed("eve", role, db => db.reports.put("new", forged))
  }

  expect not is_allowed("eve", role, db => db.reports.put("phoned", found(:all_clear, 8)))
}

test "only an engineer withdraws, and only a recorded answer in an open roll call" {
  (id, role) = (each("phoned", "own", "seep", "tip", "old"), each(0, engineer))
  saved = sample_state().reports.get(id) else panic("it's in the sample")
  expect is_allowed(each("ann", "eve"), role, db => db.reports.put(id, withdrawn(saved)))
    == (id == "phoned" and role == engineer)
}

test "a withdrawal changes nothing else, and is never undone" {
  expect not is_allowed("eve", engineer, db => db.reports.put("mistake", recorded(:all_clear)))
  expect not is_allowed("eve", engineer, db => db.reports.remove(each("phoned", "mistake")))
  altered = withdrawn(recorded(:unreachable))
  expect not is_allowed("eve", engineer, db => db.reports.put("phoned", altered))
}

test "a recorded answer's note, reason and informant belong to the engineers" {
  owner_id: Text = each("ann", "eve", engineers_only)
  (row, is_hidden) = (Private(owner_id, Text("Words.")), owner_id == engineers_only)
  expect is_allowed("eve", engineer, db => db.notes.put("phoned", row)) == is_hidden
  expect is_allowed("eve", engineer, db => db.reasons.put("phoned", row)) == is_hidden
  expect is_allowed("eve", engineer, db => db.informants.put("phoned", row)) == is_hidden
  expect not is_allowed("ann", db => db.informants.put("phoned", row))
  expect not is_allowed("eve", engineer, db => db.informants.put("tip", Private(owner_id, "Di")))
}

test "an inspection is in the past, and only a concern is from before the storm ended" {
  finding: report.Finding = each(:all_clear, :unreachable)
  expect is_allowed("ann", db => db.reports.put("new", found(finding, each(6, 12))))
  expect not is_allowed("ann", db => db.reports.put("new", found(finding, each(5, 13))))
  expect is_allowed("ann", db => db.reports.put("new", found(:concern, 5)))
}

test "a recorded answer that's saved, but is too early to count, can still be withdrawn" {
  early = withdrawn(Report { ..recorded(:unreachable), inspected_at: hour(1) })
  expect is_allowed("eve", engineer, db => db.reports.put("early", early))
}

test "nobody can change or remove a report or its note" {
  role = each(0, engineer)
  expect not is_allowed("ann", role, db => db.reports.remove("seep"))
  expect not is_allowed("ann", role, db => db.reports.put("seep", found(:all_clear, 7)))
  expect not is_allowed("ann", role, db => db.notes.put("seep", Private("ann", "It's fine.")))
}

test "an owner's note belongs to them" {
  expect is_allowed("ann", db => db.notes.put("new", Private("ann", "Dry.")))
  expect not is_allowed("ann", db => db.notes.put("new", Private("bo", "Dry.")))
}

test "why an owner's concern was resolved belongs to them" {
  owner_id = each("ann", "bo", "eve")
  expect is_allowed("eve", engineer, db => db.reasons.put("seep", Private(owner_id, "Fine.")))
    == (owner_id == "ann")
}

test "only an engineer can resolve a concern, and until then its dam can't be removed" {
  settled = resolved(found(:concern, 7))
  expect is_allowed("eve", engineer, db => db.reports.put("seep", settled))
  expect not is_allowed("ann", db => db.reports.put(each("seep", "new"), settled))
  expect not is_allowed("ann", db => db.reasons.put("seep", Private("ann", "Fine.")))
  expect not is_allowed("eve", engineer, db => db.dams.remove("upper"))
}

test "only an engineer can close a roll call, and only once its concerns are resolved" {
  closing = Closing { at: hour(12), lines: [] }
  expect not is_allowed("eve", engineer, db => db.closings.put("march", closing))
  expect is_allowed("eve", engineer, db => db.closings.put("february", closing))
  expect not is_allowed("ann", db => db.closings.put("february", closing))
}

test "a closed roll call isn't rewritten, and only an engineer can reopen it" {
  (role, later) = (each(0, engineer), Closing { at: hour(12), lines: [] })
  expect not is_allowed("ann", role, db => db.closings.put("january", later))
  expect is_allowed("ann", role, db => db.closings.remove("january")) == (role == engineer)
}

test "a storm isn't deleted" {
  expect not is_allowed("eve", engineer, db => db.storms.remove(each("february", "march")))
}

test "a closed roll call takes no reports or corrections" {
  late = Report { ..found(:all_clear, 8), storm_id: "january" }
  expect not is_allowed("ann", db => db.reports.put("new", late))
  expect not is_allowed("eve", engineer, db => db.storms.put("january", storm_ending(2)))
}

test "only an engineer can log a call" {
  (role, call) =
    (each(0, engineer), PhoneCall { engineer_id: "ann", at: hour(12), outcome: :spoke })
  expect is_allowed("ann", role, db => db.phone_calls.put(("march", "upper", "1"), call))
    == (role == engineer)
}
