// Who may see and do what. An export gets each dam, storm or report that it shows or decides on
// from here, by showing who is asking. It only reads those tables itself to count rows, or to keep
// the dams' names and links sound. Only the server can make a `Staff`, and it only makes one for an
// engineer.
import calls
import server/backend { Staff, User }
import server/private_rows { Private }
import ./lookups
import ./meaning
import ./model/dam { County, Dam }
import ./model/phone_call { PhoneCall }
import ./model/report { Report }
import ./model/river { Dams }
import ./model/roll { Line, Tally }
import ./model/storm { Storm }
import ./roles
import ./state { State, engineers_only }

// ## Engineers

pub fn all_dams(db: State, _: Staff) -> Dams { db.dams.all().to_map() }

pub fn any_dam(db: State, _: Staff, id: Str) -> Dam {
  db.dams.get(id) else fail calls.not_found("That dam isn't on the list.")
}

pub fn dams_below(db: State, _: Staff, id: Text) -> List<Text> { lookups.dams_below(db.dams, id) }

// Those that have a dam.
pub fn counties(db: State, _: Staff) -> List<County> {
  Set.of(db.dams.all().map(row => row.value().county)).into_list()
}

pub fn all_storms(db: State, _: Staff) -> List<(Text, Storm)> { db.storms.all().to_list() }

pub fn any_storm(db: State, _: Staff, id: Str) -> Storm {
  db.storms.get(id) else fail calls.not_found("There's no such storm.")
}

pub fn open_storm(db: State, staff: Staff, id: Str) -> Storm {
  if db.closings.has(id) { fail calls.invalid("This roll call has been closed.") }
  any_storm(db, staff, id)
}

pub fn whole_roll(db: State, _: Staff, storm_id: Str, storm: Storm) -> List<Line> {
  claim match db.closings.row(storm_id) {
    some(closing) => result == closing.lines
    none => meaning.is_whole_roll(db, storm_id, storm, result)
  }

  db.closings.get(storm_id)?.lines
    else roll.relevant(lookups.roll_of(db, storm_id, storm, db.dams.all().keys()))
}

// This is worked out from today's rows, so it's for an open roll call.
pub fn line_for(db: State, _: Staff, storm_id: Str, storm: Storm, dam_id: Text) -> Line {
  claim if succeeds {
    result.dam_id == dam_id and meaning.is_true(db, storm_id, storm, result)
  }

  lookups.roll_of(db, storm_id, storm, [dam_id]).first_where(line => line.dam_id == dam_id)
    else fail calls.not_found("That dam isn't on the list.")
}

pub fn counties_in_roll(db: State, staff: Staff, storm_id: Str) -> List<County> {
  db.closings.read(storm_id, closing => closing.counties) else counties(db, staff)
}

// These two are none while the roll call is open.
pub fn closed_at(db: State, _: Staff, storm_id: Str) -> Moment? {
  db.closings.read(storm_id, closing => closing.at)
}

pub fn final_tally(db: State, _: Staff, storm_id: Str) -> Tally? {
  db.closings.read(storm_id, closing => Tally(closing.lines))
}

pub fn any_report(db: State, _: Staff, id: Str) -> Report? { db.reports.get(id) }

// These are by report id.
pub fn open_concerns(db: State, _: Staff) -> Map<Text, Report> { lookups.open_concerns(db.reports) }

// These are a dam's, from every storm, and may be resolved.
pub fn concerns_for_engineer(db: State, _: Staff, dam_id: Str) -> List<Report> {
  claim every report: Report {
    result.has(report)
      == (report.dam_id == dam_id and report.finding == :concern and meaning.is_saved(db, report))
  }

  lookups.concerns_at(db.reports, dam_id).values()
}

// Gives the newest first.
pub fn phone_calls(db: State, _: Staff, storm_id: Str, dam_id: Str) -> List<PhoneCall> {
  db.phone_calls.all().under((storm_id, dam_id)).reversed().values()
}

// ## Owners

pub fn own_dams(db: State, user: User) -> Dams {
  claim every id: Text {
    result.get(id) == if meaning.owns(db, user.id, id) { db.dams.row(id) } else { none }
  }

  db.dams.all_with_key(it => it.owner, user.id).to_map()
}

// Returns the user's dams that this storm involves, with the most urgent first.
pub fn own_lines(db: State, user: User, storm_id: Str, storm: Storm) -> List<Line> {
  claim every line in result { line.dam.owner_id == user.id }
  claim every line in result { meaning.is_true(db, storm_id, storm, line) }
  claim every id: Text {
    (any line in result { line.dam_id == id })
      == (meaning.owns(db, user.id, id) and meaning.is_involved(db, storm_id, storm, id))
  }

  involved = roll.involved(lookups.roll_of(db, storm_id, storm, own_dams(db, user).keys()))
  roll.by_urgency(involved.filter(line => line.dam.owner_id == user.id))
}

// Returns the storm if the user may report on this dam for it.
pub fn storm_to_answer(db: State, user: User, storm_id: Str, dam_id: Str) -> Storm {
  claim succeeds == meaning.may_report(db, user.id, storm_id, dam_id)
  claim if succeeds { identical(db.storms.row(storm_id), some(result)) }

  if not owns(db, user, dam_id) { fail calls.not_found("That isn't one of your dams.") }
  storm = db.storms.get(storm_id) else fail calls.not_found("There's no such storm.")
  if db.closings.has(storm_id) {
    fail calls.invalid("This roll call has been closed. If you're worried, phone the engineer.")
  }

  if not own_lines(db, user, storm_id, storm).any(line => line.dam_id == dam_id) {
    fail calls.invalid(
      "This storm doesn't call for a check at that dam. If you're worried, phone the engineer."
    )
  }

  storm
}

// Returns the open storms that ask the user about this dam, because it's affected or reported a
// concern there. They're by id, newest first.
pub fn storms_asking(db: State, user: User, dam_id: Str) -> Map<Text, Storm> {
  claim every id: Text {
    is_asking = meaning.owns(db, user.id, dam_id) and meaning.asks(db, id, dam_id)
    identical(result.get(id), if is_asking { db.storms.row(id) } else { none })
  }

  dam = db.dams.get(dam_id) else return Map()
  if dam.owner_id != user.id { return Map() }
  concerns = concerns_for_user(db, user, dam_id)
  var storms = open_storms(db, user)
  storms.retain((id, storm) => storm.affects(dam) or concerns.any(it => it.storm_id == id))
  storms
}

fn owns(db: State, user: User, dam_id: Str) -> Bool { db.dams.get(dam_id)?.owner_id == user.id }

// ## Both

// The weather is no secret, and nor is a dam's name.
pub fn open_storms(db: State, _: User) -> Map<Text, Storm> { lookups.open_storms(db) }
pub fn dam_name(db: State, id: Str) -> Text { db.dams.get(id)?.name else "" }

// These are by id, oldest first. There are none for anyone but the dam's owner and the engineers.
pub fn reports_on(db: State, user: User, storm_id: Str, dam_id: Str) -> Map<Text, Report> {
  if may_see_reports(db, user, dam_id) {
    lookups.reports_on(db.reports, storm_id, dam_id)
  } else {
    Map()
  }
}

// The same as `concerns_for_engineer`, but for anyone, so a stranger to the dam gets none.
pub fn concerns_for_user(db: State, user: User, dam_id: Str) -> List<Report> {
  claim if meaning.owns(db, user.id, dam_id) {
    every report: Report {
      result.has(report)
        == (report.dam_id == dam_id and report.finding == :concern and meaning.is_saved(db, report))
    }
  }

  if may_see_reports(db, user, dam_id) {
    lookups.concerns_at(db.reports, dam_id).values()
  } else {
    []
  }
}

// Leaves out any that were sent after the roll call was closed.
pub fn concerns_known_to(db: State, user: User, storm_id: Str, dam_id: Str) -> List<Report> {
  concerns = concerns_for_user(db, user, dam_id)
  closed = db.closings.read(storm_id, closing => closing.at) else return concerns
  concerns.filter(concern => concern.filed_at <= closed)
}

fn may_see_reports(db: State, user: User, dam_id: Str) -> Bool {
  roles.is_engineer(user.role) or owns(db, user, dam_id)
}

pub fn private_text(user: User, stored: Private<Text>?) -> Text? {
  // An owner can't read another owner's notes.
  claim if result is not none and user.role == 0 { stored?.owner == user.id }

  // Nor can any owner read what's kept for the engineers.
  claim if stored?.owner == engineers_only and user.role == 0 { result is none }

  // An owner can read their own, and the engineers can read them all.
  claim if stored is some(kept)
      and ((kept.owner == user.id and kept.owner != engineers_only) or user.role >= 1) {
    result is not none
  }

  row = try stored
  is_own = row.owner == user.id and row.owner != engineers_only
  if not is_own and not roles.is_engineer(user.role) { return none }
  row.read(private_rows.read_as(row.owner))
}
