// What a scene does in a valley, and reads back from the server. It gets its valley from
// small_valley.tests or large_valley.tests.
import calls { Edit, ExportCall, Seen }
import time
import server/scenarios { TestClient }
import ../boards { Board }
import ../checks { Answered, Check }
import ../closing
import ../concerns
import ../dams { Details, ListedDam }
import ../follow_up
import ../history { ShownReport }
import ../model/dam { Inches }
import ../model/report { Answer, Finding }
import ../people { invited }
import ../recording { NamedSource }
import ../storms

// Eve is an engineer, and the others are owners. `storm_id` is the roll call that they act in.
pub data Valley {
  eve: TestClient,
  ann: TestClient,
  bo: TestClient,
  cy: TestClient,
  storm_id: Text = "",
}

// It has its people, but no dams yet.
pub fn Valley.new() -> Valley {
  Valley {
    eve: invited("eve", :engineer).0,
    ann: invited("ann").0,
    bo: invited("bo").0,
    cy: invited("cy").0,
  }
}

// A time such as "06:00", on the day that scenes start. They start just after 09:00.
pub fn at(time_of_day: Str) -> Moment {
  time.parse("2027-03-01T{time_of_day}:00Z") else panic("that isn't a time")
}

// ## Dams

// Returns the dam's id.
pub fn Valley.add_dam(
  self,
  name: Str,
  county: Str,
  trigger: Inches,
  owner: Str? = none,
  next_id: Text? = none,
) -> Text {
  owner_id = owner.map(it => people.id_of(@eve, it))
  @eve.send(Server.dams.add(Details {
    name,
    county,
    trigger,
    owner_id,
    next_id,
    phone: "555-0100",
  }))
}

fn Valley.listed(self, name: Str) -> ListedDam {
  @eve.send(Server.dams.list()).first_where(dam => dam.name == name) else panic("no such dam")
}

pub fn Valley.dam_id(self, name: Str) -> Text { @listed(name).id }

pub fn Valley.details(self, name: Str) -> Details { @eve.send(Server.dams.one(@dam_id(name))) }

pub fn Valley.change_dam(self, name: Str, make_edit: fn(edit Details)) {
  saved = @details(name)
  var edited = copy saved
  make_edit(edit edited)
  _ = @eve.send(Server.dams.change(@dam_id(name), Edit.of(saved, edited)))
}

pub fn Valley.give_dam(self, name: Str, to: Str) {
  owner_id = people.id_of(@eve, to)
  @change_dam(name, dam => { dam.owner_id = owner_id })
}

pub fn Valley.remove_dam(self, name: Str) {
  @eve.send(Server.dams.remove(@dam_id(name), Seen.of(@details(name))))
}

pub fn Valley.set_disabled(self, person: Str, is_disabled: Bool) {
  @eve.send(Server.people.set_disabled(people.id_of(@eve, person), is_disabled))
}

// ## Roll calls

// Enters a storm, and returns the same valley in that storm's roll call.
pub fn Valley.after(self, storm: storms.Details) -> Valley {
  Valley { ..self, storm_id: @eve.send(Server.storms.add(storm)) }
}

pub fn Valley.correct_storm(self, make_edit: fn(edit storms.Details)) {
  saved = @eve.send(Server.storms.one(@storm_id))
  var edited = copy saved
  make_edit(edit edited)
  _ = @eve.send(Server.storms.correct(@storm_id, Edit.of(saved, edited)))
}

pub fn Valley.correct_end(self, time: Str) {
  @correct_storm(storm => { storm.ended_at = at(time) })
}

pub fn Valley.log_call(self, name: Str) {
  @eve.send(Server.follow_up.log_call(@storm_id, @dam_id(name), :spoke))
}

// That's every open concern, from any storm.
pub fn Valley.resolve_all(self, reason: Str = "Mended.") {
  for id in @open_concern_ids() { @eve.send(Server.concerns.resolve(id, reason)) }
}

pub fn Valley.close(self) { @eve.send(@close_call()) }

// Looks at the board, and returns the call that closes the roll call on what it showed.
pub fn Valley.close_call(self) -> ExportCall<()> {
  Server.closing.close(@storm_id, Seen.of(@board().standings))
}

// ## Reports

// Whoever owns the dam sends this.
pub fn Valley.report(
  self,
  name: Str,
  finding: Finding,
  time: Str = "08:00",
  note: Str = "I looked.",
) {
  _ = @owner_of(name).send(@report_call(name, finding, time: time, note: note))
}

// Eve records this.
pub fn Valley.record(
  self,
  name: Str,
  finding: Finding,
  time: Str,
  source: NamedSource = :owner,
  note: Str = "I looked.",
) {
  @eve.send(@record_call(name, finding, time, source: source, note: note))
}

// These two only make the call, for a scene that picks who sends it, or reads the reply.
pub fn Valley.report_call(
  self,
  name: Str,
  finding: Finding,
  time: Str = "08:00",
  note: Str = "I looked.",
) -> ExportCall<Answered> {
  Server.checks.send_report(@storm_id, @dam_id(name), finding, :earlier(at(time)), note: note)
}

pub fn Valley.record_call(
  self,
  name: Str,
  finding: Finding,
  time: Str,
  source: NamedSource = :owner,
  note: Str = "I looked.",
) -> ExportCall<()> {
  Server.recording.record(@storm_id, @dam_id(name), finding, at(time), source, note: note)
}

fn Valley.owner_of(self, name: Str) -> TestClient {
  match @listed(name).owner {
    "ann" => @ann
    "bo" => @bo
    "cy" => @cy
    else => panic("none of the valley's owners has that dam")
  }
}

// ## What an engineer is sent

pub fn Valley.board(self) -> Board { @eve.send(Server.boards.board(@storm_id)) }

// This is none if the dam isn't on the roll.
pub fn Valley.answer_at(self, name: Str) -> Answer? {
  @board().dams.first_where(dam => dam.name == name)?.answer
}

pub fn Valley.concerns_above(self, name: Str) -> List<Text> {
  @board().dams.first_where(dam => dam.name == name)?.concerns_above else panic("it isn't shown")
}

pub fn Valley.open_concern_ids(self) -> List<Text> { @board().concerns.map(it => it.id) }

// Gives the newest first.
pub fn Valley.reports_at(self, name: Str) -> List<ShownReport> {
  @eve.send(Server.follow_up.reports_and_calls(@storm_id, @dam_id(name))).reports
}

// ## What an owner is sent

// These are from every open roll call, beginning with the newest.
pub fn checks_of(owner: TestClient) -> List<Check> {
  owner.send(Server.checks.mine()).storms.flat_map(storm => storm.checks)
}

pub fn dams_shown_to(owner: TestClient) -> List<Text> { checks_of(owner).map(it => it.dam_name) }

pub fn check_at(owner: TestClient, name: Str) -> Check {
  checks_of(owner).first_where(it => it.dam_name == name) else panic("they aren't shown that dam")
}
