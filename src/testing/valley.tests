// What a scene does in a valley, and reads back from the server. It gets its valley from
// small_valley.tests or large_valley.tests.
import calls { Edit, ExportCall }
import time
import server/scenarios { TestClient }
import ../checks { Answered }
import ../dams { Details, ListedDam }
import ../model/dam { Inches }
import ../model/report { Finding }
import ../people { invited }
import ../recording { NamedSource }
import ../storms

// Eve is an engineer, and the others are owners. `storm_id` is the roll call that they act in.
pub data Valley {
  eve: TestClient,
  ann: TestClient,
  bo: TestClient,
  cy: TestClient,
  storm_id: Text = "",
}

// It has its people, but no dams yet.
pub fn Valley.new() -> Valley {
  Valley {
    eve: invited("eve", :engineer).0,
    ann: invited("ann").0,
    bo: invited("bo").0,
    cy: invited("cy").0,
  }
}

// Returns the dam's id.
pub fn Valley.add_dam(
  self,
  name: Str,
  county: Str,
  trigger: Inches,
  owner: Str? = none,
  next_id: Text? = none,
) -> Text {
  owner_id = owner.map(it => people.id_of(@eve, it))
  @eve.send(Server.dams.add(Details {
    name,
    county,
    trigger,
    owner_id,
    next_id,
    phone: "555-0100",
  }))
}

fn Valley.listed(self, name: Str) -> ListedDam {
  @eve.send(Server.dams.list()).first_where(dam => dam.name == name) else panic("no such dam")
}

pub fn Valley.dam_id(self, name: Str) -> Text { @listed(name).id }

pub fn Valley.details(self, name: Str) -> Details { @eve.send(Server.dams.one(@dam_id(name))) }

pub fn Valley.change_dam(self, name: Str, make_edit: fn(edit Details)) {
  saved = @details(name)
  var edited = copy saved
  make_edit(edit edited)
  _ = @eve.send(Server.dams.change(@dam_id(name), Edit.of(saved, edited)))
}

// A time such as "06:00", on the day that scenes start. They start just after 09:00.
pub fn at(time_of_day: Str) -> Moment {
  time.parse("2027-03-01T{time_of_day}:00Z") else panic("that isn't a time")
}

// Enters a storm, and returns the same valley in that storm's roll call.
pub fn Valley.after(self, storm: storms.Details) -> Valley {
  Valley { ..self, storm_id: @eve.send(Server.storms.add(storm)) }
}

pub fn Valley.correct_storm(self, make_edit: fn(edit storms.Details)) {
  saved = @eve.send(Server.storms.one(@storm_id))
  var edited = copy saved
  make_edit(edit edited)
  _ = @eve.send(Server.storms.correct(@storm_id, Edit.of(saved, edited)))
}

// ## Reports

// Whoever owns the dam sends this.
pub fn Valley.report(
  self,
  name: Str,
  finding: Finding,
  time: Str = "08:00",
  note: Str = "I looked.",
) {
  _ = @owner_of(name).send(@report_call(name, finding, time: time, note: note))
}

// Eve records this.
pub fn Valley.record(
  self,
  name: Str,
  finding: Finding,
  time: Str,
  source: NamedSource = :owner,
  note: Str = "I looked.",
) {
  @eve.send(@record_call(name, finding, time, source: source, note: note))
}

// These two only make the call, for a scene that picks who sends it, or reads the reply.
pub fn Valley.report_call(
  self,
  name: Str,
  finding: Finding,
  time: Str = "08:00",
  note: Str = "I looked.",
) -> ExportCall<Answered> {
  Server.checks.send_report(@storm_id, @dam_id(name), finding, :earlier(at(time)), note: note)
}

pub fn Valley.record_call(
  self,
  name: Str,
  finding: Finding,
  time: Str,
  source: NamedSource = :owner,
  note: Str = "I looked.",
) -> ExportCall<()> {
  Server.recording.record(@storm_id, @dam_id(name), finding, at(time), source, note: note)
}

fn Valley.owner_of(self, name: Str) -> TestClient {
  match @listed(name).owner {
    "ann" => @ann
    "bo" => @bo
    "cy" => @cy
    else => panic("none of the valley's owners has that dam")
  }
}
