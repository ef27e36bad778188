// Plays generated steps on the server, with two roll calls, and on a plain model of NOTES.md. This
// covers what the proofs don't: that each edit is saved as it was meant, the first screen, the
// names on a flag, and which change sends which mail.
import server/scenarios
import ./closing
import ./concerns
import ./main { play }
import ./model/dam { DamName, Trigger }
import ./model/report { Answer, Finding, Source }
import ./model/storm { Rainfall }
import ./overview
import ./people { id_of }
import ./recording { NamedSource }
import ./testing/large_valley
import ./testing/mail { mail_to, once_mail_has_gone }
import ./testing/valley { Valley, at }

with scenarios

type Owner = ann | bo

// Three dams in Alder. Each flows to the next, while it's linked.
table Site | label: DamName | trigger: Trigger {
  top      | "Top"          | 3
  middle   | "Middle"       | 4
  foot     | "Foot"         | 2
}

table Roll | label: Str {
  march    | "March storm"
  second   | "Second storm"
}

table Time  | label: Str {
  six       | "06:00"
  half_past | "06:30"
  eight     | "08:00"
}

table Rain | inches: Rainfall? {
  usual    | 3.5
  heavy    | 4
  light    | 2
  unread   | none
}

type Step =
  | report(Roll, Site, Finding, Time)
  | record(Roll, Site, Finding, Time, Source)
  | withdraw(Roll, Site)  // its newest recorded answer that hasn't been withdrawn
  | resolve(Roll, Site)
  | correct(Roll, Time, Rain)
  | change_dam(Site, Owner, is_linked: Bool)
  | close_or_reopen(Roll)

type Steps = List<Step> where it.size <= 24

test "the server agrees with a plain model of two roll calls" (steps: Steps) {
  set_time_limit(5m)
  compare_after_each(steps)
}

test "it agrees through a concern that crosses from one roll call to the other" {
  compare_after_each([
    :report(:second, :top, :all_clear, :half_past),
    :report(:march, :top, :concern, :eight),
    :report(:march, :middle, :unreachable, :six),
    :change_dam(:middle, :bo, is_linked: false),
    :change_dam(:middle, :bo, is_linked: true),
    :resolve(:march, :top),
    :close_or_reopen(:second),
    :correct(:march, :eight, :unread),
    :close_or_reopen(:second),
    :report(:second, :top, :all_clear, :eight),
  ])
}

test "it agrees through answers that are recorded out of order, and withdrawn" {
  compare_after_each([
    :record(:march, :middle, :all_clear, :eight, :state_inspection),
    :report(:march, :middle, :unreachable, :half_past),
    :withdraw(:march, :middle),
    :record(:march, :top, :all_clear, :eight, :owner),
    :record(:second, :top, :concern, :half_past, :someone_else),
    :withdraw(:second, :top),
    :change_dam(:top, :bo, is_linked: true),
    :record(:march, :top, :unreachable, :six, :owner),
    :resolve(:second, :top),
    :close_or_reopen(:march),
    :withdraw(:march, :top),
    :close_or_reopen(:march),
    :withdraw(:march, :top),
  ])
}

test "it agrees on which all clears reach the other roll call" {
  compare_after_each([
    :report(:march, :top, :all_clear, :six),
    :report(:march, :top, :all_clear, :half_past),
    :correct(:march, :six, :heavy),
    :report(:march, :middle, :all_clear, :eight),
    :record(:second, :middle, :concern, :eight, :owner),
    :resolve(:second, :middle),
    :report(:march, :middle, :all_clear, :eight),
    :close_or_reopen(:march),
    :report(:second, :foot, :all_clear, :eight),
    :close_or_reopen(:march),
  ])
}

test "it agrees on a try that's too early, or that a correction leaves too early" {
  compare_after_each([
    :report(:second, :top, :unreachable, :six),
    :record(:second, :foot, :unreachable, :six, :owner),
    :report(:march, :top, :unreachable, :six),
    :record(:march, :middle, :unreachable, :half_past, :owner),
    :correct(:march, :eight, :usual),
    :correct(:march, :six, :usual),
  ])
}

fn compare_after_each(steps: [Step]) {
  play(() => {
    rolls = start_roll_calls()
    var model = Model {}
    for step in steps {
      (since, earlier) = (once_mail_has_gone(), copy model)
      if model.take_step(step) {
        send(rolls, earlier, step)
      } else {
        expect send(rolls, earlier, step) fails e and e.kind is :invalid
      }

      for roll in Roll.all {
        compare_board(rolls[Int(roll)], model, roll)
        if step is :report(_, site, _, _) { compare_list(rolls[Int(roll)], model, roll, site) }
      }

      for owner in Owner.all {
        due = model.notices(owner).filter(notice => not earlier.notices(owner).has(notice))
        mailed =
          " {mail_to(owner.name, since).join(" ")}".split_text(" - ")[1..].map(it => Text(it))
        expect mailed.sorted() == due.map(notice => notice.line).sorted()
      }
    }
  })
}

// ## The model

data ModelStorm { ended: Time, rain: Rain = :usual, is_closed: Bool = false }
data ModelDam { owner: Owner = :ann, is_linked: Bool = true }

data ModelReport {
  roll: Roll,
  site: Site,
  finding: Finding,
  time: Time,
  is_open: Bool,
  recorded_for: Owner? = none,
  is_withdrawn: Bool = false,
}

data ModelNotice { line: Text, report_number: Int? = none }

data Model {
  storms: List<ModelStorm> = [ModelStorm { ended: :six }, ModelStorm { ended: :half_past }],
  dams: List<ModelDam> = [ModelDam {}, ModelDam {}, ModelDam {}],
  reports: List<ModelReport> = [],
}

// Returns false if the step has to be refused.
fn Model.take_step(edit self, step: Step) -> Bool {
  match step {
    :report(roll, site, finding, time) => {
      if not @may_report(roll, site) or @is_stale(roll, site, finding, time) { return false }
      for answered in @answered_by(roll, site, finding, time) {
        is_open = finding == :concern
        @reports.push(ModelReport { roll: answered, site, finding, time, is_open })
      }
    }
    :record(roll, site, finding, time, source) => {
      if @storms[Int(roll)].is_closed or @is_stale(roll, site, finding, time) { return false }
      if source == :someone_else and finding != :concern { return false }
      (is_open, recorded_for) = (finding == :concern, @dams[Int(site)].owner)
      @reports.push(ModelReport { roll, site, finding, time, is_open, recorded_for })
    }
    :withdraw(roll, site) => {
      newest = @reports.find_last_where(
        it => it.roll == roll
          and it.site == site
          and it.recorded_for is not none
          and not it.is_withdrawn
      ) else return true
      if @storms[Int(roll)].is_closed or @reports[newest].finding == :concern { return false }
      @reports[newest].is_withdrawn = true
    }
    :resolve(roll, site) => for edit sent in @reports {
      if sent.roll == roll and sent.site == site { sent.is_open = false }
    }
    :correct(roll, ended, rain) => {
      if @storms[Int(roll)].is_closed { return false }
      @storms[Int(roll)] = ModelStorm { ended, rain }
    }
    :change_dam(site, owner, is_linked) => @dams[Int(site)] = ModelDam { owner, is_linked }
    :close_or_reopen(roll) => {
      if @reports.any(sent => sent.roll == roll and sent.is_open) { return false }
      @storms[Int(roll)].is_closed = not @storms[Int(roll)].is_closed
    }
  }

  true
}

// The roll calls that an owner's report is saved in, beginning with the one that it's sent for.
fn Model.answered_by(self, roll: Roll, site: Site, finding: Finding, time: Time) -> List<Roll> {
  other: Roll = if roll == :march { :second } else { :march }
  spreads = finding == :all_clear
    and not @storms[Int(other)].is_closed
    and @asks(other, site)
    and not @is_stale(other, site, finding, time)
  if spreads { [roll, other] } else { [roll] }
}

fn Model.asks(self, roll: Roll, site: Site) -> Bool {
  (@storms[Int(roll)].rain.inches else 0) >= site.trigger
    or @reports.any(it => it.roll == roll and it.site == site and it.finding == :concern)
}

fn Model.is_stale(self, roll: Roll, site: Site, finding: Finding, time: Time) -> Bool {
  (finding != :concern and Int(time) < Int(@storms[Int(roll)].ended))
    or (finding == :all_clear and not @concerns_after(site, time).is_empty())
}

fn Model.concerns_after(self, site: Site, time: Time) -> List<ModelReport> {
  @reports.filter(it => it.site == site and it.finding == :concern and Int(it.time) > Int(time))
}

fn Model.flows_to(self, upper: Site, lower: Site) -> Bool {
  Int(upper) < Int(lower) and @dams[Int(upper)..Int(lower)].all(it => it.is_linked)
}

fn Model.has_concern(self, site: Site) -> Bool {
  @reports.any(it => it.site == site and it.is_open)
}

fn Model.concerns_above(self, site: Site) -> List<Site> {
  Site.all.filter(upper => @has_concern(upper) and @flows_to(upper, site))
}

// Returns none if the dam isn't on the roll.
fn Model.answer(self, roll: Roll, site: Site) -> Answer? {
  ended = @storms[Int(roll)].ended
  var in_force = List<ModelReport>()
  for sent in @reports.filter(it => it.site == site) {
    if sent.finding == :concern and not sent.is_open { in_force.clear() }
    if sent.roll != roll or sent.is_withdrawn { continue }
    if sent.is_open { return :concern }
    if Int(sent.time) < Int(ended) { continue }
    is_timely = @concerns_after(site, sent.time).all(it => it.is_open)
    if sent.finding == :unreachable or (sent.finding == :all_clear and is_timely) {
      in_force.push(sent)
    }
  }

  // The sort is stable, so a tie goes to the one that was sent last.
  said: Answer = match in_force.sorted_by(it => Int(it.time)).last()?.finding {
    none => :silent
    some(:unreachable) => :unreachable
    else => if @has_concern(site) { :concern } else { :all_clear }
  }

  if said != :silent or @asks(roll, site) { said } else { none }
}

fn Model.has_report(self, roll: Roll, site: Site) -> Bool {
  @reports.any(it => it.roll == roll and it.site == site)
}

fn Model.may_report(self, roll: Roll, site: Site) -> Bool {
  is_warned = @concerns_above(site).any(upper => @answer(roll, upper) == :concern)
  not @storms[Int(roll)].is_closed
    and (@answer(roll, site) is not none or is_warned or @has_report(roll, site))
}

fn Model.call_list(self, roll: Roll) -> List<Site> {
  Site.all
    .filter(site => @answer(roll, site) == :silent)
    .sorted_by(
      site => (
        @concerns_above(site).is_empty(),
        -Site.all.count(lower => @flows_to(site, lower)),
        site.trigger.units,
      )
    )
}

fn Model.notices(self, owner: Owner) -> List<ModelNotice> {
  var due = List<ModelNotice>()
  for site in Site.all.filter(it => @dams[Int(it)].owner == owner) {
    for roll in Roll.all {
      if not @storms[Int(roll)].is_closed and @answer(roll, site) == :silent {
        due.push(ModelNotice { line: "{site.label} needs a check after {roll.label}." })
      }
    }

    for report_number, sent in @reports {
      if sent.is_open and @flows_to(sent.site, site) {
        line = "{site.label} is below the concern at {sent.site.label}."
        due.push(ModelNotice { line, report_number })
      }
    }
  }

  for report_number, sent in @reports {
    if sent.recorded_for != owner { continue }
    what = match sent.finding {
      :all_clear => "an all clear"
      :concern => "a concern"
      :unreachable => "“unable to reach”"
    }

    line = "An engineer recorded {what} for {sent.site.label}, after {sent.roll.label}."
    due.push(ModelNotice { line, report_number })
  }

  due
}

// ## The server

fn start_roll_calls() -> List<Valley> {
  valley = Valley()
  var next_id: Text? = none
  for site in Site.all.reversed() {
    next_id = valley.add_dam(site.label, "Alder", site.trigger, owner: "ann", next_id: next_id)
  }

  first = valley.after(large_valley.storm())
  [copy first, first.after(large_valley.second_storm())]
}

fn send(rolls: [Valley], model: Model, step: Step) {
  eve = rolls[0].eve
  match step {
    :report(roll, site, finding, time) => {
      owner = if model.dams[Int(site)].owner == :ann { rolls[0].ann } else { rolls[0].bo }
      told = owner.send(rolls[Int(roll)].report_call(site.label, finding, time: time.label))
      expect told.storm_names
        == model.answered_by(roll, site, finding, time).map(it => Text(it.label))
    }
    :record(roll, site, finding, time, source) => {
      named: NamedSource = match source {
        :owner => :owner
        :state_inspection => :state_inspection
        :someone_else => :someone_else("A hiker")
      }

      rolls[Int(roll)].record(site.label, finding, time.label, source: named)
    }
    :withdraw(roll, site) => {
      listed = rolls[Int(roll)].reports_at(site.label)
      newest = listed.first_where(it => it.recording is not none and it.withdrawal is none)
      if newest is some(mistake) { eve.send(Server.recording.withdraw(mistake.id, "Oops.")) }
    }
    :resolve(roll, site) => {
      for sent in rolls[Int(roll)].reports_at(site.label) {
        if sent.finding == :concern and sent.resolution is none {
          eve.send(Server.concerns.resolve(sent.id, "Mended."))
        }
      }
    }
    :correct(roll, ended, rain) => rolls[Int(roll)].correct_storm(details => {
      details.ended_at = at(ended.label)
      details.rainfall[0].inches = rain.inches
    })
    :change_dam(site, owner, is_linked) => {
      next_id = Site.all.get(Int(site) + 1).map(next => rolls[0].dam_id(next.label))
      owner_id = id_of(eve, owner.name)
      rolls[0].change_dam(site.label, details => {
        details.owner_id = owner_id
        details.next_id = if is_linked { next_id } else { none }
      })
    }
    :close_or_reopen(roll) if model.storms[Int(roll)].is_closed =>
      eve.send(Server.closing.reopen(rolls[Int(roll)].storm_id))
    :close_or_reopen(roll) => rolls[Int(roll)].close()
  }
}

fn compare_list(valley: Valley, model: Model, roll: Roll, site: Site) {
  due = model.reports.filter(it => it.roll == roll and it.site == site).reversed()
  expect valley.reports_at(site.label).map(it => (it.finding, it.inspected_at))
    == due.map(it => (it.finding, at(it.time.label)))
}

fn compare_board(valley: Valley, model: Model, roll: Roll) {
  board = valley.board()
  first_screen = valley.eve.send(Server.overview.all())
  is_closed = model.storms[Int(roll)].is_closed
  summaries = if is_closed { first_screen.closed } else { first_screen.open }
  summary = summaries.first_where(it => it.id == valley.storm_id)
  expect summary?.tally == board.tally
  if is_closed { return }

  for site in Site.all {
    shown = board.dams.first_where(it => it.name == site.label)
    expect shown?.answer == model.answer(roll, site)
    expect shown is not none or not model.has_report(roll, site)
    expect (shown?.concerns_above else []).sorted()
      == model.concerns_above(site).map(upper => Text(upper.label)).sorted()
  }

  to_call = model.call_list(roll).map(site => Text(site.label))
  expect board.unanswered.filter_map(
    ranked => board.dams.first_where(it => it.id == ranked.id)?.name
  ) == to_call
  expect summary?.first_to_call == to_call.first()
}
