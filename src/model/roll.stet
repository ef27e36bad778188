// A storm's roll call: where each dam stands, and the order to call the silent ones in. It's worked
// out afresh from the facts, so a correction to any of them can't leave it behind.
import server/store
import ./dam { Dam, Inches }
import ./report { Answer, Report, answer_from, due_answer }
import ./river { Dams }
import ./storm { Rainfall, Storm }

pub data Facts {
  storm_id: Text,
  storm: Storm,
  dams: Dams,

  // By dam id, oldest first. They're this storm's reports, and other storms' resolved concerns.
  reports: Map<Text, List<Report>>,
  concerned: List<Text>,  // the dams that have an open concern, from any storm
}

pub data Line {
  key dam_id: Text,
  dam: Dam,
  rainfall: Rainfall?,
  is_affected: Bool,  // Its rainfall calls for a check.
  answer: Answer,
  has_concern: Bool,
  concerns_above: List<Text>,  // dam ids
  dams_below: Size,
  has_report: Bool = false,   // for this storm, whether or not it counts
  had_concern: Bool = false,  // for this storm, whether or not it's resolved
}

// A closed roll call keeps its lines.
pub Line is store.Row { is_affected as "is_asked" }

pub fn Line.is_flagged(self) -> Bool { not @concerns_above.is_empty() }

// A dam that has had a concern is asked for good, so that it gets another look.
fn Line.is_asked(self) -> Bool { @is_affected or @had_concern }

// One that has answered stays on the roll, even if a correction lowers its rainfall.
fn Line.is_on_roll(self) -> Bool { @is_asked() or @answer != :silent }

pub fn Line.is_on_call_list(self) -> Bool { @is_on_roll() and @answer == :silent }

// Its answer, or none if it isn't on the roll.
pub fn Line.standing(self) -> Answer? {
  if @is_on_roll() { @answer } else { none }
}

// One whose report no longer counts may be off the roll, but what was sent can still be read.
fn Line.is_in_sight(self) -> Bool { @is_on_roll() or @has_report }

// Returns one line for every dam.
pub fn lines(facts: Facts) -> List<Line> {
  claim every id, _ in facts.dams {
    any line in result { line.dam_id == id }
  }

  claim result.all_distinct(line => line.dam_id)
  claim every line in result { describes_dam(facts, line) }
  claim every line in result { follows_river(facts, line) }
  claim every line in result { follows_reports(facts, line) }
  claim every line in result { has_grounds(facts, line) }

  threats = river.threats(facts.dams, facts.concerned)
  facts.dams.map((id, dam) => Line {
    dam_id: id,
    dam,
    rainfall: facts.storm.rain_in(dam.county),
    is_affected: facts.storm.affects(dam),
    answer: facts.answer_at(id),
    has_concern: facts.concerned.has(id),
    concerns_above: river.sources_above(threats, id),
    dams_below: river.below(facts.dams, id).size,
    has_report: facts.has_report_at(id),
    had_concern: facts.had_concern_at(id),
  })
}

fn Facts.has_report_at(self, dam_id: Str) -> Bool {
  @reports.get(dam_id) is some(reports) and reports.any(report => report.storm_id == @storm_id)
}

fn Facts.had_concern_at(self, dam_id: Str) -> Bool {
  @reports.get(dam_id) is some(reports)
    and reports.any(report => report.storm_id == @storm_id and report.finding == :concern)
}

fn Facts.answer_at(self, dam_id: Str) -> Answer {
  reports = @reports.get(dam_id) else return :silent
  answer = answer_from(reports, @storm.ended_at)

  // A concern may still be open from another storm.
  if answer == :all_clear and @concerned.has(dam_id) { :concern } else { answer }
}

// Returns the dams whose owners may report. They're on the roll, have reported already, or are
// below a concern that's on it. A concern from another storm only brings anyone into this one once
// it's the dam's answer here too.
pub fn involved(roll: [Line]) -> List<Line> {
  claim every line in result { roll.has(line) }
  claim every line in roll {
    is_below_concern = any upper in roll {
      upper.answer == :concern and line.concerns_above.has(upper.dam_id)
    }

    result.has(line) == (belongs_on_roll(line) or line.has_report or is_below_concern)
  }

  sources = Set.of(roll.filter(line => line.answer == :concern).map(line => line.dam_id))
  roll.filter(line => line.is_in_sight() or line.concerns_above.any(id => sources.has(id)))
}

// Leaves out the dams that have nothing to do with this storm. What's left is on the roll, or has a
// report or a concern, or is downstream of one of those.
pub fn relevant(roll: [Line]) -> List<Line> {
  claim every line in result { roll.has(line) }
  claim if roll.all_distinct(line => line.dam_id) { result.all_distinct(line => line.dam_id) }
  claim every line in roll {
    if belongs_on_roll(line)
        or line.has_report
        or line.has_concern
        or not line.concerns_above.is_empty() {
      result.has(line)
    }
  }

  dams = Map.of(roll, line => (line.dam_id, line.dam))
  sources = roll.filter(line => line.is_in_sight() or line.has_concern)
  downstream = Set.of(sources.flat_map(line => river.below(dams, line.dam_id)))
  roll.filter(
    line => line.is_in_sight()
      or line.has_concern
      or line.is_flagged()
      or downstream.has(line.dam_id)
  )
}

// Returns the dams on the roll that have this answer, with the most urgent first.
pub fn ranked(roll: [Line], answer: Answer) -> List<Line> {
  claim is_permutation(result, roll.filter(line => line.answer == answer and belongs_on_roll(line)))

  // Those below a concern come first, and then those with the most dams beneath them.
  claim every later in 0..result.size {
    every earlier in 0..later {
      (first, second) = (result[earlier], result[later])
      if first.concerns_above.is_empty() == second.concerns_above.is_empty() {
        first.dams_below >= second.dams_below
      } else {
        second.concerns_above.is_empty()
      }
    }
  }

  by_urgency(roll.filter(line => line.answer == answer and line.is_on_roll()))
}

pub fn by_urgency(roll: [Line]) -> List<Line> {
  roll.sorted_by(
    line => (not line.is_flagged(), -line.dams_below, -line.excess_rain().units, line.dam.name[..])
  )
}

fn Line.excess_rain(self) -> Inches { (@rainfall else 0) - @dam.trigger }

// How many of the dams on the roll have each answer. A flagged dam may have any, or be off the
// roll.
pub data Tally { silent: Size, concern: Size, unreachable: Size, all_clear: Size, flagged: Size }

pub fn Tally.new(roll: [Line]) -> Tally {
  // Each dam on the roll is counted once.
  claim result.silent + result.concern + result.unreachable + result.all_clear
    == roll.count(line => belongs_on_roll(line))

  Tally {
    silent: roll.count(line => line.is_on_call_list()),
    concern: roll.count(line => line.answer == :concern),
    unreachable: roll.count(line => line.answer == :unreachable),
    all_clear: roll.count(line => line.answer == :all_clear),
    flagged: roll.count(line => line.is_flagged()),
  }
}

// What an engineer closes a roll call on. A tally won't do, since two changes can cancel out.
pub data Standings {
  answers: Map<Text, Answer>,  // by id, for the dams on the roll
  flags: Set<Flag>,
}

pub data Flag { dam_id: Text, source_id: Text }

pub fn Standings.new(roll: [Line]) -> Standings {
  claim every id: Text {
    match result.answers.get(id) {
      some(answer) => any line in roll {
        line.dam_id == id and belongs_on_roll(line) and line.answer == answer
      }
      none => every line in roll { line.dam_id != id or not belongs_on_roll(line) }
    }
  }

  claim every flag: Flag {
    result.flags.has(flag) == any line in roll {
      line.dam_id == flag.dam_id and line.concerns_above.has(flag.source_id)
    }
  }

  Standings {
    answers: Map.of(roll.filter(line => line.is_on_roll()), line => (line.dam_id, line.answer)),
    flags: Set.of(roll.flat_map(line => line.concerns_above.map(source_id => Flag {
      dam_id: line.dam_id,
      source_id,
    }))),
  }
}

// ## The rules, for claims
// These call none of the code above, so that one slip can't change both.

pub spec fn belongs_on_roll(line: Line) -> Bool {
  line.is_affected or line.had_concern or line.answer != :silent
}

// The line is about the dam that it names, which is affected just when its county had enough rain
// to call for a check.
spec fn describes_dam(facts: Facts, line: Line) -> Bool {
  rainfall = facts.storm.rain_in(line.dam.county)
  facts.dams.get(line.dam_id) == line.dam
    and line.rainfall == rainfall
    and line.is_affected == (rainfall is some(rain) and rain >= line.dam.trigger)
    and line.has_concern == facts.concerned.has(line.dam_id)
}

// A concern flags every dam downstream and no other, whatever they've answered.
spec fn follows_river(facts: Facts, line: Line) -> Bool {
  river.counts_downstream(line.dams_below, SpecMap.of(facts.dams), line.dam_id)
    and every upper_id: Text {
      line.concerns_above.has(upper_id)
        == (facts.concerned.has(upper_id)
          and river.flows_to(SpecMap.of(facts.dams), upper_id, line.dam_id))
    }
}

// The answer follows from the dam's reports, but an open concern overrules an all clear.
spec fn follows_reports(facts: Facts, line: Line) -> Bool {
  reports = facts.reports.get(line.dam_id) else []
  due = due_answer(reports, facts.storm.ended_at)
  line.answer == (if due == :all_clear and line.has_concern { :concern } else { due })
    and line.has_report == any it in reports { it.storm_id == facts.storm_id }
    and line.had_concern
      == any it in reports { it.storm_id == facts.storm_id and it.finding == :concern }
}

// Silence is never taken for an answer. Nobody is told that a dam is clear while it has a concern,
// or unless someone has found it so since the storm ended.
spec fn has_grounds(facts: Facts, line: Line) -> Bool {
  if line.answer == :silent { return true }
  reports = facts.reports.get(line.dam_id) else return false
  not reports.is_empty()
    and if line.answer == :all_clear {
      not facts.concerned.has(line.dam_id) and any report in reports {
        report.finding == :all_clear and report.inspected_at >= facts.storm.ended_at
      }
    }
}
