// The lemmas that the claims on the board, on closing and on the Resolve dialog rely on.
part of meaning

// ## From a whole roll's lines to what the board shows of them

// All the steps that `boards.board` needs. A closed roll call's lines needn't be whole any more.
pub proof fn board_misses_nothing(db: State, storm_id: Text, storm: Storm, lines: List<Line>) {
  require roll.ranked(lines, :silent) returns _
  require roll.ranked(lines, :unreachable) returns _
  require Standings(lines) returns _

  claim if is_whole_roll(db, storm_id, storm, lines) {
    silent = roll.ranked(lines, :silent).map(line => line.dam_id)
    unreachable = roll.ranked(lines, :unreachable).map(line => line.dam_id)
    is_tally(db, storm_id, storm, Tally(lines))
      and are_standings(db, storm_id, storm, Standings(lines))
      and is_ranking(db, storm_id, storm, :silent, silent)
      and is_ranking(db, storm_id, storm, :unreachable, unreachable)
      and every line in lines { is_flagged(db, line.dam_id) == has_source(line, lines) }
  }

  claim every id: Text {
    if has_only_early_reports(db.reports, storm_id, storm, id) {
      answer(db, storm_id, storm, id) == :silent
    }
  }

  if is_whole_roll(db, storm_id, storm, lines) {
    tally_misses_nothing(db, storm_id, storm, lines)
    standings_miss_nothing(db, storm_id, storm, lines)
    ranking_misses_nothing(db, storm_id, storm, lines, :silent)
    ranking_misses_nothing(db, storm_id, storm, lines, :unreachable)
    flags_have_sources(db, storm_id, storm, lines)
  }

  prove every id: Text {
    if has_only_early_reports(db.reports, storm_id, storm, id) {
      answer(db, storm_id, storm, id) == :silent
    }
  } by {
    early_reports_leave_silent(db, storm_id, storm, id)
  }
}

proof fn shows_flag(db: State, line: Line) {
  about names_threats(db, line)
  claim if names_threats(db, line) {
    line.concerns_above.is_empty() != is_flagged(db, line.dam_id)
  }
}

proof fn ranking_misses_nothing(
  db: State,
  storm_id: Text,
  storm: Storm,
  lines: List<Line>,
  wanted: Answer,
) {
  require is_whole_roll(db, storm_id, storm, lines)
  require roll.ranked(lines, wanted) returns _

  claim is_ranking(db, storm_id, storm, wanted, roll.ranked(lines, wanted).map(line => line.dam_id))

  ranked = roll.ranked(lines, wanted)
  ids = ranked.map(line => line.dam_id)
  prove ranked.all_distinct(line => line.dam_id)
  prove every line in ranked { lines.has(line) }
  prove every line in ranked { standing(db, storm_id, storm, line.dam_id) == wanted }
  prove every line in lines {
    if standing(db, storm_id, storm, line.dam_id) == wanted { ranked.has(line) }
  }

  prove every id: Text {
    if standing(db, storm_id, storm, id) == wanted { ids.has(id) }
  }

  prove every line in ranked {
    line.concerns_above.is_empty() != is_flagged(db, line.dam_id)
      and river.counts_downstream(line.dams_below, db.dams.contents(), line.dam_id)
  }

  prove every later in 0..ranked.size {
    every earlier in 0..later {
      may_precede(db, ranked[earlier].dam_id, ranked[later].dam_id)
    }
  }
}

pub spec fn has_source(line: Line, lines: [Line]) -> Bool {
  opaque

  any upper in lines { line.concerns_above.has(upper.dam_id) }
}

// The board names a concern by its dam's line, so it would lose a flag if that line were missing.
proof fn flags_have_sources(db: State, storm_id: Text, storm: Storm, lines: List<Line>) {
  require is_whole_roll(db, storm_id, storm, lines)

  claim every line in lines { is_flagged(db, line.dam_id) == has_source(line, lines) }
}

pub proof fn standings_miss_nothing(db: State, storm_id: Text, storm: Storm, lines: List<Line>) {
  require is_whole_roll(db, storm_id, storm, lines)
  require Standings(lines) returns _

  claim are_standings(db, storm_id, storm, Standings(lines))
}

// So a closing isn't refused over the order that they come in.
pub proof fn same_standings_are_equal(one: Standings, other: Standings) {
  require every id: Text { one.answers.get(id) == other.answers.get(id) }
  require every flag: Flag { one.flags.has(flag) == other.flags.has(flag) }

  claim one == other
}

// A whole roll leaves out some dams, but none that the tally should count.
proof fn tally_misses_nothing(db: State, storm_id: Text, storm: Storm, lines: List<Line>) {
  require is_whole_roll(db, storm_id, storm, lines)

  claim is_tally(db, storm_id, storm, Tally(lines))

  ids = db.dams.contents().keys()
  counts_agree(
    lines,
    ids,
    line => roll.belongs_on_roll(line) and line.answer == :silent,
    id => standing(db, storm_id, storm, id) == :silent,
  )
  counts_agree(
    lines,
    ids,
    line => line.answer == :concern,
    id => standing(db, storm_id, storm, id) == :concern,
  )
  counts_agree(
    lines,
    ids,
    line => line.answer == :unreachable,
    id => standing(db, storm_id, storm, id) == :unreachable,
  )
  counts_agree(
    lines,
    ids,
    line => line.answer == :all_clear,
    id => standing(db, storm_id, storm, id) == :all_clear,
  )

  counts_agree(lines, ids, line => not line.concerns_above.is_empty(), id => is_flagged(db, id))
}

proof fn counts_agree(
  lines: [Line],
  ids: [Text],
  of_line: fn(Line) -> Bool,
  of_id: fn(Text) -> Bool,
) {
  require lines.all_distinct(line => line.dam_id) and ids.all_distinct(id => id)
  require every line in lines { ids.has(line.dam_id) and of_line(line) == of_id(line.dam_id) }
  require every id in ids {
    if of_id(id) {
      any line in lines { line.dam_id == id }
    }
  }

  claim lines.count(of_line) == ids.count(of_id)

  pigeonhole(lines.filter(of_line), line => line.dam_id, ids.filter(of_id))
  pigeonhole(ids.filter(of_id), id => id, lines.filter(of_line).map(line => line.dam_id))
}

// ## Reports from before the storm ended leave a dam unanswered

proof fn early_reports_leave_silent(db: State, storm_id: Text, storm: Storm, dam_id: Text) {
  require has_only_early_reports(db.reports, storm_id, storm, dam_id)

  claim answer(db, storm_id, storm, dam_id) == :silent

  prove every report in evidence(db.reports, storm_id, dam_id) {
    if report.finding == :concern {
      report.resolution is not none
    } else {
      report.inspected_at < storm.ended_at
    }
  }
}

// ## It makes no difference who resolves a concern, or when

// So one trial stands for them all.
pub proof fn any_resolution_agrees(
  db: State,
  trial: State,
  id: Text,
  storm_id: Text,
  storm: Storm,
  dam_id: Text,
) {
  require resolves(db, trial, id)

  claim every after: State {
    if resolves(db, after, id) { leave_dam_alike(trial, after, storm_id, storm, dam_id) }
  }

  prove every after: State {
    if resolves(db, after, id) { leave_dam_alike(trial, after, storm_id, storm, dam_id) }
  } by {
    resolutions_agree(db, trial, after, id, storm_id, storm, dam_id)
  }
}

pub spec fn leave_dam_alike(
  one: State,
  other: State,
  storm_id: Text,
  storm: Storm,
  dam_id: Text,
) -> Bool {
  answer(one, storm_id, storm, dam_id) == answer(other, storm_id, storm, dam_id)
    and reported_concern(one.reports, storm_id, dam_id)
      == reported_concern(other.reports, storm_id, dam_id)
    and has_open_concern(one.reports, dam_id) == has_open_concern(other.reports, dam_id)
}

proof fn resolutions_agree(
  db: State,
  one: State,
  other: State,
  id: Text,
  storm_id: Text,
  storm: Storm,
  dam_id: Text,
) {
  require resolves(db, one, id) and resolves(db, other, id)

  claim leave_dam_alike(one, other, storm_id, storm, dam_id)

  rows = one.reports.entries().filter(row => bears_on(row.1, storm_id, dam_id))
  other_rows = other.reports.entries().filter(row => bears_on(row.1, storm_id, dam_id))
  (ids, other_ids) = (rows.map(row => row.0), other_rows.map(row => row.0))
  prove rows.strictly_sorted((a, b) => a.0 < b.0)
    and other_rows.strictly_sorted((a, b) => a.0 < b.0)
  prove every key: Text {
    ids.has(key) == (one.reports.row(key) is some(it) and bears_on(it, storm_id, dam_id))
  }

  prove every key: Text {
    other_ids.has(key) == (other.reports.row(key) is some(it) and bears_on(it, storm_id, dam_id))
  }

  same_members_sorted(ids, other_ids, (a, b) => a < b)
  prove every i in 0..rows.size {
    one.reports.row(ids[i]) == rows[i].1 and other.reports.row(ids[i]) == other_rows[i].1
  }

  report.resolver_changes_nothing(
    evidence(one.reports, storm_id, dam_id),
    evidence(other.reports, storm_id, dam_id),
    storm.ended_at,
  )
}
