// Adds many dams at once, from rows that are pasted from a spreadsheet. If any row is wrong, none
// is added, so the engineer can mend it and send them all again.
import calls { CallError }
import csv
import server/backend { Staff, Tx }
import ../share/one_line { is_one_line }
import ./access
import ./dams { Details }
import ./model/dam { County, DamName, Phone, Trigger, place_key }
import ./model/river { Dams }
import ./state { State }

data Row {
  name: DamName,
  county: County,
  inches: Trigger,
  downstream: Text? = none,  // a dam's name
  owner: Text? = none,       // an email address
  phone: Phone = "",
}

Row is csv.Csv

const needed_headings: [Str] = ["name", "county", "inches", "downstream"]
const optional_headings: [Str] = ["owner", "phone"]

// A stray quote can hide which of these the rows have.
const separators: [csv.Separator] = [',', '\t', ';', '|']

data NumberedRow { line: Int, row: Row, stray_heading: Text? }

// Returns how many were added.
export mutation add_dams(staff: Staff, edit db: State, edit tx: Tx, rows: Text) -> Int {
  // A row may lead to a later one, so they're all added before any is linked.
  var added = Map<Text, NumberedRow>()
  for numbered in read_rows(rows) {
    if numbered.stray_heading is some(heading) { fail problem(numbered.line, not_read(heading)) }
    id = tx.new_id()
    add_unlinked(edit db, tx, id, numbered.row) catch e { fail problem(numbered.line, e.message) }
    added[id] = numbered
  }

  ids_by_name = index_by_name(access.all_dams(db, staff))
  for id, numbered in added {
    next_id = find_downstream(ids_by_name, numbered)
    _ = db.dams.update(id, dam => { dam.next_id = next_id })
  }

  linked = access.all_dams(db, staff)
  for id, numbered in added {
    if river.runs_in_circle(linked, id) {
      fail problem(numbered.line, "The river would run in a circle.")
    }
  }

  added.size
}

fn problem(line: Int, message: Str) -> CallError {
  calls.invalid("Line {line}: {message}", field: "rows")
}

fn read_rows(text: Str) -> List<NumberedRow> {
  for i, line in text.lines() {
    if separators.any(separator => runs_over(line, separator)) {
      fail problem(
        i + 1,
        "A cell runs over the end of the line. If it's a ditto mark (\"), write out what it stands for.",
      )
    }
  }

  found = parse(text) catch e {
    fail calls.invalid("Those rows can't be read: {e}", field: "rows")
  }

  if found.is_empty() {
    fail calls.invalid("Paste a row of headings, and then a row for each dam.", field: "rows")
  }

  found
}

// CSV lets a quoted cell take in the lines below it, so two ditto marks would swallow a dam. Each
// line has to stand by itself.
fn runs_over(line: Str, separator: csv.Separator) -> Bool {
  rows = csv.rows(line, separator) catch e { return e.kind == :unclosed_quote }
  rows.any(cells => cells.any(cell => not is_one_line(cell)))
}

fn parse(text: Str) -> List<NumberedRow> {
  options = csv.RecordOptions { allow_missing: optional_headings, trim_cells: true }
  var reader = csv.named_reader(text, csv.guess_separator(text)), found = List<NumberedRow>()
  reader.rename_columns(name => name.trim().lower_ascii())
  while reader.next() {
    found.push(NumberedRow {
      line: reader.line,
      row: reader.decode<Row>(records: options),
      stray_heading: stray_heading(reader),
    })
  }

  found
}

// Finds a cell that isn't read, and may be the owner or the phone that this row seems to lack.
fn stray_heading(reader: csv.Reader) -> Text? {
  if optional_headings.all(heading => reader.names.has(heading)) { return none }
  for i, heading in reader.names {
    is_read = needed_headings.has(heading) or optional_headings.has(heading)
    if not is_read and not reader.row[i].is_blank() { return heading }
  }

  none
}

fn not_read(heading: Str) -> Text {
  column: Text = if heading.is_empty() { "A column with no heading" } else { "“{heading}”" }
  "{column} wouldn't be imported. If it has owners or phone numbers, head it “owner” or “phone”. If not, leave it out."
}

fn add_unlinked(edit db: State, tx: Tx, id: Str, row: Row) {
  var details = Details {
    name: row.name,
    county: row.county,
    trigger: row.inches,
    phone: row.phone,
  }

  if row.owner is some(email) {
    details.owner_id = tx.members.by_name(email)?.id else fail calls.invalid(
      "That owner has no account. Invite them first, or leave the cell blank."
    )
  }

  dams.save(edit db, tx, id, details)
}

// A dam goes by its name, or as "Mill (Birch)" if another county has one by that name.
fn index_by_name(listed: Dams) -> Map<Text, List<Text>> {
  var ids = Map<Text, List<Text>>()
  for id, dam in listed {
    ids.get_or_insert(place_key(dam.name), []).push(id)
    ids.get_or_insert(place_key("{dam.name} ({dam.county})"), []).push(id)
  }

  ids
}

fn find_downstream(ids_by_name: Map<Text, List<Text>>, numbered: NumberedRow) -> Text? {
  ids = ids_by_name.get(place_key(try numbered.row.downstream))
    else fail problem(numbered.line, "The dam downstream isn't on the list, or in these rows.")
  [only] = ids else fail problem(
    numbered.line,
    "Several dams have that downstream name. Add its county, as in Mill (Birch).",
  )

  only
}
