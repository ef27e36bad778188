// Adding many dams at once, from rows that are pasted.
import calls
import test_tabs { css }
import server/scenarios { TestClient }
import ./account { signed_in }
import ./dams { Details }
import ./importing
import ./main { play }
import ./people
import ./testing/large_valley
import ./testing/screens { open_board }
import ./testing/small_valley

with scenarios

test "an engineer pastes rows that lead to each other, and to a listed dam" with test_tabs {
  play(() => {
    valley = large_valley.before_storm()
    tab = valley.eve.open_tab("/dams/import")
    rows = "Name,County,Inches,Downstream,Owner,Phone\nTop,Dale,1.5,middle,Bo@example.com,555-0111\nMiddle,Dale,2,Town,,"
    tab.type("Rows, beginning with their headings", rows.replace(",", each(",", "\t")))
    tab.click("Import")
    expect tab.is_visible("Added 2 dams.")
    expect valley.details("Middle").next_id == valley.dam_id("Town")
    expect valley.details("Top") == Details {
      name: "Top",
      county: "Dale",
      trigger: 1.5,
      next_id: valley.dam_id("Middle"),
      owner_id: people.id_of(valley.eve, "bo"),
      phone: "555-0111",
    }
  })
}

test "the columns can come in any order, with bars between them" with test_tabs {
  play(() => {
    valley = small_valley.after_storm()
    rows = "Downstream|Inches|County|Name\nUp|2|X|Top, East"
    expect valley.eve.send(Server.importing.add_dams(rows)) == 1
    tab = open_board(valley)
    expect tab.texts(css(".unanswered h3")) == ["Top, East", "Up", "Low", "Pond"]
    expect tab.texts(css(".beneath strong")) == ["2", "1", "0", "0"]
  })
}

fn importing(rows: Str) -> calls.ExportCall<Int> {
  Server.importing.add_dams("name,county,inches,downstream,owner\n{rows}")
}

test "a wrong row is pointed out, and nothing is added" {
  play(() => {
    eve = large_valley.before_storm().eve
    mistakes: [(Str, Str)] = [
      ("", "Paste a row of headings"),
      ("A,Dale,1,,\nB,Dale,lots,,", "line 3"),
      ("A,Dale,0,,", "Enter from 0.01 to 99 inches."),
      ("A,Dale,1,,\na,dale,2,,", "Line 3: That county already has a dam by this name."),
      ("A,Dale,1,Nowhere,", "Line 2: The dam downstream isn't on the list"),
      ("A,Dale,1,B,\nB,Dale,1,A,", "Line 2: The river would run in a circle."),
      ("A,Dale,1,,mal@example.com", "Line 2: That owner has no account."),
      ("Mill,Dale,1,,\nA,Dale,1,Mill,", "Line 3: Several dams have that downstream name."),
    ]

    for (rows, message) in mistakes {
      expect eve.send(importing(rows)) fails e and e.message.contains(message)
    }

    expect eve.send(Server.dams.list()).size == 8
    expect eve.send(importing("Mill,Dale,1,,\nA,Dale,1,Mill (Birch),")) == 2
  })
}

// ## No owner or phone is dropped

test "owners aren't dropped because their column has another heading" {
  play(() => {
    eve = large_valley.before_storm().eve
    rows = "Name,County,Inches,Downstream,Owner email\nTop,Dale,1,,bo@example.com"
    expect eve.send(Server.importing.add_dams(rows)) fails e and e.message.contains("owner email")
    expect eve.send(Server.dams.list()).size == 8
  })
}

// How a spreadsheet has a column that an import can do without.
type Heading = absent | headed | misnamed | unnamed

test "an import keeps every owner and phone that's pasted, or adds nothing" {
  play(() => {
    valley = large_valley.before_storm()
    (owner, phone, has_height) = (each(Heading.all), each(Heading.all), each(false, true))

    // A spreadsheet's empty columns are often pasted too.
    var headings = "name,county,inches,downstream,", cells = "Top,Dale,1,,"
    add_column(edit headings, edit cells, owner, "Owner", "bo@example.com")
    add_column(edit headings, edit cells, phone, "Phone", "555-0111")
    if has_height {
      add_column(edit headings, edit cells, :headed, "Height", "30")
    }

    is_plain = (owner == :headed and phone == :headed)
      or (not has_height and [owner, phone].all(it => it is :absent | :headed))
    _ = valley.eve.send(Server.importing.add_dams("{headings}\n{cells}")) catch e {
      expect e.kind is :invalid and not is_plain
      expect valley.eve.send(Server.dams.list()).size == 8
      return
    }

    expect (valley.details("Top").owner_id is none) == (owner == :absent)
    expect valley.details("Top").phone.is_empty() == (phone == :absent)
  })
}

fn add_column(edit headings: Text, edit cells: Text, column: Heading, heading: Str, cell: Str) {
  match column {
    :absent => return
    :headed => headings.add(",{heading}")
    :misnamed => headings.add(",{heading} details")
    :unnamed => headings.add(",")
  }

  cells.add(",{cell}")
}

// ## Each dam is on one line
// A cell that ran over the end of a line would swallow the dams that it covered.

test "ditto marks are refused at the line of the first, and lose no dam" {
  play(() => {
    eve = small_valley.before_storm().eve
    (lines, first_mark) = each(
      (["name,county,inches,downstream", "A,X,2,", `B,",2,`, `C,",3,`, "D,Y,2,"].join("\n"), 3),
      (
        [
          "name,county,inches,downstream,owner,phone,remarks",
          `L,X,2,,,,"`,
          `M,X,2,,,,"`,
          "N,X,2,,,,ok",
        ].join("\n"),
        2,
      ),
    )

    rows = lines.replace(",", each(",", "\t"))
    expect eve.send(Server.importing.add_dams(rows)) fails e
      and e.message.starts_with("Line {first_mark}: ")
    expect eve.send(Server.dams.list()).size == 3
  })
}

test "a cell may have quotes and commas, if it stays on its line" {
  play(() => {
    eve = small_valley.before_storm().eve
    lines = ["name,county,inches,downstream", `"Smith, No. 2",X,2,`, `"The ""Old"" Mill",X,3,`]
    expect eve.send(Server.importing.add_dams(lines.join("\n"))) == 2
    expect eve.send(Server.dams.list())[3..].map(dam => dam.name)
      == ["Smith, No. 2", `The "Old" Mill`]
  })
}

table Column | heading: Str {
  name       | "name"
  county     | "county"
  inches     | "inches"
  downstream | "downstream"
  owner      | "owner"
  phone      | "phone"
  remarks    | "remarks"
}

// How one of a line's cells is written. The others are plain.
type Cell = plain | quoted | ditto | unclosed | two_lines | carriage_return
type Separator = comma | tab | semicolon
data Line { column: Column, cell: Cell, follows_blank: Bool = false }
type Lines = List<Line> where 1 <= it.size <= 5

data Sheet {
  headings: Line = Line { column: :name, cell: :plain },
  lines: Lines,
  separator: Separator,
  has_crlf: Bool = false,
  ends_last_line: Bool = false,
}

test "an import adds a dam for each line, or names the first cell that runs over" (sheet: Sheet) {
  play(() => {
    // Most drawn headings run over, which would hide the lines below them.
    headings = Line { ..sheet.headings, cell: each(:plain, sheet.headings.cell) }
    check_import(signed_in("admin"), Sheet { ..sheet, headings })
  })
}

test "the first ditto mark is named in any column, whichever quote comes after it" {
  play(() => {
    (admin, separator) = (signed_in("admin"), each(Separator.all))
    for first in Column.all {
      for second in Column.all {
        for cell in [Cell.ditto, Cell.quoted] {
          lines: Lines = [Line { column: first, cell: :ditto }, Line { column: second, cell }]
          check_import(admin, Sheet { lines, separator })
        }
      }
    }
  })
}

test "a quote in the headings is named, though it hides the separator" {
  play(() => {
    check_import(signed_in("admin"), Sheet {
      headings: Line { column: :downstream, cell: :unclosed },
      lines: [Line { column: :inches, cell: :unclosed }],
      separator: :tab,
    })
  })
}

fn check_import(admin: TestClient, sheet: Sheet) {
  end = if sheet.has_crlf { "\r\n" } else { "\n" }
  var text = "", number = 0
  var runs_over_at: Int? = none
  for i, line in [sheet.headings] + sheet.lines {
    if i > 0 { text.add(end) }
    if line.follows_blank { text.add(end) }
    number += if line.follows_blank { 2 } else { 1 }
    if line.cell is not :plain | :quoted and runs_over_at is none { runs_over_at = number }
    values: List<Text> = if i == 0 {
      Column.all.map(column => Text(column.heading))
    } else {
      ["Dam {i}", "County {i}", "{i}", "", "", "555-010{i}", "Earth"]
    }

    text.add(written(values, line, sheet.separator, end))
  }

  if sheet.ends_last_line { text.add(end) }
  importing = Server.importing.add_dams(text)
  if runs_over_at is some(first) {
    expect admin.send(importing) fails e and e.message.starts_with("Line {first}: A cell runs over")
    expect admin.send(Server.dams.list()).is_empty()
  } else {
    expect admin.send(importing) == sheet.lines.size
    expect admin.send(Server.dams.list()).map(dam => "{dam.name}, {dam.county}, {dam.trigger}")
      == List.filled_by(sheet.lines.size, i => "Dam {i + 1}, County {i + 1}, {i + 1}.00")
  }
}

fn written(take values: List<Text>, line: Line, separator: Separator, end: Str) -> Text {
  value = copy values[Int(line.column)]
  values[Int(line.column)] = match line.cell {
    :plain => value
    :quoted => "\"{value}\""
    :ditto => "\""
    :unclosed => "\"{value}"
    :two_lines => "\"{value}{end}more\""
    :carriage_return => "\"{value}\rmore\""
  }

  values.join(match separator {
    :comma => ","
    :tab => "\t"
    :semicolon => ";"
  })
}
