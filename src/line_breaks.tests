// A cell that runs over the end of a line swallows the dams that it covers.
import calls { Edit }
import json
import server/scenarios { TestClient }
import ./account { signed_in }
import ./dams { Details }
import ./importing
import ./main { play }
import ./testing/small_valley
import ./testing/valley { Valley }

with scenarios

table Column | heading: Str {
  name       | "name"
  county     | "county"
  inches     | "inches"
  downstream | "downstream"
  owner      | "owner"
  phone      | "phone"
  remarks    | "remarks"
}

// How one of a line's cells is written. The others are plain.
type Cell = plain | quoted | ditto | unclosed | two_lines | carriage_return
type Separator = comma | tab | semicolon
data Line { column: Column, cell: Cell, follows_blank: Bool = false }
type Lines = List<Line> where 1 <= it.size <= 5

data Sheet {
  headings: Line = Line { column: :name, cell: :plain },
  lines: Lines,
  separator: Separator,
  has_crlf: Bool = false,
  ends_last_line: Bool = false,
}

test "an import adds a dam for each line, or names the first cell that runs over" (sheet: Sheet) {
  play(() => {
    // Most drawn headings run over, which would hide the lines below them.
    headings = Line { ..sheet.headings, cell: each(:plain, sheet.headings.cell) }
    check_import(signed_in("admin"), Sheet { ..sheet, headings })
  })
}

test "so it does wherever a ditto mark is, and whichever quote comes after it" {
  play(() => {
    (admin, separator) = (signed_in("admin"), each(Separator.all))
    for first in Column.all {
      for second in Column.all {
        for cell in [Cell.ditto, Cell.quoted] {
          lines: Lines = [Line { column: first, cell: :ditto }, Line { column: second, cell }]
          check_import(admin, Sheet { lines, separator })
        }
      }
    }
  })
}

test "a quote in the headings is named, though it hides the separator" {
  play(() => {
    check_import(signed_in("admin"), Sheet {
      headings: Line { column: :downstream, cell: :unclosed },
      lines: [Line { column: :inches, cell: :unclosed }],
      separator: :tab,
    })
  })
}

fn check_import(admin: TestClient, sheet: Sheet) {
  end = if sheet.has_crlf { "\r\n" } else { "\n" }
  var text = "", number = 0
  var runs_over_at: Int? = none
  for i, line in [sheet.headings] + sheet.lines {
    if i > 0 { text.add(end) }
    if line.follows_blank { text.add(end) }
    number += if line.follows_blank { 2 } else { 1 }
    if line.cell is not :plain | :quoted and runs_over_at is none { runs_over_at = number }
    values: List<Text> = if i == 0 {
      Column.all.map(column => Text(column.heading))
    } else {
      ["Dam {i}", "County {i}", "{i}", "", "", "555-010{i}", "Earth"]
    }

    text.add(written(values, line, sheet.separator, end))
  }

  if sheet.ends_last_line { text.add(end) }
  importing = Server.importing.add_dams(text)
  if runs_over_at is some(first) {
    expect admin.send(importing) fails e and e.message.starts_with("Line {first}: A cell runs over")
    expect admin.send(Server.dams.list()).is_empty()
  } else {
    expect admin.send(importing) == sheet.lines.size
    expect admin.send(Server.dams.list()).map(dam => "{dam.name}, {dam.county}, {dam.trigger}")
      == List.filled_by(sheet.lines.size, i => "Dam {i + 1}, County {i + 1}, {i + 1}.00")
  }
}

fn written(take values: List<Text>, line: Line, separator: Separator, end: Str) -> Text {
  value = copy values[Int(line.column)]
  values[Int(line.column)] = match line.cell {
    :plain => value
    :quoted => "\"{value}\""
    :ditto => "\""
    :unclosed => "\"{value}"
    :two_lines => "\"{value}{end}more\""
    :carriage_return => "\"{value}\rmore\""
  }

  values.join(match separator {
    :comma => ","
    :tab => "\t"
    :semicolon => ";"
  })
}

test "no line break gets into a dam's name or county, or into who someone else was" {
  play(() => {
    valley = small_valley.after_storm()
    (id, saved, listed) =
      (valley.dam_id("Up"), valley.details("Up"), valley.eve.send(Server.dams.list()))
    for end in ["\n", "\r\n", "\r", "\u{b}", "\u{c}", "\u{85}", "\u{2028}", "\u{2029}"] {
      for text in ["A{end}B", "{end}A", "A{end}"] {
        for details in [Details { ..saved, name: text }, Details { ..saved, county: text }] {
          expect valley.eve.send(Server.dams.add(details)) fails e and e.kind is :invalid
          expect valley.eve.send(Server.dams.change(id, Edit.of(saved, details))) fails e
            and e.kind is :invalid
          rows = "name,county,inches,downstream\n\"{details.name}\",\"{details.county}\",2,"
          expect valley.eve.send(Server.importing.add_dams(rows)) fails e
            and e.message.starts_with("Line 2: ")
        }

        expect status_of_tip(valley, text) == 400
      }
    }

    expect valley.eve.send(Server.dams.list()) == listed and valley.reports_at("Up").is_empty()
    expect status_of_tip(valley, "A B") == 200
  })
}

fn status_of_tip(valley: Valley, informant: Str) -> Int {
  body = `{"storm_id":"`
    + valley.storm_id
    + `","dam_id":"`
    + valley.dam_id("Up")
    + `","finding":"concern","note":"A slide.","seen_at":"2027-03-01T09:00:00Z",`
    + `"source":{"someone_else":`
    + json.encode(Text(informant))
    + "}}"
  valley.eve.post("/_calls/recording/record", body).status()
}
