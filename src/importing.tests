import test_tabs
import server/scenarios
import ./account { signed_in }
import ./main { play }
import ./people
import ./testing/large_valley
import ./testing/small_valley

with scenarios

test "an engineer pastes rows that lead to each other, and to a listed dam" with test_tabs {
  play(() => {
    valley = large_valley.before_storm()
    tab = valley.eve.open_tab("/dams/import")
    rows = "Name,County,Inches,Downstream,Owner,Phone\nTop,Dale,1.5,middle,Bo@example.com,555-0111\nMiddle,Dale,2,Town,,"
    tab.type("Rows, beginning with their headings", rows.replace(",", each(",", "\t")))
    tab.click("Import")
    expect tab.is_visible("Added 2 dams.")
    expect valley.details("Middle").next_id == valley.dam_id("Town")
    expect valley.details("Top") == Details {
      name: "Top",
      county: "Dale",
      trigger: 1.5,
      next_id: valley.dam_id("Middle"),
      owner_id: people.id_of(valley.eve, "bo"),
      phone: "555-0111",
    }
  })
}

fn importing(rows: Str) -> calls.ExportCall<Int> {
  Server.importing.add_dams("name,county,inches,downstream,owner\n{rows}")
}

test "a wrong row is pointed out, and nothing is added" {
  play(() => {
    eve = large_valley.before_storm().eve
    mistakes: [(Str, Str)] = [
      ("", "Paste a row of headings"),
      ("A,Dale,1,,\nB,Dale,lots,,", "line 3"),
      ("A,Dale,0,,", "Enter from 0.01 to 99 inches."),
      ("A,Dale,1,,\na,dale,2,,", "Line 3: That county already has a dam by this name."),
      ("A,Dale,1,Nowhere,", "Line 2: The dam downstream isn't on the list"),
      ("A,Dale,1,B,\nB,Dale,1,A,", "Line 2: The river would run in a circle."),
      ("A,Dale,1,,mal@example.com", "Line 2: That owner has no account."),
      ("Mill,Dale,1,,\nA,Dale,1,Mill,", "Line 3: Several dams have that downstream name."),
    ]

    for (rows, message) in mistakes {
      expect eve.send(importing(rows)) fails e and e.message.contains(message)
    }

    expect eve.send(Server.dams.list()).size == 8
    expect eve.send(importing("Mill,Dale,1,,\nA,Dale,1,Mill (Birch),")) == 2
  })
}

const sample_rows: Str = embed "../docs/sample-dams.csv"

test "the sample that the README suggests can be imported" {
  play(() => {
    expect signed_in("admin").send(Server.importing.add_dams(sample_rows)) == 16
  })
}

test "owners aren't dropped because their column has another heading" {
  play(() => {
    eve = large_valley.before_storm().eve
    rows = "Name,County,Inches,Downstream,Owner email\nTop,Dale,1,,bo@example.com"
    expect eve.send(Server.importing.add_dams(rows)) fails e and e.message.contains("owner email")
    expect eve.send(Server.dams.list()).size == 8
  })
}

// How a spreadsheet has a column that an import can do without.
type Column = absent | headed | misnamed | unnamed

test "an import keeps every owner and phone that's pasted, or adds nothing" {
  play(() => {
    valley = large_valley.before_storm()
    (owner, phone, has_height) = (each(Column.all), each(Column.all), each(false, true))

    // A spreadsheet's empty columns are often pasted too.
    var headings = "name,county,inches,downstream,", cells = "Top,Dale,1,,"
    add_column(edit headings, edit cells, owner, "Owner", "bo@example.com")
    add_column(edit headings, edit cells, phone, "Phone", "555-0111")
    if has_height {
      add_column(edit headings, edit cells, :headed, "Height", "30")
    }

    is_plain = (owner == :headed and phone == :headed)
      or (not has_height and [owner, phone].all(it => it is :absent | :headed))
    _ = valley.eve.send(Server.importing.add_dams("{headings}\n{cells}")) catch e {
      expect e.kind is :invalid and not is_plain
      expect valley.eve.send(Server.dams.list()).size == 8
      return
    }

    expect (valley.details("Top").owner_id is none) == (owner == :absent)
    expect valley.details("Top").phone.is_empty() == (phone == :absent)
  })
}

fn add_column(edit headings: Text, edit cells: Text, column: Column, heading: Str, cell: Str) {
  match column {
    :absent => return
    :headed => headings.add(",{heading}")
    :misnamed => headings.add(",{heading} details")
    :unnamed => headings.add(",")
  }

  cells.add(",{cell}")
}

test "ditto marks are refused at the line of the first, and lose no dam" {
  play(() => {
    eve = small_valley.before_storm().eve
    (lines, first_mark) = each(
      (["name,county,inches,downstream", "A,X,2,", `B,",2,`, `C,",3,`, "D,Y,2,"].join("\n"), 3),
      (
        [
          "name,county,inches,downstream,owner,phone,remarks",
          `L,X,2,,,,"`,
          `M,X,2,,,,"`,
          "N,X,2,,,,ok",
        ].join("\n"),
        2,
      ),
    )

    rows = lines.replace(",", each(",", "\t"))
    expect eve.send(Server.importing.add_dams(rows)) fails e
      and e.message.starts_with("Line {first_mark}: ")
    expect eve.send(Server.dams.list()).size == 3
  })
}

test "a cell may have quotes and commas, if it stays on its line" {
  play(() => {
    eve = small_valley.before_storm().eve
    lines = ["name,county,inches,downstream", `"Smith, No. 2",X,2,`, `"The ""Old"" Mill",X,3,`]
    expect eve.send(Server.importing.add_dams(lines.join("\n"))) == 2
    expect eve.send(Server.dams.list())[3..].map(dam => dam.name)
      == ["Smith, No. 2", `The "Old" Mill`]
  })
}

test "a dam whose name has a line break is refused, even if it's sent straight to the server" {
  play(() => {
    eve = small_valley.before_storm().eve
    expect eve.send(Server.dams.add(Details { name: "A\nB", county: "X", trigger: 2 })) fails e
      and e.kind is :invalid
      and e.field == "name"
    expect eve.send(Server.dams.list()).size == 3
  })
}
