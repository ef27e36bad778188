// A roll call's dams and its rainfall, as tables to search and sort.
import extra/data_table { DataTable, FilterOption, column }
import ../../../src/boards { BoardDam, CountyTotal }
import ../../../src/model/report { Answer }
import ../badges { AnswerBadge }
import ./dam_facts { OwnerName, Warnings, is_flagged }

pub view DamTable(dams: List<BoardDam>, on.pick: Text) {
  live answers =
    Answer.all.map(answer => FilterOption { value: answer.name, label: badges.label(answer) })
  live columns = [
    column("name", "Dam"),
    column("answer", "Answer", options: @answers),
    column("county", "County", filter: true),
    column("owner", "Owner"),
    column("rainfall", "Rain (in)"),
    column("trigger", "Check at (in)"),
    column("dams_below", "Dams below"),
  ]
  live table = data_table.table(dams, dam => dam.id, @columns, default_sort: "name")

  <DataTable table={@table} label="Dams" empty="This storm didn't affect any dam.">
    view cell(dam, field) {
      match field {
        "name" => {
          <button class="plain dam-link" on.click={on.pick(dam.id)}>{dam.name}</button>
          <Warnings dam={dam}/>
        }
        "owner" if dam.owner is not none => <OwnerName dam={dam}/>
        "answer" => <AnswerBadge answer={dam.answer} is_flagged={is_flagged(dam)}/>
        else => "{@table.cell_text(dam, field)}"
      }
    }
  </DataTable>
}

pub view RainfallTable(counties: List<CountyTotal>) {
  live columns = [
    column("county", "County"), column("inches", "Rain (in)"),
    column("dams_affected", "Dams asked"),
  ]
  live table = data_table.table(counties, row => row.county, @columns, default_sort: "-inches")

  <div class="stack long-form">
    <data_table.Table table={@table} label="Rainfall" cards={false}>
      view cell(row, field) {
        if field == "inches" and row.inches is none {
          <span class="badge warning">"No reading"</span>
        } else {
          "{@table.cell_text(row, field)}"
        }
      }
    </data_table.Table>
    <data_table.Footer table={@table}/>
  </div>
}
