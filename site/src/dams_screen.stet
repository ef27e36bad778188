// The engineers' list of every dam.
import icons { Icon }
import extra/data_table { DataTable, column }
import ../../src/dams
import ./layout { Shell }

view DamsScreen() at "/dams" in Shell {
  live listed = await Server.dams.list()
  live columns = [
    column("name", "Dam"),
    column("county", "County", filter: true),
    column("owner", "Owner"),
    column("trigger", "Check at (in)"),
    column("next_name", "Next downstream"),
    column("dams_below", "Dams below"),
  ]
  live table = data_table.table(@listed, dam => dam.id, @columns, default_sort: "name")

  <title>"Dams"</title>
  <header>
    <hgroup>
      <h1>"Dams"</h1>
      <p>"The rainfall that calls for a check at each, and where its water goes."</p>
    </hgroup>
    <a class="button" href="/dams/import"><Icon name={icons.clipboard_paste}/>"Import"</a>
    <a class="button primary" href="/dams/new"><Icon name={icons.plus}/>"Add a dam"</a>
  </header>
  <DataTable table={@table} label="Dams" empty="No dams are listed yet.">
    view cell(dam, field) {
      match field {
        "name" => <a class="row-link" href="/dams/{dam.id}">{dam.name}</a>
        "owner" if dam.owner.is_empty() => <span class="badge warning">"No owner"</span>
        else => "{@table.cell_text(dam, field)}"
      }
    }
  </DataTable>
}
