// The engineers' list of every dam.
import extra/data_table { DataTable, column }
import ../../src/dams
import ./layout { Shell }

view DamsScreen() at "/dams" in Shell {
  live listed = await Server.dams.list()
  live columns = [
    column("name", "Dam"),
    column("county", "County", filter: true),
    column("owner", "Owner"),
    column("trigger", "Check at (in)"),
  ]
  live table = data_table.table(@listed, dam => dam.id, @columns, default_sort: "name")

  <title>"Dams"</title>
  <h1>"Dams"</h1>
  <DataTable table={@table} label="Dams" empty="No dams are listed yet."/>
}
