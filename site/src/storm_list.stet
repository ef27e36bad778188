// An engineer's first screen: the open roll calls, and then the closed ones.
import icons { Icon }
import locale
import extra/data_table { column }
import ../../src/overview { Overview, StormSummary }
import ./board/summary { Summary }

pub view StormList(storms: Overview) {
  <title>"Storms"</title>
  <header>
    <h1>"Storms"</h1>
    if storms.has_dams {
      <a class="button primary" href="/storms/new"><Icon name={icons.plus}/>"Enter a storm"</a>
    }
  </header>
  if not storms.has_dams {
    <div class="empty">
      <Icon name={icons.dam}/>
      <h2>"Begin with the dams"</h2>
      <p>
        "List each dam with the rainfall that calls for a check, and the next dam downstream. Then you're ready for the first storm."
      </p>
      <a class="button primary" href="/dams">"List the dams"</a>
    </div>
  } else if storms.open.is_empty() {
    <div class="empty">
      <Icon name={icons.sun}/>
      <h2>"No roll call is open"</h2>
      <p>
        "When a storm has ended, enter its rainfall. The owners that it affected will be asked to check their dams."
      </p>
    </div>
  }
  for storm in storms.open { <OpenStorm storm={storm}/> }
  if not storms.closed.is_empty() { <ClosedStorms storms={storms.closed}/> }
}

view OpenStorm(storm: StormSummary) {
  <div class="card stack open-storm">
    <div class="row">
      <hgroup>
        <h2>{storm.name}</h2>
        <p>
          "Ended {locale.date_time(storm.ended_at)}"
          if storm.first_to_call is some(name) { " · First to call: " <strong>{name}</strong> }
        </p>
      </hgroup>
      <a
        class="button end"
        href="/storms/{storm.id}"
        aria-label="Open the roll call for {storm.name}"
      >
        "Open the roll call"<Icon name={icons.arrow_right}/>
      </a>
    </div>
    <Summary tally={storm.tally}/>
  </div>
}

view ClosedStorms(storms: List<StormSummary>) {
  live columns = [
    column("name", "Storm"),
    column("ended_at", "Ended"),
    column("tally.all_clear", "All clear"),
    column("tally.unreachable", "Unable to reach"),
    column("tally.silent", "No answer"),
  ]
  live table = data_table.table(storms, storm => storm.id, @columns, default_sort: "-ended_at")

  <section>
    <h2>"Closed roll calls"</h2>
    <data_table.Table table={@table} label="Closed roll calls">
      view cell(storm, field) {
        match field {
          "name" => <a class="row-link" href="/storms/{storm.id}">{storm.name}</a>
          else => "{@table.cell_text(storm, field)}"
        }
      }
    </data_table.Table>
    <data_table.Footer table={@table}/>
  </section>
}
