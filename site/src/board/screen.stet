// One storm's roll call, where an engineer spends the day after it.
import locale
import widgets/relative_time { RelativeTime }
import widgets/tabs
import ../../../src/boards { Board, BoardDam }
import ../../../src/people
import ../layout { Shell }
import ./actions { Actions }
import ./call_list { CallList }
import ./concern_card { ConcernCard }
import ./dam_sheet { DamSheet }
import ./record_dialog { RecordDialog, Subject }
import ./river_map { RiverMap }
import ./summary { Summary }
import ./tables { DamTable, RainfallTable }

table Tab  | title: Str {
  calls    | "Call list"
  dams     | "Every answer"
  rainfall | "Rainfall"
}

view BoardScreen(id: Text, edit tab: Tab = :calls) at "/storms/{id}" in Shell {
  live board = await Server.boards.board(id)
  live disabled_ids = await Server.people.disabled_ids()
  live dams = dams_by_id(@board, @disabled_ids)
  var picked_id: Text? = none
  var recording_for: Subject? = none

  <title>{@board.name}</title>
  <header>
    <hgroup>
      <h1>{@board.name}</h1>
      <p>
        "Ended {locale.date_time(@board.ended_at)} · "
        <RelativeTime at={@board.ended_at} is_past={true}/>
      </p>
    </hgroup>
    <Actions storm_id={id} board={@board} on.record={@recording_for = :any_dam}/>
  </header>
  if @board.closed_at is some(closed_at) {
    <p class="alert">
      "This roll call was closed {locale.date_time(closed_at)}, and is shown as it stood then."
    </p>
  }
  <Summary tally={@board.tally}/>
  if @board.closed_at is none { <MissingReadings storm_id={id} board={@board}/> }
  <tabs.Tabs
    id="board"
    aria-label="Views of the roll call"
    items={Tab.all}
    selected={@tab}
    on.select={@tab = value}
  >
    view label(item) { {item.title} }
  </tabs.Tabs>
  <tabs.Panel id="board">
    match @tab {
      :calls => <CallsTab storm_id={id} board={@board} dams={@dams} on.pick={@picked_id = value}/>
      :dams => <DamTable dams={@dams.values()} on.pick={@picked_id = value}/>
      :rainfall => <RainfallTable counties={@board.counties}/>
    }
  </tabs.Panel>
  if @picked_id is some(dam_id) and @dams.get(dam_id) is some(dam) {
    <DamSheet
      storm_id={id}
      dam={dam}
      is_open={@board.closed_at is none}
      on.record={@recording_for = :one_dam(dam.id, dam.name)}
      on.close={@picked_id = none}
    />
  }

  // This is outside the drawer, so that what she has typed stays if the roll call closes or the dam
  // leaves the board.
  if @recording_for is some(subject) {
    <RecordDialog storm_id={id} subject={subject} on.close={@recording_for = none}/>
  }
}

// A closed roll call is shown as it stood, so it says nothing of today's accounts.
fn dams_by_id(board: Board, disabled_ids: Set<Text>) -> Map<Text, BoardDam> {
  Map.of(board.dams, dam => {
    is_owner_disabled =
      board.closed_at is none and dam.owner_id is some(id) and disabled_ids.has(id)
    (dam.id, BoardDam { ..dam, is_owner_disabled })
  })
}

view CallsTab(storm_id: Text, board: Board, dams: Map<Text, BoardDam>, on.pick: Text) {
  <div class="with-aside">
    <div class="stack roomy">
      for concern in board.concerns {
        <ConcernCard concern={concern} storm_id={storm_id} dams={dams} on.pick={on.pick(value)}/>
      }
      <CallList board={board} dams={dams} on.pick={on.pick(value)}/>
    </div>
    <aside class="stack"><RiverMap dams={dams} on.pick={on.pick(value)}/></aside>
  </div>
}

// A county that was forgotten would otherwise look just like one that stayed dry.
view MissingReadings(storm_id: Text, board: Board) {
  live missing = board.counties.filter(row => row.inches is none).map(row => row.county)
  live places: Text = if @missing.size <= 4 {
    locale.list(@missing)
  } else {
    "{@missing.size} counties"
  }

  if not @missing.is_empty() {
    <p class="alert warning">
      <span>
        "There's no reading for {@places}, so no owner there has been asked because of rain. "
        <a href="/storms/{storm_id}/correct">"Add rainfall"</a>
      </span>
    </p>
  }
}
