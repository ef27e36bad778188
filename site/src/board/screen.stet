// One storm's roll call, where an engineer spends the day after it.
import locale
import widgets/relative_time { RelativeTime }
import ../../../src/boards
import ../layout { Shell }
import ./actions { Actions }
import ./call_list { CallList }
import ./concern_card { ConcernCard }
import ./dam_sheet { DamSheet }
import ./river_map { RiverMap }
import ./summary { Summary }

view BoardScreen(id: Text) at "/storms/{id}" in Shell {
  live board = await Server.boards.board(id)
  live dams = Map.of(@board.dams, dam => (dam.id, dam))
  var picked_id: Text? = none

  <title>{@board.name}</title>
  <header>
    <hgroup>
      <h1>{@board.name}</h1>
      <p>
        "Ended {locale.date_time(@board.ended_at)} · "
        <RelativeTime at={@board.ended_at} is_past={true}/>
      </p>
    </hgroup>
    <Actions storm_id={id} board={@board}/>
  </header>
  if @board.closed_at is some(closed_at) {
    <p class="alert">
      "This roll call was closed {locale.date_time(closed_at)}, and is shown as it stood then."
    </p>
  }
  <Summary tally={@board.tally}/>
  <div class="with-aside">
    <div class="stack roomy">
      for concern in @board.concerns {
        <ConcernCard concern={concern} storm_id={id} dams={@dams} on.pick={@picked_id = value}/>
      }
      <CallList board={@board} dams={@dams} on.pick={@picked_id = value}/>
    </div>
    <aside class="stack"><RiverMap dams={@dams} on.pick={@picked_id = value}/></aside>
  </div>
  if @picked_id is some(dam_id) and @dams.get(dam_id) is some(dam) {
    <DamSheet
      storm_id={id}
      dam={dam}
      is_open={@board.closed_at is none}
      on.close={@picked_id = none}
    />
  }
}
