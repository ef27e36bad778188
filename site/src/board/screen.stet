// One storm's roll call, where an engineer spends the day after it.
import icons { Icon }
import locale
import widgets/relative_time { RelativeTime }
import ../../../src/boards
import ../layout { Shell }
import ./call_list { CallList }
import ./concern_card { ConcernCard }
import ./summary { Summary }

view BoardScreen(id: Text) at "/storms/{id}" in Shell {
  live board = await Server.boards.board(id)
  live dams = Map.of(@board.dams, dam => (dam.id, dam))

  <title>{@board.name}</title>
  <header>
    <hgroup>
      <h1>{@board.name}</h1>
      <p>
        "Ended {locale.date_time(@board.ended_at)} · "
        <RelativeTime at={@board.ended_at} is_past={true}/>
      </p>
    </hgroup>
    <a class="button" href="/storms/{id}/correct">
      <Icon name={icons.pencil}/>"Correct rainfall or time"
    </a>
  </header>
  <Summary tally={@board.tally}/>
  for concern in @board.concerns {
    <ConcernCard concern={concern} storm_id={id} dams={@dams}/>
  }
  <CallList board={@board}/>
}
