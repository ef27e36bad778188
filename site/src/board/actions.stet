// The buttons that record an answer, and correct, close and reopen a roll call.
import calls
import icons { Icon }
import widgets/dialog
import ../../../src/boards { Board }
import ../../../src/closing

pub view Actions(storm_id: Text, board: Board, on.record) {
  live decision = calls.deciding_on(board.standings)
  live unseen = board.tally.silent + board.tally.unreachable

  fn close() {
    warning: Text = if @unseen > 0 {
      "Nobody has seen {@unseen.with_noun("dam", "dams")} since the storm. "
    } else {
      ""
    }

    detail: Text = "{warning}Owners won't be able to report any more."
    if await dialog.confirm(
      "Close this roll call?",
      detail: detail,
      accept: "Close it",
      is_destructive: @unseen > 0,
    ) {
      await Server.closing.close(storm_id, @decision.seen) catch e {
        if e.code != "changed_elsewhere" { fail e }
        fail calls.invalid(
          "It wasn't closed, because the answers or flags have changed. Look again, and then close it."
        )
      }
    }
  }

  fn reopen() {
    detail =
      "It will be worked out again from today's list of dams, and owners will be able to report."
    if await dialog.confirm("Reopen this roll call?", detail: detail, accept: "Reopen it") {
      await Server.closing.reopen(storm_id)
    }
  }

  <div class="row">
    if board.closed_at is none {
      <button on.click={on.record()}><Icon name={icons.clipboard_pen}/>"Record an answer"</button>
      <a class="button" href="/storms/{storm_id}/correct">
        <Icon name={icons.pencil}/>"Correct storm"
      </a>
      if not board.concerns.any(concern => concern.storm_id == storm_id) {
        <button on.click={await close()}><Icon name={icons.archive}/>"Close roll call"</button>
      }
    } else {
      <button on.click={await reopen()}>"Reopen"</button>
    }
  </div>
}
