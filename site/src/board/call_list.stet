// The dams that nobody has seen since the storm, in the order to chase them.
import icons { Icon }
import widgets/relative_time { RelativeTime }
import ../../../src/boards { Board, BoardDam, RankedDam }
import ../../../src/follow_up { ShownCall }
import ./dam_facts { Contact, Warnings, is_flagged, outcome_label, rain_summary }

// A storm across the whole state may ask about a thousand dams.
const page_size = 25

pub view CallList(board: Board, dams: Map<Text, BoardDam>, on.pick: Text) {
  <div class="stack unanswered">
    <hgroup>
      <h2>"No answer yet"</h2>
      <p>"Dams below a concern come first, and then those with the most dams beneath them."</p>
    </hgroup>
    if board.unanswered.is_empty() {
      <p class="empty">"No dam is waiting for an answer."</p>
    } else {
      <RankedDams ranking={board.unanswered} dams={dams} on.pick={on.pick(value)}/>
    }
  </div>
  if not board.unreachable.is_empty() {
    <div class="stack out-of-reach">
      <hgroup>
        <h2>"Couldn't be reached"</h2>
        <p>"Nobody has seen these since the storm. They're ranked in the same way."</p>
      </hgroup>
      <RankedDams ranking={board.unreachable} dams={dams} on.pick={on.pick(value)}/>
    </div>
  }
}

view RankedDams(ranking: [RankedDam], dams: Map<Text, BoardDam>, on.pick: Text) {
  var limit = page_size

  <ol class="ranked">
    for i, ranked in ranking[..min(@limit, ranking.size)] {
      dam = dams.get(ranked.id) else continue
      <RankedRow rank={i + 1} dam={dam} last_call={ranked.last_call} on.pick={on.pick(ranked.id)}/>
    }
  </ol>
  if ranking.size > @limit {
    <button on.click={@limit = ranking.size}>"Show all {ranking.size}"</button>
  }
}

view RankedRow(rank: Int, dam: BoardDam, last_call: ShownCall?, on.pick) {
  <li class.flagged={is_flagged(dam)}>
    <span class="rank">"{rank}"</span>
    <div class="about">
      <h3><button class="plain dam-link" on.click={on.pick()}>{dam.name}</button></h3>
      <small class="muted rain">{rain_summary(dam)}</small>
      <Warnings dam={dam}/>
      if last_call is some(call) {
        <small class="last-call">
          <Icon name={icons.phone_outgoing}/>
          <span>
            "{outcome_label(call.outcome)} · {call.engineer}, "
            <RelativeTime at={call.at} is_past={true}/>
          </span>
        </small>
      }
    </div>
    <div class="contact"><Contact dam={dam}/></div>
    <p class="beneath">
      <strong>"{dam.dams_below}"</strong>
      <small class="muted">
        if dam.dams_below == 1 { "dam below" } else { "dams below" }
      </small>
    </p>
  </li>
}
