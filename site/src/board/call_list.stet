// The dams that nobody has seen since the storm, in the order to chase them.
import icons { Icon }
import locale
import ../../../src/boards { Board, BoardDam }

// A storm across the whole state may ask about a thousand dams.
const page_size = 25

pub view CallList(board: Board) {
  <div class="stack unanswered">
    <hgroup>
      <h2>"No answer yet"</h2>
      <p>"Dams below a concern come first, and then those with the most dams beneath them."</p>
    </hgroup>
    if board.unanswered.is_empty() {
      <p class="empty">"No dam is waiting for an answer."</p>
    } else {
      <RankedDams dams={board.unanswered}/>
    }
  </div>
  if not board.unreachable.is_empty() {
    <div class="stack out-of-reach">
      <hgroup>
        <h2>"Owners couldn't get there"</h2>
        <p>"Nobody has seen these since the storm. They're ranked in the same way."</p>
      </hgroup>
      <RankedDams dams={board.unreachable}/>
    </div>
  }
}

view RankedDams(dams: [BoardDam]) {
  var limit = page_size

  <ol class="ranked">
    for i, dam in dams[..min(@limit, dams.size)] { <RankedDam rank={i + 1} dam={dam}/> }
  </ol>
  if dams.size > @limit {
    <button on.click={@limit = dams.size}>"Show all {dams.size}"</button>
  }
}

view RankedDam(rank: Int, dam: BoardDam) {
  <li class.flagged={not dam.concerns_above.is_empty()}>
    <span class="rank">"{rank}"</span>
    <div class="about">
      <h3>{dam.name}</h3>
      <small class="muted rain">{rain_summary(dam)}</small>
      <Warnings dam={dam}/>
    </div>
    <div class="contact"><Contact dam={dam}/></div>
    <p class="beneath">
      <strong>"{dam.dams_below}"</strong>
      <small class="muted">
        if dam.dams_below == 1 { "dam below" } else { "dams below" }
      </small>
    </p>
  </li>
}

pub fn rain_summary(dam: BoardDam) -> Text {
  rain = if dam.rainfall is some(inches) { "{inches} in fell" } else { "no reading" }
  "{dam.county} · {rain} · check at {dam.trigger} in"
}

pub view Warnings(dam: BoardDam) {
  if not dam.concerns_above.is_empty() {
    <small class="flag">
      <Icon name={icons.flag}/>"Below the concern at {locale.list(dam.concerns_above)}"
    </small>
  }
  if dam.has_concern and dam.answer != :concern {
    <small class="flag">
      <Icon name={icons.triangle_alert}/>"Has a concern from another storm"
    </small>
  }
}

pub view Contact(dam: BoardDam) {
  if dam.owner is some(owner) {
    <span>{owner}</span>
  } else {
    <span class="warning">"No owner to ask"</span>
  }
  if not dam.phone.is_blank() { <a class="phone" href="tel:{dam.phone}">{dam.phone}</a> }
}
