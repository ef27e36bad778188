// The facts about a dam that several parts of the board show.
import icons { Icon }
import locale
import ../../../src/boards { BoardDam }
import ../../../src/model/phone_call { Outcome }

pub fn rain_summary(dam: BoardDam) -> Text {
  rain = if dam.rainfall is some(inches) { "{inches} in fell" } else { "no reading" }
  "{dam.county} · {rain} · check at {dam.trigger} in"
}

pub fn is_flagged(dam: BoardDam) -> Bool { not dam.concerns_above.is_empty() }

// For where there's no room to name the concerns.
pub view FlagMark(dam: BoardDam) {
  if is_flagged(dam) {
    <small class="flag"><Icon name={icons.flag}/>"Below a concern"</small>
  }
}

pub view Warnings(dam: BoardDam) {
  if is_flagged(dam) {
    <small class="flag">
      <Icon name={icons.flag}/>"Below the concern at {locale.list(dam.concerns_above)}"
    </small>
  }
  if dam.has_concern and dam.answer != :concern {
    <small class="flag">
      <Icon name={icons.triangle_alert}/>"Has a concern from another storm"
    </small>
  }
}

pub view OwnerName(dam: BoardDam) {
  if dam.owner is some(owner) { <span>{owner}</span> }
  if dam.is_owner_disabled { " " <span class="badge warning">"Account disabled"</span> }
}

pub view Contact(dam: BoardDam) {
  if dam.owner is not none {
    <OwnerName dam={dam}/>
  } else {
    <span class="warning">"No owner to ask"</span>
  }
  if not dam.phone.is_blank() { <a class="phone" href="tel:{dam.phone}">{dam.phone}</a> }
}

pub table outcome_label(outcome: Outcome) -> Str {
  :no_reply     => "Nobody picked up"
  :left_message => "Left a message"
  :spoke        => "Spoke to them"
}
