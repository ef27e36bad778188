// How far a roll call has got.
import icons
import ../../../src/model/report { Answer }
import ../../../src/model/roll { Tally }
import ../badges

pub fn total(tally: Tally) -> Int { Answer.all.sum(answer => count_of(tally, answer)) }

fn count_of(tally: Tally, answer: Answer) -> Int {
  match answer {
    :silent => tally.silent
    :concern => tally.concern
    :unreachable => tally.unreachable
    :all_clear => tally.all_clear
  }
}

pub view Summary(tally: Tally) {
  live on_roll = total(tally)

  <div class="summary">
    <dl class="counts">
      for answer in Answer.all {
        <div class={answer.name} class.zero={count_of(tally, answer) == 0}>
          <dt><badges.AnswerIcon answer={answer}/>{badges.label(answer)}</dt>
          <dd>"{count_of(tally, answer)}"</dd>
        </div>
      }
      <div class="flagged" class.zero={tally.flagged == 0}>
        <dt><icons.Icon name={icons.flag}/>"Below a concern"</dt>
        <dd>"{tally.flagged}"</dd>
      </div>
    </dl>
    if @on_roll == 0 {
      <p class="muted">"This storm's rainfall doesn't call for a check at any dam."</p>
    } else {
      <div class="bar" aria-hidden="true">
        for answer in Answer.all if count_of(tally, answer) > 0 {
          <span class={answer.name} style.flex-grow="{count_of(tally, answer)}"></span>
        }
      </div>
      <p class="muted">
        "Heard from {@on_roll - tally.silent} of {@on_roll.with_noun("dam", "dams")}"
      </p>
    }
  </div>
}
