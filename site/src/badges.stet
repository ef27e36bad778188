// The words, colors and icons for where a dam stands, which are the same on every screen.
import icons { Icon }
import ../../src/model/report { Answer, Finding }

pub table label(answer: Answer) -> Str {
  :silent      => "No answer"
  :concern     => "Concern"
  :unreachable => "Unable to reach"
  :all_clear   => "All clear"
}

// Green says that a dam is safe, which one below a concern isn't.
table tone(answer: Answer, is_flagged: Bool) -> Literal {
  :silent      | _     => ""
  :concern     | _     => "danger"
  :unreachable | _     => "warning"
  :all_clear   | true  => ""
  :all_clear   | false => "success"
}

pub table as_answer(finding: Finding) -> Answer {
  :concern     => :concern
  :unreachable => :unreachable
  :all_clear   => :all_clear
}

pub view AnswerIcon(answer: Answer) {
  match answer {
    :silent => <Icon name={icons.circle_dashed}/>
    :concern => <Icon name={icons.triangle_alert}/>
    :unreachable => <Icon name={icons.construction}/>
    :all_clear => <Icon name={icons.circle_check}/>
  }
}

// `answer` is none for a dam that isn't on the roll.
pub view AnswerBadge(answer: Answer?, is_flagged: Bool) {
  if answer is some(given) {
    <span class="badge {tone(given, is_flagged)}"><AnswerIcon answer={given}/>{label(given)}</span>
  } else {
    <span class="badge not-asked">"Not asked"</span>
  }
}
