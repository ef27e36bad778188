// A dam's reports, as its owner and the engineers see them.
import locale
import ../../src/history { ShownDecision, ShownRecording, ShownReport }
import ../../src/model/report { Source }
import ./badges { AnswerBadge, as_answer }

pub view ReportList(reports: [ShownReport], may_withdraw: Bool = false, on.withdraw: ShownReport) {
  <ol class="reports">
    for report in reports {
      <ReportItem report={report} may_withdraw={may_withdraw} on.withdraw={on.withdraw(report)}/>
    }
  </ol>
}

view ReportItem(report: ShownReport, may_withdraw: Bool, on.withdraw) {
  <li>
    <p class="row">
      if report.withdrawal is none {
        <AnswerBadge answer={as_answer(report.finding)} is_flagged={false}/>
      } else {
        <span class="badge warning">"Withdrawn"</span>
        <del>{badges.label(as_answer(report.finding))}</del>
      }
      <span class="inspected">
        if report.finding == :unreachable { "Tried " } else { "Inspected " }
        {locale.date_time(report.inspected_at)}
      </span>
    </p>
    match report.too_early {
      some(:before_storm_ended) => <p class="warning">
        "This doesn't count, since it's from before the storm ended."
      </p>
      some(:before_concern) => <p class="warning">
        "This doesn't count, since a concern was seen after it."
      </p>
      none => {}
    }
    if report.note is some(note) and not note.text.is_blank() { <p class="note">{note.text}</p> }
    <small class="muted sender">
      if report.recording is some(recording) {
        "Recorded by {recording.engineer}, {locale.date_time(report.filed_at)} · {source_of(recording)}"
      } else if report.note is some(note) {
        "Sent by {note.author}, {locale.date_time(report.filed_at)}"
      } else {
        "Sent by an earlier owner, whose notes are private"
      }
    </small>
    if report.resolution is some(resolution) { <Decision verb="Resolved" decision={resolution}/> }
    if report.withdrawal is some(withdrawal) {
      <Decision verb="Withdrawn" decision={withdrawal}/>
    } else if may_withdraw and report.recording is not none and report.finding != :concern {
      <div>
        <button class="small" aria-label="Withdraw {summary(report)}" on.click={on.withdraw()}>
          "Withdraw"
        </button>
      </div>
    }
  </li>
}

view Decision(verb: Str, decision: ShownDecision) {
  <div class="decision">
    <small class="muted">"{verb} by {decision.engineer}, {locale.date_time(decision.at)}"</small>
    if decision.reason is some(reason) { <p class="note">{reason}</p> }
  </div>
}

pub fn summary(report: ShownReport) -> Text {
  "“{badges.label(as_answer(report.finding))}” from {locale.date_time(report.inspected_at)}"
}

pub table source_label(source: Source) -> Str {
  :owner            => "The owner"
  :state_inspection => "State inspection"
  :someone_else     => "Someone else"
}

pub fn source_of(recording: ShownRecording) -> Text {
  name: Text = if recording.informant is some(informant) { " ({informant})" } else { "" }
  "Source: {source_label(recording.source)}{name}"
}
