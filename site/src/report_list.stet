// A dam's reports, as its owner and the engineers see them.
import locale
import ../../src/history { ShownReport }
import ./badges { AnswerBadge, as_answer }

pub view ReportList(reports: [ShownReport]) {
  <ol class="reports">
    for report in reports { <ReportItem report={report}/> }
  </ol>
}

view ReportItem(report: ShownReport) {
  <li>
    <p class="row">
      <AnswerBadge answer={as_answer(report.finding)} is_flagged={false}/>
      <span class="inspected">
        if report.finding == :unreachable { "Tried " } else { "Inspected " }
        {locale.date_time(report.inspected_at)}
      </span>
    </p>
    match report.too_early {
      some(:before_storm_ended) => <p class="warning">
        "This doesn't count, since it's from before the storm ended."
      </p>
      some(:before_concern) => <p class="warning">
        "This doesn't count, since a concern was seen after it."
      </p>
      none => {}
    }
    if report.note is some(note) {
      if not note.text.is_blank() { <p class="note">{note.text}</p> }
      <small class="muted">"Sent by {note.author}, {locale.date_time(report.filed_at)}"</small>
    } else {
      <small class="muted">"Sent by an earlier owner, whose notes are private"</small>
    }
    if report.resolution is some(resolution) {
      <div class="resolution">
        <small class="muted">
          "Resolved by {resolution.engineer}, {locale.date_time(resolution.at)}"
        </small>
        if resolution.reason is some(reason) { <p class="note">{reason}</p> }
      </div>
    }
  </li>
}
