// All that's known about one dam in a roll call, in a drawer beside the board.
import icons { Icon }
import locale
import widgets/dialog
import ../../../src/boards { BoardDam }
import ../../../src/follow_up { ShownCall }
import ../../../src/history { ShownReport }
import ../../../src/model/phone_call { Outcome }
import ../../../src/recording
import ../badges { AnswerBadge }
import ../report_list { ReportList }
import ./dam_facts { Contact, Warnings, is_flagged, outcome_label, rain_summary }

pub view DamSheet(storm_id: Text, dam: BoardDam, is_open: Bool, on.record, on.close) {
  live loaded = Server.follow_up.reports_and_calls(storm_id, dam.id)
  var mistake: ShownReport? = none

  <dialog.Sheet side={:right} aria-label={dam.name} on.close={on.close()}>
    <div class="stack">
      <div class="row">
        <h2>{dam.name}</h2>
        <AnswerBadge answer={dam.answer} is_flagged={is_flagged(dam)}/>
        <button class="ghost icon end" aria-label="Close" on.click={on.close()}>
          <Icon name={icons.x}/>
        </button>
      </div>
      <div>
        <p class="muted">{rain_summary(dam)}</p>
        <Warnings dam={dam}/>
      </div>
      <p class="row">
        <Contact dam={dam}/>
        if is_open { <a class="end" href="/dams/{dam.id}">"Edit dam"</a> }
      </p>
      if @loaded is some(loaded) {
        <h3>"Reports"</h3>
        if loaded.reports.is_empty() {
          <p class="muted">"There's no report for this storm."</p>
        } else {
          <ReportList
            reports={loaded.reports}
            may_withdraw={is_open}
            on.withdraw={@mistake = value}
          />
        }
        if is_open {
          <div>
            <button aria-label="Record an answer for {dam.name}" on.click={on.record()}>
              <Icon name={icons.clipboard_pen}/>"Record an answer"
            </button>
          </div>
        }
        <h3>"Calls to the owner"</h3>
        if is_open { <CallButtons storm_id={storm_id} dam_id={dam.id}/> }
        <CallLog calls={loaded.calls}/>
      }
    </div>
  </dialog.Sheet>
  if @mistake is some(report) {
    <WithdrawDialog report={report} dam_name={dam.name} on.close={@mistake = none}/>
  }
}

view WithdrawDialog(report: ShownReport, dam_name: Text, on.close) {
  <dialog.Dialog aria-label="Withdraw an answer" on.close={on.close()}>
    <form
      key={report.id}
      on.submit={
        await Server.recording.withdraw(report.id, form)
        on.close()
      }
    >
      <h2>"Withdraw this answer for {dam_name}?"</h2>
      <p>"{report_list.summary(report)} will stay in the list, but will never count again."</p>
      <div>
        <label>"Reason" <textarea name="reason" rows="3" required autofocus></textarea></label>
        <small class="muted">"Only engineers can read this."</small>
      </div>
      <footer>
        <button type="button" on.click={on.close()}>"Cancel"</button>
        <button class="primary">"Withdraw it"</button>
      </footer>
    </form>
  </dialog.Dialog>
}

view CallButtons(storm_id: Text, dam_id: Text) {
  <p class="muted">"Log how your call went, so that the other engineers know."</p>
  <div class="row" role="group" aria-label="Log a call">
    for outcome in Outcome.all {
      <button class="small" on.click={await Server.follow_up.log_call(storm_id, dam_id, outcome)}>
        {outcome_label(outcome)}
      </button>
    }
  </div>
}

view CallLog(calls: [ShownCall]) {
  if calls.is_empty() { <p class="muted">"No call has been logged."</p> }
  <ul class="list calls">
    for i, call in calls key i {
      <li>
        <div>
          {outcome_label(call.outcome)}<small>"{call.engineer}, {locale.date_time(call.at)}"</small>
        </div>
      </li>
    }
  </ul>
}
