// An owner's screen: the checks that they're asked for, and then all of their dams.
import icons { Icon }
import locale
import ../../src/checks { Check, OwnDam, OwnDams, StormChecks }
import ./badges { AnswerBadge }
import ./report_form { ReportForm }
import ./report_list { ReportList }

pub view OwnDamsPage(mine: OwnDams) {
  live waiting = mine.storms.sum(storm => storm.checks.count(check => check.is_waiting))

  <title>"Your dams"</title>
  <hgroup>
    <h1>"Your dams"</h1>
    <p>
      if @waiting == 0 {
        "The state isn't waiting for any report from you."
      } else {
        "The state is waiting for {@waiting.with_noun("report", "reports")} from you."
      }
    </p>
  </hgroup>
  if has_dam_without_form(mine) {
    <p class="alert">
      <Icon name={icons.phone}/>
      "If you're worried about a dam that you can't report on here, phone the engineer. If it may be failing, call 911 first."
    </p>
  }
  if mine.dams.is_empty() {
    <p class="empty">
      "No dams are listed in your name yet. Ask the state's engineer to add yours."
    </p>
  } else {
    <div class="with-aside">
      <div class="stack storms">
        if mine.storms.is_empty() {
          <div class="empty">
            <Icon name={icons.sun}/>
            <p>"No storm calls for a check at your dams."</p>
          </div>
        }
        for storm in mine.storms { <StormSection storm={storm}/> }
      </div>
      <aside>
        <h2>"Listed in your name"</h2>
        <ul class="list">
          for dam in mine.dams { <OwnDamItem dam={dam}/> }
        </ul>
      </aside>
    </div>
  }
}

fn has_dam_without_form(mine: OwnDams) -> Bool {
  with_form = Set.of(mine.storms.flat_map(storm => storm.checks.map(check => check.dam_id)))
  mine.dams.any(dam => not with_form.has(dam.id))
}

view StormSection(storm: StormChecks) {
  <div class="stack">
    <hgroup>
      <h2>{storm.name}</h2>
      <p>
        "It ended "
        <strong>{locale.date_time(storm.ended_at)}</strong>
        ". An all clear has to come from an inspection made since then."
      </p>
    </hgroup>
    for check in storm.checks { <CheckCard storm_id={storm.id} check={check}/> }
  </div>
}

view CheckCard(storm_id: Text, check: Check) {
  var is_reporting = false

  <div role="group" class="card stack check" aria-label={check.dam_name}>
    <div class="row">
      <h3>{check.dam_name}</h3>
      if check.is_waiting {
        <span class="badge primary end">"Check needed"</span>
      } else if check.answer != :silent {
        <span class="end">
          <AnswerBadge answer={check.answer} is_flagged={not check.concerns_above.is_empty()}/>
        </span>
      }
    </div>
    <p class="muted reason">{reason_for(check)}</p>
    if not check.concerns_above.is_empty() {
      <p class="alert danger">
        <Icon name={icons.flag}/>
        "There's a concern upstream, at {locale.list(check.concerns_above)}. More water may be coming, so keep to high ground."
      </p>
    }
    if check.has_concern {
      <p class="alert warning">
        "The concern at this dam stays open until an engineer resolves it."
      </p>
    }
    if not check.reports.is_empty() { <ReportList reports={check.reports}/> }
    if @is_reporting {
      <ReportForm
        storm_id={storm_id}
        dam_id={check.dam_id}
        dam_name={check.dam_name}
        on.close={@is_reporting = false}
      />
    } else {
      <div>
        <button
          class.primary={check.is_waiting}
          aria-label="Report on {check.dam_name}"
          on.click={@is_reporting = true}
        >
          if check.reports.any(it => it.recording is none) { "Report again" } else { "Report" }
        </button>
      </div>
    }
  </div>
}

fn reason_for(check: Check) -> Text {
  if check.is_affected and check.rainfall is some(inches) {
    return "{inches} in of rain fell in {check.county}, and {check.trigger} in calls for a check."
  }

  if check.is_waiting {
    return "A concern was reported here, so the dam needs another look, whatever its rainfall."
  }

  "The rainfall that's been entered doesn't call for a check here."
}

view OwnDamItem(dam: OwnDam) {
  <li>
    <div>
      {dam.name}
      <small>
        "{dam.county} · check at {dam.trigger} in"
        if dam.next_name is some(next) { " · flows to {next}" }
      </small>
    </div>
  </li>
}
