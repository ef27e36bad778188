// The form that an owner answers with, often on a phone at the dam.
import widgets/toasts
import ../../src/checks
import ../../src/model/report { Finding }
import ./badges { AnswerIcon, as_answer }

table hint(finding: Finding) -> Str {
  :all_clear   => "I looked, and nothing is wrong"
  :concern     => "Overtopping, seepage, cracks, slides or a blocked spillway"
  :unreachable => "I can't get there safely"
}

// Nothing is chosen to begin with, so that a look from last night isn't sent as "just now".
pub view ReportForm(storm_id: Text, dam_id: Text, dam_name: Text, on.close) {
  var chosen: Finding? = none
  var is_earlier = false

  <form
    key={dam_id}
    on.submit={
      // allow(unchecked-edit): The form starts blank, and adds a report without replacing any.
      await Server.checks.send_report(storm_id, dam_id, form)
      toasts.show("Your report on {dam_name} has been sent.", kind: :success)
      on.close()
    }
  >
    <fieldset name="finding">
      <legend>"What did you find?"</legend>
      <div class="choices">
        for finding in Finding.all {
          <label class="choice {finding.name}">
            <input
              type="radio"
              name="finding"
              value={finding.name}
              aria-label={badges.label(as_answer(finding))}
              required
              on.change={@chosen = finding}
            />
            <span>
              <strong>
                <AnswerIcon answer={as_answer(finding)}/>{badges.label(as_answer(finding))}
              </strong>
              <small>{hint(finding)}</small>
            </span>
          </label>
        }
      </div>
    </fieldset>
    <fieldset name="inspected">
      <legend>
        if @chosen == :unreachable { "When did you try?" } else { "When did you inspect it?" }
      </legend>
      <div class="row times">
        <label>
          <input
            type="radio"
            name="inspected"
            value="just_now"
            required
            on.change={@is_earlier = false}
          />
          "Just now"
        </label>
        <label>
          <input
            type="radio"
            name="inspected"
            value="earlier"
            required
            on.change={@is_earlier = true}
          />
          "Earlier"
        </label>
      </div>
    </fieldset>
    if @is_earlier {
      <div class="time">
        <label>
          "Date and time" <input type="datetime-local" name="inspected.earlier" required/>
        </label>
      </div>
    }
    <div>
      <label>
        if @chosen == :concern { "What did you see?" } else { "Notes, if any" }
        <textarea name="note" rows="2"></textarea>
      </label>
      <small class="muted">"Only you and the state's engineers can read this."</small>
    </div>
    if @chosen == :concern {
      <p class="alert danger">"If the dam may be failing, call 911 first."</p>
    }
    <footer>
      <button type="button" on.click={on.close()}>"Cancel"</button>
      <button class="primary">"Send report"</button>
    </footer>
  </form>
}
