// The form that an owner answers with, often on a phone at the dam.
import calls
import locale
import widgets/toasts
import ../../src/checks
import ../../src/model/report { Finding }
import ./badges { AnswerIcon, as_answer }
import ./time_choice { TimeChoice }

table hint(finding: Finding) -> Str {
  :all_clear   => "I looked, and nothing is wrong"
  :concern     => "Overtopping, seepage, cracks, slides or a blocked spillway"
  :unreachable => "I can't get there safely"
}

// Nothing is chosen to begin with, so that a look from last night isn't sent as "just now".
pub view ReportForm(storm_id: Text, dam_id: Text, dam_name: Text, on.close) {
  var chosen: Finding? = none
  var time = TimeChoice()

  <form
    key={dam_id}
    on.submit={
      // It may be hours before it's sent, if there's no signal at the dam. Bad news is never held
      // back.
      if @chosen == :all_clear and @time.hold_back_if_lapsed() {
        fail calls.invalid(
          "That wasn't sent. You chose “Just now” a while ago, so check the time and send it again."
        )
      }

      chosen_ago = @time.chosen_ago()

      // allow(unchecked-edit): The form starts blank, and adds a report without replacing any.
      answered = await Server.checks.send_report(storm_id, dam_id, form, chosen_ago: chosen_ago)
      storms = locale.list(answered.storm_names)
      toasts.show("Your report on {dam_name} has been sent. It answered {storms}.", kind: :success)
      on.close()
    }
  >
    <fieldset name="finding">
      <legend>"What did you find?"</legend>
      <div class="choices">
        for finding in Finding.all {
          <label class="choice {finding.name}">
            <input
              type="radio"
              name="finding"
              value={finding.name}
              aria-label={badges.label(as_answer(finding))}
              required
              on.change={@chosen = finding}
            />
            <span>
              <strong>
                <AnswerIcon answer={as_answer(finding)}/>{badges.label(as_answer(finding))}
              </strong>
              <small>{hint(finding)}</small>
            </span>
          </label>
        }
      </div>
    </fieldset>
    // A new key starts these over, with Earlier chosen.
    <fieldset name="inspected" key={@time.offered}>
      <legend>
        if @chosen == :unreachable { "When did you try?" } else { "When did you inspect it?" }
      </legend>
      <div class="row times">
        <label>
          // Choosing it afresh, after another look, is a click but not a change.
          <input
            type="radio"
            name="inspected"
            value="just_now"
            required
            on.change={@time.choose_just_now()}
            on.click={@time.choose_just_now()}
          />
          "Just now"
        </label>
        <label>
          <input
            type="radio"
            name="inspected"
            value="earlier"
            required
            checked={@time.offered is not none}
            on.change={@time.choose_own_time()}
          />
          "Earlier"
        </label>
      </div>
    </fieldset>
    if @time.needs_field() {
      <div class="time">
        <label>
          "Date and time"
          <input
            type="datetime-local"
            name="inspected.earlier"
            value={@time.offered}
            required
            on.input={@time.choose_own_time()}
          />
        </label>
      </div>
    }
    <div>
      <label>
        if @chosen == :concern { "What did you see?" } else { "Notes, if any" }
        <textarea name="note" rows="2"></textarea>
      </label>
      <small class="muted">"Only you and the state's engineers can read this."</small>
    </div>
    if @chosen == :concern {
      <p class="alert danger">"If the dam may be failing, call 911 first."</p>
    }
    <footer>
      <button type="button" on.click={on.close()}>"Cancel"</button>
      <button class="primary">"Send report"</button>
    </footer>
  </form>
}
