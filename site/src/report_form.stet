// The form that an owner answers with, often on a phone at the dam.
import calls
import locale
import widgets/toasts
import ../../src/checks
import ../../src/model/report { Finding }
import ./badges { AnswerIcon, as_answer }

table hint(finding: Finding) -> Str {
  :all_clear   => "I looked, and nothing is wrong"
  :concern     => "Overtopping, seepage, cracks, slides or a blocked spillway"
  :unreachable => "I can't get there safely"
}

const just_now_lasts = 5m

// The wall clock can be set back, and the steady one may stop while a phone sleeps, so this goes by
// whichever has moved further.
type Stopwatch { wall: Moment, steady: MonotonicTime }

fn Stopwatch.new() -> Stopwatch { Stopwatch { wall: Clock.now(), steady: Clock.monotonic() } }

fn Stopwatch.elapsed(self) -> Duration { max(Clock.now() - @wall, Clock.monotonic() - @steady) }

// Nothing is chosen to begin with, so that a look from last night isn't sent as "just now".
pub view ReportForm(storm_id: Text, dam_id: Text, dam_name: Text, on.close) {
  var chosen: Finding? = none
  var is_earlier = false
  var since_just_now: Stopwatch? = none  // none once they give a time of their own
  var suggested_time: Moment? = none

  fn choose_just_now() {
    @is_earlier = false
    @since_just_now = Stopwatch()
  }

  // It may be hours before it's sent, if there's no signal at the dam. Bad news is never held back.
  fn check_still_just_now(chosen_ago: Duration?) {
    ago = chosen_ago else return
    if @is_earlier or @chosen != :all_clear or ago <= just_now_lasts { return }
    @suggested_time = Clock.now() - ago
    @is_earlier = true
    fail calls.invalid(
      "That wasn't sent. You chose “Just now” a while ago, so check the time and send it again."
    )
  }

  <form
    key={dam_id}
    on.submit={
      chosen_ago = @since_just_now.map(watch => watch.elapsed())
      check_still_just_now(chosen_ago)

      // allow(unchecked-edit): The form starts blank, and adds a report without replacing any.
      answered = await Server.checks.send_report(storm_id, dam_id, form, chosen_ago: chosen_ago)
      storms = locale.list(answered.storm_names)
      toasts.show("Your report on {dam_name} has been sent. It answered {storms}.", kind: :success)
      on.close()
    }
  >
    <fieldset name="finding">
      <legend>"What did you find?"</legend>
      <div class="choices">
        for finding in Finding.all {
          <label class="choice {finding.name}">
            <input
              type="radio"
              name="finding"
              value={finding.name}
              aria-label={badges.label(as_answer(finding))}
              required
              on.change={@chosen = finding}
            />
            <span>
              <strong>
                <AnswerIcon answer={as_answer(finding)}/>{badges.label(as_answer(finding))}
              </strong>
              <small>{hint(finding)}</small>
            </span>
          </label>
        }
      </div>
    </fieldset>
    // A new key starts these over, with Earlier chosen.
    <fieldset name="inspected" key={@suggested_time}>
      <legend>
        if @chosen == :unreachable { "When did you try?" } else { "When did you inspect it?" }
      </legend>
      <div class="row times">
        <label>
          // Choosing it afresh, after another look, is a click but not a change.
          <input
            type="radio"
            name="inspected"
            value="just_now"
            required
            on.change={choose_just_now()}
            on.click={choose_just_now()}
          />
          "Just now"
        </label>
        <label>
          <input
            type="radio"
            name="inspected"
            value="earlier"
            required
            checked={@suggested_time is not none}
            on.change={
              @is_earlier = true
              @since_just_now = none
            }
          />
          "Earlier"
        </label>
      </div>
    </fieldset>
    if @is_earlier {
      <div class="time">
        <label>
          "Date and time"
          <input
            type="datetime-local"
            name="inspected.earlier"
            value={@suggested_time}
            required
            on.input={@since_just_now = none}
          />
        </label>
      </div>
    }
    <div>
      <label>
        if @chosen == :concern { "What did you see?" } else { "Notes, if any" }
        <textarea name="note" rows="2"></textarea>
      </label>
      <small class="muted">"Only you and the state's engineers can read this."</small>
    </div>
    if @chosen == :concern {
      <p class="alert danger">"If the dam may be failing, call 911 first."</p>
    }
    <footer>
      <button type="button" on.click={on.close()}>"Cancel"</button>
      <button class="primary">"Send report"</button>
    </footer>
  </form>
}
