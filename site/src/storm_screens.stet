// The screens where an engineer enters a storm, and corrects one.
import editing { Draft }
import locale
import router
import ../../src/storms { Details }
import ./layout { Field, Shell }

view NewStormScreen() at "/storms/new" in Shell {
  live counties = await Server.storms.counties()
  var draft = Draft<Details>.blank().preset((edit new) => new.rainfall.set(@counties))

  <title>"Enter a storm"</title>
  <hgroup>
    <h1>"Enter a storm"</h1>
    <p>"Owners are asked to check each dam whose county had enough rain to call for it."</p>
  </hgroup>
  <form
    class="card long-form"
    edits={edit @draft}
    key={1}
    on.submit={
      id = await Server.storms.add(form)
      router.push("/storms/{id}")
    }
  >
    <StormFields storm={edit @draft}/>
    <footer>
      <button type="button" on.click={router.push("/")}>"Cancel"</button>
      <button class="primary">"Start the roll call"</button>
    </footer>
  </form>
}

view CorrectStormScreen(id: Text) at "/storms/{id}/correct" in Shell {
  live storm = await Server.storms.one(id)
  var draft = Draft.of(@storm)

  <title>"Correct {@storm.name}"</title>
  <hgroup class="long-form">
    <h1>"Correct {@storm.name}"</h1>
    <p>
      "More rain may bring more dams into the roll call. If you make the end later, an all clear from before it stops counting."
    </p>
  </hgroup>
  <form
    class="card long-form"
    edits={edit @draft}
    key={id}
    on.submit={
      await Server.storms.correct(id, form)
      router.push("/storms/{id}")
    }
  >
    <StormFields storm={edit @draft}/>
    <footer>
      <button type="button" on.click={router.push("/storms/{id}")}>"Cancel"</button>
      <button class="primary">"Save"</button>
    </footer>
  </form>
}

view StormFields(edit storm: Draft<Details>) {
  <div class="field-grid">
    <Field
      label="Name"
      value={edit @storm.name}
      placeholder="Such as March nor'easter"
      required
      autocomplete="off"
    />
    <EndField end={edit @storm.ended_at}/>
  </div>
  <hgroup>
    <h2>"Rainfall by county"</h2>
    <p>"Leave a county blank if you have no reading yet. You can add it later."</p>
  </hgroup>
  if @storm.rainfall.is_empty() {
    <p class="empty">"Counties come from the list of dams, and none are listed yet."</p>
  }
  <div class="gauges">
    for i, row in @storm.rainfall {
      <div>
        <label>
          {row.county.text()}
          <span class="input">
            <input
              aria-label="Inches in {row.county.text()}"
              inputmode="decimal"
              value={edit @storm.rainfall[i].inches}
            />
            <span>"in"</span>
          </span>
        </label>
      </div>
    }
  </div>
}

// A field reads a repeated time as the first of the two. This sends the second as well, and the
// server chooses by its own clock. An end that wasn't typed here is already settled.
view EndField(edit end: Draft<Moment>) {
  var typed: Moment? = none

  <div>
    <Field
      label="When it ended"
      type="datetime-local"
      value={edit @end}
      required
      on.input={@typed = @end.value()}
    />
    <small class="muted">"In your time zone, {locale.zone_name() else "UTC"}"</small>
    if @typed is some(first) and @end.value() == first and repeat_of(first) is some(second) {
      <input type="hidden" name="second_end" value="{second}"/>
    }
  </div>
}

// Returns when the device's clocks show this time again, if they're about to go back over it.
fn repeat_of(first: Moment) -> Moment? {
  (offset, later_offset) = (try locale.utc_offset(first), try locale.utc_offset(first + 24h))
  second = first + (offset - later_offset)
  if second > first and locale.utc_offset(second) == later_offset { second } else { none }
}
