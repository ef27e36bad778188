// The form that an engineer records an answer with, often while she's on the phone.
import widgets/combobox { Option }
import widgets/dialog
import widgets/toasts
import ../../../src/dams
import ../../../src/model/report { Finding, Source }
import ../../../src/recording
import ../badges { as_answer }
import ../dam_fields { matching_options }
import ../layout { Field }
import ../report_list { source_label }

// She comes from one dam's drawer, or else picks from all of them.
pub type Subject = any_dam | one_dam(id: Text, name: Text)

// Nothing is chosen to begin with. There's no "Just now", which would be when the call came.
pub view RecordDialog(storm_id: Text, subject: Subject, on.close) {
  var is_someone_else = false

  <dialog.AlertDialog aria-label="Record an answer" on.close={on.close()}>
    <form
      key={subject}
      on.submit={
        // allow(unchecked-edit): The form starts blank, and adds a report without replacing any.
        await Server.recording.record(storm_id, form)
        toasts.show("The answer has been recorded.", kind: :success)
        on.close()
      }
    >
      match subject {
        :one_dam(id, name) => {
          <h2>"Record an answer for {name}"</h2>
          <input type="hidden" name="dam_id" value={id}/>
        }
        :any_dam => {
          <h2>"Record an answer"</h2>
          <DamPicker/>
        }
      }
      <fieldset name="finding">
        <legend>"What was found?"</legend>
        <div class="row choices">
          for finding in Finding.all {
            <label>
              <input type="radio" name="finding" value={finding.name} required/>
              {badges.label(as_answer(finding))}
            </label>
          }
        </div>
      </fieldset>
      <div>
        <Field label="When the dam was seen" type="datetime-local" name="seen_at" required/>
        <small class="muted">"Or when they tried to reach it. Not when the call came."</small>
      </div>
      <fieldset name="source">
        <legend>"Source"</legend>
        <div class="row choices">
          for source in Source.all {
            <label>
              <input
                type="radio"
                name="source"
                value={source.name}
                required
                on.change={@is_someone_else = source == :someone_else}
              />
              {source_label(source)}
            </label>
          }
        </div>
      </fieldset>
      if @is_someone_else {
        <div>
          <Field label="Who was it?" name="source.someone_else" required autocomplete="off"/>
          <small class="muted">
            "They can only raise a concern. Only engineers can read the name."
          </small>
        </div>
      }
      <div>
        <label>"Note" <textarea name="note" rows="2"></textarea></label>
        <small class="muted">"A concern needs one. Only engineers can read it."</small>
      </div>
      <footer>
        <button type="button" on.click={on.close()}>"Cancel"</button>
        <button class="primary">"Record it"</button>
      </footer>
    </form>
  </dialog.AlertDialog>
}

// The board has only the dams that the storm involves, so this asks for them all.
view DamPicker() {
  var typed = ""
  live listed = Server.dams.list()
  live options =
    @listed.map(all => all.map(dam => Option { value: dam.id, label: "{dam.name} ({dam.county})" }))

  <div class="picker">
    <label>
      "Dam"
      <combobox.SearchableSelect
        name="dam_id"
        options={@options.map(all => matching_options(all, @typed))}
        required
        on.search={@typed = value}
      />
    </label>
  </div>
}
