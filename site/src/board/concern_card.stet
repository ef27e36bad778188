// An open concern, with every dam that it flags.
import icons { Icon }
import locale
import widgets/dialog
import ../../../src/boards { BoardDam }
import ../../../src/concerns { Concern }
import ../../../src/model/report { Answer }
import ../badges { AnswerBadge }
import ../report_list { source_of }
import ./dam_facts { Contact, FlagMark, is_flagged }

pub view ConcernCard(concern: Concern, storm_id: Text, dams: Map<Text, BoardDam>, on.pick: Text) {
  var is_resolving = false

  dam = dams.get(concern.dam_id) else return

  <div class="concern-card" role="group" aria-label="Concern at {dam.name}">
    <div class="row">
      <h2>
        <Icon name={icons.triangle_alert}/>
        <button class="plain dam-link" on.click={on.pick(concern.dam_id)}>
          "Concern at {dam.name}"
        </button>
      </h2>
      <button
        class="small end"
        aria-label="Resolve the concern at {dam.name}"
        on.click={@is_resolving = true}
      >
        "Resolve"
      </button>
    </div>
    <p class="note">{concern.note}</p>
    if concern.recording is some(recording) {
      <p class="recorded">"Recorded by {recording.engineer} · {source_of(recording)}"</p>
    }
    <p class="row byline">
      <Contact dam={dam}/>
      <span class="muted">"Seen {locale.date_time(concern.inspected_at)}"</span>
      if concern.storm_id != storm_id {
        <a href="/storms/{concern.storm_id}">"Reported after {concern.storm_name}"</a>
      }
    </p>
    if concern.flagged_ids.is_empty() {
      <p class="muted">"No listed dam lies below it."</p>
    } else {
      <ol class="chain" aria-label="Flagged downstream">
        for id in concern.flagged_ids {
          lower = dams.get(id) else continue
          <li>
            <Icon name={icons.arrow_right}/>
            <button class="plain dam-link" on.click={on.pick(id)}>{lower.name}</button>
            <AnswerBadge answer={lower.answer} is_flagged={is_flagged(lower)}/>
            <FlagMark dam={lower}/>
          </li>
        }
      </ol>
    }
  </div>
  if @is_resolving {
    <ResolveDialog
      concern={concern}
      storm_id={storm_id}
      dam_name={dam.name}
      on.close={@is_resolving = false}
    />
  }
}

table prospect(answer: Answer?) -> Str {
  some(:all_clear)   => "will be all clear"
  some(:unreachable) => "will be unable to reach"
  some(:silent)      => "will go on the call list"
  some(:concern)     => "will still have a concern"
  none               => "will not be asked"
}

// `storm_id` is the roll call on the screen, which needn't be the concern's.
view ResolveDialog(concern: Concern, storm_id: Text, dam_name: Text, on.close) {
  live outlook = Server.concerns.outlook(storm_id, concern.id)

  <dialog.Dialog aria-label="Resolve a concern" on.close={on.close()}>
    <form key={concern.id} on.submit={await Server.concerns.resolve(concern.id, form)}>
      <h2>"Resolve the concern at {dam_name}?"</h2>
      <p role="status">
        if @outlook is some(outlook) {
          "In this roll call, "
          <strong>"{dam_name} {prospect(outlook.answer)}."</strong>
          if outlook.has_concern {
            " Another concern there is open, so the dams below stay flagged."
          } else {
            " The concern will stop flagging the dams below."
          }
        }
      </p>
      <div>
        <label>
          "What was found or done" <textarea name="reason" rows="3" required autofocus></textarea>
        </label>
        <small class="muted">
          if concern.recording is none {
            "The owner who reported it can read this."
          } else {
            "Only engineers can read this."
          }
        </small>
      </div>
      <footer>
        <button type="button" on.click={on.close()}>"Cancel"</button>
        <button class="primary" disabled={@outlook is none}>"Resolve it"</button>
      </footer>
    </form>
  </dialog.Dialog>
}
