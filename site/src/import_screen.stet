// Where an engineer pastes in the list of dams that she already has.
import router
import widgets/toasts
import ../../src/importing
import ./layout { Shell }

const example = """
  name,county,inches,downstream,owner,phone
  High Lake,Alder,3,Mill Pond,ann@example.com,555-0100
  Mill Pond,Birch,2.5,,,
  """

view ImportScreen() at "/dams/import" in Shell {
  <title>"Import dams"</title>
  <hgroup>
    <h1>"Import dams"</h1>
    <p>
      "Paste cells from a spreadsheet, or the text of a CSV file. If any row is wrong, none is added."
    </p>
  </hgroup>
  <div class="with-aside">
    <form
      class="card long-form"
      key={1}
      on.submit={
        count = await Server.importing.add_dams(form)
        toasts.show("Added {count.with_noun("dam", "dams")}.", kind: :success)
        router.push("/dams")
      }
    >
      <div>
        <label>
          "Rows, beginning with their headings"
          <textarea name="rows" placeholder={example} spellcheck="false" required></textarea>
        </label>
      </div>
      <footer>
        <button type="button" on.click={router.push("/dams")}>"Cancel"</button>
        <button class="primary">"Import"</button>
      </footer>
    </form>
    <aside>
      <h2>"The headings"</h2>
      <ul class="list">
        <li><div>"name, county"<small>"No two dams in a county can share a name."</small></div></li>
        <li><div>"inches"<small>"The rainfall that calls for a check."</small></div></li>
        <li>
          <div>"downstream"<small>"The next dam's name, or blank if there's none."</small></div>
        </li>
        <li>
          <div>
            "owner, phone"
            <small>
              "You can leave these out. An owner is the email address of someone who has joined or been invited."
            </small>
          </div>
        </li>
      </ul>
    </aside>
  </div>
}
