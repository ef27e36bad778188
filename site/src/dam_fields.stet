// The fields that describe a dam, for the forms that add one and edit one.
import editing { Draft }
import locale
import text_search
import widgets/combobox { Option }
import ../../src/dams { Details, ListedDam }
import ../../src/model/dam { County }
import ../../src/people { Person }
import ./layout { Field }

const most_suggestions = 30

// `others` are the dams that this one could lead to.
pub view DamFields(edit dam: Draft<Details>, others: [ListedDam], everyone: [Person]) {
  live lower_dams = others.map(it => Option { value: it.id, label: "{it.name} ({it.county})" })
  live owners = everyone.map(it => Option { value: it.id, label: "{it.name} ({it.email})" })

  <div class="field-grid">
    <Field label="Name" value={edit @dam.name} required autocomplete="off"/>
    <CountyField county={edit @dam.county} known={others.map(it => it.county)}/>
    <Picker label="Next dam downstream" blank="None" id={edit @dam.next_id} options={@lower_dams}/>
    <Field
      label="Rainfall that calls for a check (inches)"
      value={edit @dam.trigger}
      inputmode="decimal"
      required
    />
    <Picker label="Owner" blank="Nobody yet" id={edit @dam.owner_id} options={@owners}/>
    <Field label="Phone to call" type="tel" value={edit @dam.phone}/>
  </div>
}

// Suggests the counties that are in use, so that one isn't spelled in two ways.
view CountyField(edit county: Draft<County>, known: [Text]) {
  live suggestions = matching_counties(known, @county.text())

  <div>
    <label>
      "County"
      <combobox.Combobox
        text={@county.text()}
        options={@suggestions}
        form-part={edit @county}
        required
        on.input={editing.enter(edit @county, value)}
        on.pick={editing.enter(edit @county, value)}
      >
        view row(name) { {name} }
      </combobox.Combobox>
    </label>
  </div>
}

fn matching_counties(known: [Text], typed: Str) -> List<Text> {
  var found = List<Text>()
  for name in Set.of(known) {
    if text_search.contains(name, typed) { found.push(name) }
  }

  found.sorted()
}

view Picker(label: Str, blank: Str, edit id: Draft<Text?>, options: [Option]) {
  var typed = ""
  live chosen = options.first_where(option => option.value == @id.text())

  <div>
    <label>
      {label}
      <combobox.SelectField
        value={edit @id}
        options={matching_options(options, @typed)}
        saved={@chosen}
        placeholder={blank}
        on.search={@typed = value}
      />
    </label>
  </div>
}

pub fn matching_options(options: [Option], typed: Str) -> List<Option> {
  var found = options.filter(option => text_search.contains(option.label, typed))
  locale.sort_by(edit found, option => option.label)
  found.truncate(most_suggestions)
  found
}
