// Choosing the people whom a complaint is about.
import widgets/combobox { MultiSelect, Option }
import ../../src/directory { Person }

pub view SubjectPicker(chosen: List<Person>, on.change: List<Person>) {
  var typed = ""
  live found = Server.directory.search(@typed)

  <div class="stack" style.gap="0.375rem">
    <label for="subjects">"Who is it about?"</label>
    <MultiSelect
      id="subjects"
      placeholder="Search by name"
      no_options="Nobody by that name has an account."
      chosen={chosen.map(as_option)}
      options={@found.map(matches => matches.map(it => as_option(it.person)))}
      on.search={@typed = value}
      on.change={on.change(value.map(it => Person { id: it.value, name: it.label }))}
    >
      view row(option) {
        <div class="offer">
          <span>{option.label}</span>
          if (@found else []).first_where(it => it.person.id == option.value) is some(offered) {
            if offered.is_handler { <span class="badge">"Handler"</span> }
            if offered.count > 1 {
              <small class="muted">
                "{offered.count} people have this name, and all of them will be shut out."
              </small>
            }
          }
        </div>
      }
    </MultiSelect>
    <small class="muted">
      "Nobody you name here can open this complaint, or see it listed, whatever their role."
    </small>
  </div>
}

fn as_option(person: Person) -> Option { Option { value: person.id, label: person.name } }
