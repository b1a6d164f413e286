// Whom a complaint is about, and naming someone else.
import calls
import locale
import router
import widgets/dialog
import ../../src/case_file { CaseFile }
import ../../src/directory { Person }
import ../../src/subjects
import ./layout { Panel }
import ./subject_picker { SubjectPicker }

pub view SubjectsPanel(file: CaseFile) {
  var is_naming = false

  <Panel title="Who it's about">
    if file.subjects.is_empty() {
      <p class="muted">"Nobody is named."</p>
    } else {
      <p><strong>{locale.list(file.subjects)}</strong>", who can't open it."</p>
    }
    if file.is_mine {
      <button class="small" on.click={@is_naming = true}>"Name someone"</button>
    } else {
      <button class="small" on.click={await step_aside(file.id)}>"This is about me"</button>
    }
    if @is_naming {
      <NamingDialog id={file.id} on.close={@is_naming = false}/>
    }
  </Panel>
}

fn step_aside(id: Text) {
  detail = "You'll be named in it, and can never open it or your notes on it again."
  if await dialog.confirm(
    "Is this complaint about you?",
    detail,
    accept: "Step aside",
    is_destructive: true,
  ) {
    await Server.subjects.add_myself(id)
    router.replace("/")
  }
}

view NamingDialog(id: Text, on.close) {
  var chosen = List<Person>()

  <dialog.Dialog aria-label="Naming" on.close={on.close()}>
    <form on.submit={if await name_after_asking(id, copy @chosen) { await on.close() }}>
      <h2>"Name someone"</h2>
      <SubjectPicker chosen={@chosen} on.change={@chosen = value}/>
      <p>
        "A name can't be taken off again. Any finding that they've already made stays on the record."
      </p>
      <footer>
        <button type="button" on.click={on.close()}>"Cancel"</button>
        <button class="primary">"Name them"</button>
      </footer>
    </form>
  </dialog.Dialog>
}

// Returns false if the member goes back. They may think that a name which they typed is picked.
fn name_after_asking(id: Text, people: List<Person>) -> Bool {
  if people.is_empty() { fail calls.invalid("Choose someone to name.") }
  is_sure = await dialog.confirm(
    "Name {locale.list(people.map(it => it.name))}?",
    "If a name is shared, that means everyone who has it, except you. A name that you only typed, and didn't pick, isn't included. This can't be undone.",
    accept: "Yes, name them",
    decline: "Go back",
    is_destructive: true,
  )

  if is_sure { await Server.subjects.add(id, people.map(it => it.id)) }
  is_sure
}
