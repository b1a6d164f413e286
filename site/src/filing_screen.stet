// The form on which a member writes a complaint, one point at a time.
import drafts
import editing { Draft }
import icons { Icon }
import locale
import router
import widgets/dialog
import ../../share/procedure { max_points }
import ../../src/filing { NewComplaint, NewPoint }
import ./layout { Field, LongField, Shell }
import ./subject_picker { SubjectPicker }
import ./welcome { HowItWorks }

view FilingScreen() at "/new" in Shell {
  <title>"Make a complaint"</title>
  <hgroup>
    <h1>"Make a complaint"</h1>
    <p>"Make each thing that went wrong a point of its own, so that each gets its own answer."</p>
  </hgroup>
  <div class="with-aside">
    <FilingForm/>
    <aside class="stack"><h2>"How it works"</h2><HowItWorks/></aside>
  </div>
}

view FilingForm() {
  var draft = Draft<NewComplaint>.blank().preset((edit new) => new.points.add().row.set(0))

  action remove_point(number: Int) {
    skip if running

    point = @draft.points[number - 1]
    row = point.row.value()
    is_blank = point.grievance.text().is_blank() and point.remedy.text().is_blank()
    if is_blank or await confirm_removal(number) {
      @draft.points.retain(it => it.row.value() != row)
    }
  }

  <form
    edits={edit @draft}
    key={1}
    on.submit={
      if await confirm_readers(form) {
        id = await Server.filing.file(form)
        form.reset()
        router.push("/complaints/{id}")
      }
    }
  >
    <Field
      label="Title"
      value={edit @draft.title}
      required
      placeholder="In a few words, what is this about?"
    />
    <SubjectPicker chosen={@draft.subjects.value() else []} on.change={@draft.subjects.set(value)}/>
    for i, _point in @draft.points {
      <PointFields
        number={i + 1}
        point={edit @draft.points[i]}
        is_removable={@draft.points.size > 1}
        on.remove={remove_point(i + 1)}
      />
    }
    if @draft.points.size < max_points {
      <button
        type="button"
        class="add-point"
        on.click={@draft.points.add().row.set(Random.below(1 << 50))}
      >
        <Icon name={icons.plus}/>
        "Add another point"
      </button>
    }
    <drafts.Autosave name="complaint"/>
    <footer>
      <small class="muted">
        "Once it's sent you can add evidence, but can't reword or withdraw it."
      </small>
      <button class="primary">"Send complaint"</button>
    </footer>
  </form>
}

// A name that was typed but not picked shuts nobody out, and that can't be put right once its owner
// has read the complaint. So the member is told who is named before it goes.
fn confirm_readers(written: NewComplaint) -> Bool {
  names = written.subjects.map(it => it.name)
  detail: Text = if names.is_empty() {
    "Nobody is named, so every handler will be able to open it. If it's about one of them, go back and pick their name."
  } else {
    "It will be kept from {locale.list(names)}. If a name is shared, that means everyone who has it, except you. Every other handler will be able to open it."
  }

  await dialog.confirm("Send this complaint?", detail, accept: "Send it", decline: "Go back")
}

fn confirm_removal(number: Int) -> Bool {
  await dialog.confirm(
    "Remove point {number}?",
    "What you've written in it will be lost.",
    accept: "Remove it",
    decline: "Keep it",
    is_destructive: true,
  )
}

view PointFields(number: Int, edit point: Draft<NewPoint>, is_removable: Bool, on.remove) {
  <div class="card stack">
    <div class="row">
      <h2>"Point {number}"</h2>
      if is_removable {
        <button
          type="button"
          class="ghost small end"
          aria-label="Remove point {number}"
          on.click={on.remove()}
        >
          "Remove"
        </button>
      }
    </div>
    <LongField
      label="What went wrong?"
      aria-label="What went wrong? Point {number}"
      value={edit @point.grievance}
      required
    />
    <LongField
      label="What would put it right?"
      aria-label="What would put it right? Point {number}"
      value={edit @point.remedy}
      required
    />
  </div>
}
