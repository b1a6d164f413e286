// The user's own working notes on a complaint.
import widgets/relative_time { RelativeTime }
import ../../src/notes
import ./layout { Panel }

pub view NotesPanel(id: Text) {
  live my_notes = Server.notes.mine(id)

  <Panel title="Your working notes">
    <form
      style.gap="0.5rem"
      on.submit={
        await Server.notes.add(id, form)
        form.reset()
      }
    >
      <div>
        <textarea
          name="text"
          aria-label="Working note"
          placeholder="Only you can read these."
          required
        ></textarea>
      </div>
      <div><button class="small">"Add note"</button></div>
    </form>
    for note in @my_notes else [] {
      <div class="note">
        <p class="written">{note.text}</p>
        <small class="muted"><RelativeTime at={note.at} is_past={true}/></small>
      </div>
    }
  </Panel>
}
