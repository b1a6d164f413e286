// A complaint's files, to which its member can add until it closes.
import icons { Icon }
import locale
import uploads
import ../../src/evidence
import ./layout { Panel }

action attach(file: File, id: Text) {
  overlap if running

  _ = await uploads.send(file, () => await Server.evidence.add(id, file), group: id)
}

pub view EvidencePanel(id: Text, may_add: Bool) {
  live exhibits = Server.evidence.list(id)

  <Panel title="Evidence">
    if @exhibits?.size == 0 and not may_add { <p class="muted">"There are no files."</p> }
    for exhibit in @exhibits else [] {
      <p class="person exhibit">
        <Icon name={icons.paperclip}/>
        <span class="written">
          <a href="/evidence/{id}/{exhibit.number}" target="_blank" rel="external">
            {exhibit.name}
          </a>
          <small class="muted">" {locale.moment_date(exhibit.at)}"</small>
        </span>
      </p>
    }
    if may_add {
      <uploads.DropZone
        class="empty"
        style.padding="1rem"
        on.files={for file in value { attach(file, id) }}
      >
        <uploads.FileButton
          class="small"
          accept="image/*,application/pdf"
          on.files={for file in value { attach(file, id) }}
        >
          "Add evidence"
        </uploads.FileButton>
        <small>"Pictures or PDFs of up to 10 MB." <br/> "They can't be removed."</small>
      </uploads.DropZone>
    }
    <uploads.UploadList group={id}/>
  </Panel>
}
