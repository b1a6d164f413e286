// Every complaint that a handler may open, with the desk's figures.
import fields
import locale
import extra/data_table { DataTable }
import ../../src/lists { Summary }
import ./layout { Shell }
import ./progress { PointMarks, StatusBadge, status_text }

// What the table sorts, searches and filters by.
data DeskRow { id: Text, title: Text, member: Text, stage: Text, status: Text, since: Moment }

DeskRow is fields.Fields

fn DeskRow.new(summary: Summary) -> DeskRow {
  DeskRow {
    id: summary.id,
    title: summary.title,
    member: summary.member,
    stage: "Stage {summary.progress.stage}",
    status: status_text(summary.progress),
    since: summary.progress.moved_at,
  }
}

view DeskScreen() at "/desk" in Shell {
  live desk = await Server.lists.desk()
  live by_id = Map.of(@desk, it => (it.id, it))
  live rows = @desk.map(it => DeskRow(it))
  live columns = [
    data_table.column("title", "Complaint", cell_class: "wrap", also_shows: ["id"]),
    data_table.column("member", "Member"),
    data_table.column("points", "Points", has_data: false),
    data_table.column("stage", "Stage", filter: true),
    data_table.column("status", "Status", filter: true),
    data_table.column("since", "Since"),
  ]
  live table = data_table.table(@rows, it => it.id, @columns, default_sort: "-since")

  <title>"The desk"</title>
  <header>
    <hgroup>
      <h1>"The desk"</h1>
      <p>"Complaints that you made, or that name you, are never listed or counted here."</p>
    </hgroup>
  </header>
  <Figures desk={@desk}/>
  <DataTable table={@table} label="Complaints" empty="There are no complaints here for you.">
    view cell(row, field) {
      summary = @by_id.get(row.id) else return
      match field {
        "title" => <div>
          <a class="row-link" href="/complaints/{row.id}">{row.title}</a>
          <div><small class="muted">{row.id}</small></div>
        </div>
        "points" => <PointMarks marks={summary.marks}/>
        "status" => <StatusBadge progress={summary.progress}/>
        "since" => "{locale.moment_date(row.since)}"
        else => "{@table.cell_text(row, field)}"
      }
    }
  </DataTable>
}

view Figures(desk: List<Summary>) {
  live waiting = desk.filter(it => it.progress.phase is :awaiting_findings)
  live settled = desk.flat_map(it => it.marks).filter(it => it != :open)

  <dl class="stats">
    <div><dt>"Open"</dt><dd>"{desk.count(it => it.progress.phase != :closed)}"</dd></div>
    <div>
      <dt>"Need a handler"</dt><dd>"{@waiting.count(it => it.progress.handler is none)}"</dd>
    </div>
    <div><dt>"Overdue"</dt><dd>"{@waiting.count(it => it.progress.is_overdue)}"</dd></div>
    <div>
      <dt>"Settled points upheld"</dt>
      <dd>"{@settled.count(it => it == :upheld)} of {@settled.size}"</dd>
    </div>
  </dl>
}
