// The first screen, which has any work that's waiting for a handler, and the user's own complaints.
import icons { Icon }
import locale
import ../../src/account
import ../../src/lists { Summary }
import ./layout { Shell }
import ./progress { PointMarks, StatusBadge }
import ./welcome { HowItWorks }

view HomeScreen() at "/" in Shell {
  live me = await Server.account.me()
  live mine = await Server.lists.mine()
  live desk = await Server.lists.desk()

  <header>
    <h1>"Hello, {@me.name}"</h1>
    <a class="button" class.primary={@me.role is :member} href="/new">
      <Icon name={icons.pen_line}/>"Make a complaint"
    </a>
  </header>
  <div class="with-aside">
    <div class="groups">
      if @me.role != :member {
        <Group
          id="with-me"
          title="Waiting for your findings"
          empty="You have no findings to write."
          summaries={@desk.filter(it => it.is_with_me)}
        />
        <Group
          id="free"
          title="You could take"
          empty="Nothing that you're eligible for needs a handler."
          summaries={@desk.filter(it => it.is_free_to_take)}
        />
      }
      <Group
        id="mine"
        title="Your complaints"
        empty="You haven't made a complaint. If something has gone wrong, we'd like to hear it."
        summaries={@mine}
        are_mine={true}
      />
    </div>
    <aside class="stack"><h2>"How it works"</h2><HowItWorks/></aside>
  </div>
}

view Group(title: Str, empty: Str, summaries: List<Summary>, are_mine: Bool = false, ...div) {
  <div class="stack" ...>
    <h2>{title}</h2>
    if summaries.is_empty() { <p class="nothing muted">{empty}</p> }
    for summary in summaries { <SummaryCard summary={summary} is_mine={are_mine}/> }
  </div>
}

view SummaryCard(summary: Summary, is_mine: Bool) {
  live progress = summary.progress

  <a class="card summary" href="/complaints/{summary.id}">
    <h3>{summary.title}</h3>
    <StatusBadge progress={@progress} is_mine={is_mine}/>
    <small class="muted">
      if not is_mine { "{summary.member} · " }
      "{locale.moment_date(summary.filed_at)} · Stage {@progress.stage}"
      if @progress.reply_by is some(reply_by) {
        ", reply by {locale.moment_date(reply_by, :month_and_day)}"
      } else if @progress.due_at is some(due_at) {
        ", due {locale.moment_date(due_at, :month_and_day)}"
      }
    </small>
    <PointMarks marks={summary.marks}/>
  </a>
}
