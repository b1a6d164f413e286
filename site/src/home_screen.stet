// The first screen, which has the user's own complaints.
import locale
import ../../src/lists
import ./layout { Shell }

view HomeScreen() at "/" in Shell {
  live mine = await Server.lists.mine()

  <header>
    <h1>"Your complaints"</h1>
    <a class="button primary" href="/new">"Make a complaint"</a>
  </header>
  <ul class="list">
    for summary in @mine {
      <li>
        <h3><a href="/complaints/{summary.id}">{summary.title}</a></h3>
        <small>
          "{summary.point_count.with_noun("point", "points")} · {locale.moment_date(summary.filed_at)}"
        </small>
      </li>
    }
  </ul>
}
