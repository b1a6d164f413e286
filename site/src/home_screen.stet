// The first screen, which has the user's own complaints.
import locale
import ../../src/account
import ../../src/lists
import ./layout { Layout }

view HomeScreen() at "/" in Layout {
  live name = await Server.account.my_name()
  live mine = await Server.lists.mine()

  <header>
    <h1>"Your complaints"</h1>
    <a href="/account">{@name}</a>
    <a class="button primary" href="/new">"Make a complaint"</a>
    <button on.click={Server.sign_out("/")}>"Sign out"</button>
  </header>
  <ul class="list">
    for summary in @mine {
      <li>
        <h3>{summary.title}</h3>
        <small>
          "{summary.point_count.with_noun("point", "points")} · {locale.moment_date(summary.filed_at)}"
        </small>
      </li>
    }
  </ul>
}
