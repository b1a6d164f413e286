// The page. Each screen is a view with an address, in one of the files that's imported here.
import calls { CallError }
import widgets/dialog
import ../../src/filing
import ../../src/subjects
import ./account_screen
import ./complaint_screen
import ./desk_screen
import ./filing_screen
import ./home_screen
import ./layout { Layout }
import ./letter_screen
import ./people_screen
import ./reset_screens
import ./welcome { Welcome }

// These settle who is shut out of a complaint, for good, so no screen may call one without asking.
claim before Server.filing.file(_) { dialog.confirm returned true }
claim before Server.subjects.add(_, _) { dialog.confirm returned true }
claim before Server.subjects.add_myself(_) { dialog.confirm returned true }

// This takes a screen's place if there's no such address, or if a query that the screen awaits is
// refused.
view ErrorPage(error: CallError) at else in Layout {
  // If a session has just ended, the layout is already offering a sign-in.
  if error.kind is :signed_out and not Server.session_ended {
    <Welcome/>
  } else {
    <main class="flow narrow">
      <h1>{error.message}</h1>
      <a href="/">"Back to the start"</a>
    </main>
  }
}
