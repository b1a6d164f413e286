// Filling in the forms that several files' scenes use.
import test_tabs { BrowserTab }
import server/scenarios { TestClient }

pub fn sign_in_by_form(tab: BrowserTab, name: Str, password: Str) {
  tab.type("Email", "{name}@example.com")
  tab.type("Password", password)
  tab.click("Sign in")
}

pub fn begin_complaint(member: TestClient) -> BrowserTab {
  tab = member.open_tab("/new")
  tab.type("Title", "The gate")
  write_point(tab, 1, "It sticks.")
  tab
}

pub fn write_point(tab: BrowserTab, number: Int, grievance: Str) {
  tab.type("What went wrong? Point {number}", grievance)
  tab.type("What would put it right? Point {number}", "Mend it.")
}

pub fn reject_by_form(tab: BrowserTab, number: Int) {
  tab.click("Reject point {number}")
  tab.type("Your reason on point {number}", "Not so on {number}.")
}
