// Follows the example in README.md, so change the two together.
import test_tabs { BrowserTab, css, open_tab }
import server/scenarios { checkpoint }
import ./main { play }
import ./support/forms { reject_by_form, sign_in_by_form, write_point }
import ./support/inbox { mailed_code }

fn open_the_shed_as(tab: BrowserTab, name: Str) {
  sign_in_by_form(tab, name, "a-password")
  tab.click(css("a.summary"))
}

test "the README's example leads to the letter that it describes" with scenarios, test_tabs {
  set_time_limit(2m)
  play(() => {
    (tab, since) = (open_tab("/"), checkpoint())
    tab.click("Create an account")
    tab.type("Email", "mia@example.com")
    tab.type("Name", "Mia")
    tab.type("Password", "a-password")
    tab.click("Join")
    tab.type("Code", mailed_code("mia", since))
    tab.click("Join")

    tab.click("Make a complaint")
    tab.type("Title", "The shed")
    write_point(tab, 1, "It was pulled down.")
    tab.click("Add another point")
    write_point(tab, 2, "My tools were lost.")
    for button in ["Send complaint", "Send it", "Sign out"] { tab.click(button) }

    open_the_shed_as(tab, "ann")
    tab.click("Take it")
    for number in 1..=2 { reject_by_form(tab, number) }
    tab.click("Issue findings")

    for button in ["People", "Invite someone"] { tab.click(button) }
    tab.type("Their name", "Hal")
    tab.type("Their email", "hal@example.com")
    tab.type("Their role", "Handler")
    tab.click("Invite")
    tab.visit("/reset#{mailed_code("hal", since)}")
    tab.type("Password", "a-password")
    for button in ["Set password", "Sign in with it"] { tab.click(button) }

    open_the_shed_as(tab, "mia")
    for choice in ["Accept point 1", "Appeal point 2"] { tab.click(choice) }
    tab.type("Why is the finding wrong? Point 2", "I have receipts.")
    for button in ["Send answers", "Sign out"] { tab.click(button) }

    open_the_shed_as(tab, "hal")
    for button in ["Take it", "Uphold point 2"] { tab.click(button) }
    tab.type("Your reason on point 2", "We lost them.")
    for button in ["Grant the remedy sought on point 2", "Issue findings", "Sign out"] {
      tab.click(button)
    }

    open_the_shed_as(tab, "mia")
    for button in ["Accept point 2", "Send answers", "Outcome letter"] { tab.click(button) }
    expect tab.texts(css("h1")) == ["Final outcome: The shed"]
    expect tab.texts(css(".outcome h2")) == ["Point 1: Rejected", "Point 2: Upheld"]
    expect tab.texts(css(".source")) == [
      "Decided by Ann at stage 1. You accepted this finding.",
      "Decided by Hal at stage 2. You accepted this finding.",
    ]
  })
}
