// What people have written and not yet sent, which their browser keeps.
import test_tabs { BrowserTab, css, open_tab }
import server/scenarios { wait }
import ./account { joined, sign_in_by_form, signed_in }
import ./cast { Cast, with_hal }
import ./complaint { reject }
import ./main { play }

// Opens an address in the browser that everyone here shares, and signs in there.
fn sign_in_at(address: Str, name: Str, password: Str = "a-password") -> BrowserTab {
  tab = open_tab(address)
  sign_in_by_form(tab, name, password)
  tab
}

fn begin_the_gate(tab: BrowserTab) {
  tab.type("Title", "The gate")
  tab.type("What went wrong? Point 1", "It sticks.")
}

test "an unsent complaint is back after its session has expired" with scenarios, test_tabs {
  play(() => {
    _ = joined("mia")
    sign_in_at("/", "mia").close()
    wait(24h * 28)
    tab = open_tab("/new")
    begin_the_gate(tab)
    tab.close()
    wait(60h)
    again = sign_in_at("/new", "mia")
    expect again.value("Title") == "The gate"
    expect again.value("What went wrong? Point 1") == "It sticks."
  })
}

test "unsent findings are back after the password was changed in another browser"
    with scenarios, test_tabs {
  play(() => {
    cast = with_hal()
    tab = sign_in_at("/complaints/{cast.id}", "hal")
    tab.click("Reject point 1")
    tab.type("Your reason on point 1", "It was unsafe.")
    tab.close()
    cast.hal.client.send(Server.account.change_password("a-password", "another-password"))
    again = sign_in_at("/complaints/{cast.id}", "hal", "another-password")
    expect again.is_checked("Reject point 1")
    expect again.value("Your reason on point 1") == "It was unsafe."
  })
}

test "signing out from the home page erases what's unsent on other screens"
    with scenarios, test_tabs {
  play(() => {
    cast = Cast()
    cast.hear(cast.hal, [1, 2, 3].map(reject))
    tab = sign_in_at("/new", "ann")
    begin_the_gate(tab)
    tab.visit("/complaints/{cast.id}")
    tab.click("Appeal point 1")
    tab.type("Why is the finding wrong? Point 1", "It was safe.")
    tab.click("Home")
    expect tab.stored_keys(:unsent).size == 2
    tab.click("Sign out")

    sign_in_by_form(tab, "ann", "a-password")
    expect tab.stored_keys(:unsent).is_empty()
    tab.visit("/new")
    expect tab.value("Title") == "" and tab.value("What went wrong? Point 1") == ""
    tab.visit("/complaints/{cast.id}")
    expect not tab.is_checked("Appeal point 1") and not tab.screen().contains("It was safe.")
  })
}

test "whoever signs in after a session has expired isn't shown its unsent complaint"
    with scenarios, test_tabs {
  play(() => {
    _ = (joined("mia"), joined("bo"))
    tab = sign_in_at("/new", "mia")
    begin_the_gate(tab)
    tab.close()
    wait(24h * 31)
    bo = sign_in_at("/new", "bo")
    expect bo.value("Title") == "" and bo.value("What went wrong? Point 1") == ""
    for address in ["/new", "/", "/account"] {
      bo.visit(address)
      expect not bo.screen().contains("The gate") and not bo.screen().contains("It sticks.")
    }

    bo.click("Sign out")
    expect sign_in_at("/new", "mia").value("Title") == "The gate"
  })
}
