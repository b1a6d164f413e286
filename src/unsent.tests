// What people have written and not yet sent, which their browser keeps.
import test_tabs { BrowserTab, css, open_tab }
import server/scenarios { anonymous, checkpoint, move_clock, wait }
import ./account
import ./filing
import ./main { play }
import ./people
import ./reset
import ./support/accounts { id_of, joined, signed_in }
import ./support/cases { Case, about_bea, with_hal }
import ./support/forms { begin_complaint, sign_in_by_form }
import ./support/inbox { mailed_code }
import ./support/samples { naming, reject }

// Opens an address in the browser that everyone here shares, and signs in there.
fn sign_in_at(address: Str, name: Str, password: Str = "a-password") -> BrowserTab {
  tab = open_tab(address)
  sign_in_by_form(tab, name, password)
  tab
}

fn begin_the_gate(tab: BrowserTab) {
  tab.type("Title", "The gate")
  tab.type("What went wrong? Point 1", "It sticks.")
}

test "an unsent complaint is back after its session has expired" with scenarios, test_tabs {
  play(() => {
    _ = joined("mia")
    sign_in_at("/", "mia").close()
    wait(24h * 28)
    tab = open_tab("/new")
    begin_the_gate(tab)
    tab.close()
    wait(60h)
    again = sign_in_at("/new", "mia")
    expect again.value("Title") == "The gate"
    expect again.value("What went wrong? Point 1") == "It sticks."
  })
}

test "unsent findings are back after the password was changed in another browser"
    with scenarios, test_tabs {
  play(() => {
    (cast, shed) = with_hal()
    tab = sign_in_at("/complaints/{shed.id}", "hal")
    tab.click("Reject point 1")
    tab.type("Your reason on point 1", "It was unsafe.")
    tab.close()
    cast.hal.client.send(Server.account.change_password("a-password", "another-password"))
    again = sign_in_at("/complaints/{shed.id}", "hal", "another-password")
    expect again.is_checked("Reject point 1")
    expect again.value("Your reason on point 1") == "It was unsafe."
  })
}

test "signing out from the home page erases what's unsent on other screens"
    with scenarios, test_tabs {
  play(() => {
    (cast, shed) = about_bea()
    shed.hear(cast.hal, [1, 2, 3].map(reject))
    tab = sign_in_at("/new", "mia")
    begin_the_gate(tab)
    tab.visit("/complaints/{shed.id}")
    tab.click("Appeal point 1")
    tab.type("Why is the finding wrong? Point 1", "It was safe.")
    tab.click("Home")
    expect tab.stored_keys(:unsent).size == 2
    tab.click("Sign out")

    sign_in_by_form(tab, "mia", "a-password")
    expect tab.stored_keys(:unsent).is_empty()
    tab.visit("/new")
    expect tab.value("Title") == "" and tab.value("What went wrong? Point 1") == ""
    tab.visit("/complaints/{shed.id}")
    expect not tab.is_checked("Appeal point 1") and not tab.screen().contains("It was safe.")
  })
}

test "signing out erases a complaint that's still on its way, and is then lost or refused"
    with scenarios, test_tabs {
  set_time_limit(5m)
  play(() => {
    mia = joined("mia")
    for _ in 0..10 { _ = mia.send(Server.filing.file(naming([]))) }  // That's all for today.
    (home, form) = (mia.open_tab("/"), begin_complaint(mia))
    form.set_network(each(:offline, :lost_reply(100), :late_request(3s)))
    form.click("Send complaint")
    form.click("Send it")
    (if each(true, false) { form } else { home }).click("Sign out")
    wait(1m)
    form.set_network(:ok)
    home.visit("/new")
    sign_in_by_form(home, "mia", "a-password")
    expect home.stored_keys(:unsent).is_empty() and home.value("Title") == ""
  })
}

test "whoever signs in after a session has expired isn't shown its unsent complaint"
    with scenarios, test_tabs {
  play(() => {
    _ = (joined("mia"), joined("bo"))
    tab = sign_in_at("/new", "mia")
    begin_the_gate(tab)
    is_left_open = each(false, true)
    if not is_left_open { tab.close() }
    move_clock(24h * 31)
    wait(1m)
    bo = if is_left_open { tab } else { open_tab("/new") }
    sign_in_by_form(bo, "bo", "a-password")
    expect bo.value("Title") == "" and bo.value("What went wrong? Point 1") == ""
    for address in ["/new", "/", "/account"] {
      bo.visit(address)
      expect not bo.screen().contains("The gate") and not bo.screen().contains("It sticks.")
    }

    bo.click("Sign out")
    expect sign_in_at("/new", "mia").value("Title") == "The gate"
  })
}

// ## Any steps
// Mia and Hal share a browser. Each form is on a screen of its own.

table Form  | author: Str | field: Str {
  complaint | "mia"       | "Title"
  reply     | "mia"       | "Your reply on point 1"
  answer    | "mia"       | "Why is the finding wrong? Point 1"
  questions | "hal"       | "Your question on point 1"
  findings  | "hal"       | "Your reason on point 1"
}

type Ending = expiry | new_password | reset_here | disabling

type Step =
  | write(Form)  // in a tab that's then left open
  | close_tabs
  | end_session(Ending)
  | sign_out(is_from_form: Bool, is_offline: Bool)

type Steps = List<Step> where it.size <= 6

test "each form keeps its words for its author alone, until they sign out" (steps: Steps)
    with scenarios, test_tabs {
  set_time_limit(5m)
  compare(steps)
}

test "a form that's written in two tabs is kept, and then erased, in both"
    with scenarios, test_tabs {
  set_time_limit(5m)
  leaving = each(Step.end_session(:expiry), Step.sign_out(is_from_form: true, is_offline: false))
  compare([:write(:answer), :write(:answer), leaving])
}

test "every form's words outlast each way that a session ends" with scenarios, test_tabs {
  set_time_limit(5m)
  ending = each(Ending.expiry, Ending.new_password, Ending.reset_here, Ending.disabling)
  closing: List<Step> = if each(true, false) { [:close_tabs] } else { [] }
  compare(Form.all.flat_map(form => [Step.write(form)] + closing + [Step.end_session(ending)]))
}

test "signing out erases all of one account's words, from any tab, and nobody else's"
    with scenarios, test_tabs {
  set_time_limit(5m)
  forms = if each(true, false) { Form.all.map(it => it) } else { Form.all.reversed() }
  compare(
    forms.map(form => Step.write(form))
      + [Step.sign_out(is_from_form: each(true, false), is_offline: each(true, false))]
  )
}

data Computer {
  addresses: List<Text>,  // of each form
  tabs: List<BrowserTab> = [],
  user: Text? = none,
}

fn Computer.new() -> Computer {
  (cast, shed) = with_hal()
  others = List.filled_by(3, _ => Case(cast.mia, naming([])))
  for other in others { other.take_as(cast.hal) }
  shed.ask(cast.hal, [1])
  others[0].reject_all(cast.hal)
  Computer { addresses: [Text("/new")] + ([shed] + others).map(it => Text("/complaints/{it.id}")) }
}

fn Computer.open_as(edit self, name: Str, address: Str) -> BrowserTab {
  if @user != name { @end_session(:disabling) }
  tab = if @user is none { sign_in_at(address, name) } else { open_tab(address) }
  @user = Text(name)
  @tabs.push(tab)
  tab
}

fn Computer.close_tabs(edit self) {
  while @tabs.pop() is some(tab) { tab.close() }
}

fn Computer.end_session(edit self, ending: Ending) {
  name = @user.take() else return
  match ending {
    :expiry => move_clock(24h * 31)
    :new_password =>
      signed_in(name).send(Server.account.change_password("a-password", "a-password"))
    :reset_here => {
      wait(10m)  // No more than one link is sent in that time.
      since = checkpoint()
      anonymous().send(Server.reset.send_link("{name}@example.com"))
      tab = open_tab("/reset#{mailed_code(name, since)}")
      tab.type("Password", "a-password")
      tab.click("Set password")
      tab.click("Sign in with it")
      tab.close()
    }
    :disabling => {
      admin = signed_in("ann")
      id = id_of(admin, name)
      for is_disabled in [true, false] { admin.send(Server.people.set_disabled(id, is_disabled)) }
    }
  }
}

fn words_in(form: Form) -> Text { "Unsent {form.name}" }

// Opens the part of a form that has its field.
fn unfold(tab: BrowserTab, form: Form) {
  if form is :answer { tab.click("Appeal point 1") }
  if form is :questions and tab.count(css(".asking[open]")) == 0 {
    tab.click("Ask the member before you rule")
  }
}

fn compare(steps: [Step]) {
  play(() => {
    var computer = Computer(), unsent = List<Form>()
    for step in steps {
      match step {
        :write(form) => {
          tab = computer.open_as(form.author, copy computer.addresses[Int(form)])
          unfold(tab, form)
          tab.type(form.field, words_in(form))
          unsent.push(form)
        }
        :close_tabs => computer.close_tabs()
        :end_session(ending) => computer.end_session(ending)
        :sign_out(is_from_form, is_offline) => {
          name = copy computer.user else continue
          tab = if is_from_form and computer.tabs.last() is some(last) {
            last
          } else {
            computer.open_as(name, "/")
          }

          if is_offline { tab.set_network(:offline) }
          tab.click("Sign out")
          tab.set_network(:ok)
          computer.user = none
          unsent.retain(it => it.author != name)
        }
      }
    }

    for reader in ["mia", "hal"] {
      computer.close_tabs()
      tab = computer.open_as(reader, "/")
      stored = tab.stored_keys(:unsent).filter_map(key => tab.stored(:unsent, key)).join(" ")
      for form in Form.all {
        is_due = form.author == reader and unsent.has(form)
        expect stored.contains(words_in(form)) == is_due
        tab.visit(computer.addresses[Int(form)])
        if is_due {
          expect tab.value(form.field) == words_in(form)
        } else {
          expect not tab.screen().contains(words_in(form))
        }
      }
    }
  })
}
