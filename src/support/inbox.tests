// The mail that the server sends, and what it should say. The words are spelled out here, and not
// taken from the code that they check.
import server/scenarios { Checkpoint, becomes_true, checkpoint, last_as_reply, wait }
import ../notices { News }

// `to` is a mailbox at example.com.
pub data Mail { to: Text, subject: Text, text: Text }

pub Mail is Ordered

// Returns every mail that goes to anyone during `step` or the minute after, in sorted order.
pub fn mail_from<E>(step: fn() fails E) -> List<Mail> {
  wait(1m)
  since = checkpoint()
  step()
  wait(1m)
  since.outgoing_calls("MAIL")
    .map(sent => {
      address = sent.text.words().list()[1]
      Mail {
        to: address.strip_suffix("@example.com") else address,
        subject: sent.header("subject"),
        text: if sent.body.contains("/reset#") { a_link } else { copy sent.body },
      }
    })
    .sorted()
}

// This stands for the text of a mail whose link is different every time.
const a_link: Text = "(a link to choose a password)"

// Returns the code in the newest mail to them, which starts with that or with a link that ends in
// it.
pub fn mailed_code(name: Str, since: Checkpoint) -> Text {
  to_them: Text = "MAIL {name.lower_ascii()}@example.com"
  expect becomes_true(20s, () => not since.outgoing_calls(to_them).is_empty())
  line = copy last_as_reply(since.outgoing_calls(to_them)).body.lines()[0]
  Text(line.cut('#').1 else line)
}

// ## What's due

pub fn invitation_to(mailbox: Str) -> Mail {
  Mail { to: mailbox, subject: "You're invited", text: a_link }
}

const alert_subject = "An admin has changed an account"

pub fn alerts_to(mailboxes: [Str], change: Str, person: Str, by: Str = "Ann") -> List<Mail> {
  text: Text = "An admin has {change}.\n\nPerson: {person}\nDone by: {by}\n"
  mailboxes.map(to => Mail { to, subject: alert_subject, text })
}

pub fn notices_to(mailboxes: [Str], id: Str, news: News) -> List<Mail> {
  text: Text = "{words_of(news)}. To read it, sign in:\n\nhttps://app.example/complaints/{id}\n"
  mailboxes.map(to => Mail { to, subject: "{words_of(news)} ({id})", text })
}

table words_of(news: News) -> Str {
  :needs_handler => "A complaint needs a handler"
  :assigned      => "A complaint has been assigned to you"
  :findings      => "There are findings on your complaint"
  :closed        => "Your complaint has its final outcome"
  :questions     => "There are questions about your complaint"
  :replied       => "The member has replied about a complaint"
  :no_reply      => "The time to reply about a complaint has ended"
  :stuck         => "No handler is eligible for a complaint"
}

// ## Telling the kinds apart

pub fn Mail.says(self, news: News) -> Bool { @text.starts_with(words_of(news)) }
pub fn says_stuck(mail: Mail) -> Bool { mail.says(:stuck) }
pub fn is_invitation(mail: Mail) -> Bool { mail.text == a_link }
pub fn is_notice(mail: Mail) -> Bool { mail.text.contains("/complaints/") }
