// Getting an account and signing in, as the page would.
import server/scenarios { Reply, TestClient, anonymous, as_user, checkpoint }
import ../../share/joining { anyone_may_join }
import ../account
import ../people
import ../reset
import ../roles { Role }
import ./inbox { mailed_code }

pub data Actor { client: TestClient, id: Text }

// Has Ann invite someone, and signs them in. Their address is their mailbox's, at example.com.
pub fn Actor.new(name: Str, role: Role, mailbox: Text? = none) -> Actor {
  (own_mailbox, ann, since) = (mailbox else name.lower_ascii(), signed_in("ann"), checkpoint())
  ann.send(Server.people.invite(name, "{own_mailbox}@example.com", role))
  anonymous().send(Server.reset.set_password(mailed_code(own_mailbox, since), "a-password"))
  Actor { client: signed_in(own_mailbox), id: id_of(ann, own_mailbox) }
}

pub fn Actor.set_role(self, person: Actor, role: Role) {
  @client.send(Server.people.set_role(person.id, role))
}

pub fn Actor.set_disabled(self, person: Actor, is_disabled: Bool) {
  @client.send(Server.people.set_disabled(person.id, is_disabled))
}

// That's Ann, whom the settings in `play` add.
pub fn first_admin() -> Actor {
  client = signed_in("ann")
  Actor { client, id: id_of(client, "ann") }
}

// `Server.FILE.NAME(…)` makes the call that the page would. A client's `send` sends it and returns
// the result, or fails as it would on the page. `post_call` returns the whole reply.
pub fn joined(name: Str) -> TestClient {
  if not anyone_may_join { return Actor(name, :member).client }
  since = checkpoint()
  _ = post_join(name, none)
  as_user(name).with_login(post_join(name, mailed_code(name, since)))
}

pub fn post_join(name: Str, code: Text?) -> Reply {
  anonymous().post_call(Server.account.join(name, "{name}@example.com", "a-password", code))
}

pub fn signed_in(name: Str) -> TestClient {
  signing_in = Server.account.sign_in("{name}@example.com", "a-password")
  as_user(name).with_login(anonymous().post_call(signing_in))
}

pub fn id_of(admin: TestClient, name: Str) -> Text {
  everyone = admin.send(Server.people.list())
  copy (everyone.first_where(it => it.email == "{name}@example.com") else panic("not listed")).id
}
