// The people for scenes about shared names, and about what admins do to accounts.
import calls { Seen }
import ../assigning
import ./accounts { Actor, first_admin }

// Ann and Bea are admins. Hal and two people called Sam Lee are handlers. Mia,
// "sám  lee" and Sam Leeson are members. Each has the address FIELD@example.com.
pub data Club {
  ann: Actor,
  bea: Actor,
  hal: Actor,
  sam1: Actor,
  sam2: Actor,
  sam3: Actor,
  leeson: Actor,
  mia: Actor,
}

pub fn Club.new() -> Club {
  Club {
    ann: first_admin(),
    bea: Actor("Bea", :admin),
    hal: Actor("Hal", :handler),
    sam1: Actor("Sam Lee", :handler, mailbox: "sam1"),
    sam2: Actor("Sam Lee", :handler, mailbox: "sam2"),
    sam3: Actor("sám  lee", :member, mailbox: "sam3"),
    leeson: Actor("Sam Leeson", :member, mailbox: "leeson"),
    mia: Actor("Mia", :member),
  }
}

pub fn take_it(handler: Actor, id: Text) {
  bench = handler.client.send(Server.assigning.bench(id))
  handler.client.send(Server.assigning.assign(Seen.of(bench.assignment), handler.id))
}
