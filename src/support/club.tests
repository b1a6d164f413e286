// The people for scenes about shared names, and about what admins do to accounts.
import ../roles { Role }
import ./accounts { id_of, invited, signed_in }
import ./cast { Actor }

// The server's first admin and Bea are admins. Hal and two people called Sam Lee are handlers. Mia,
// "sám  lee" and Sam Leeson are members. Each has the address FIELD@example.com.
pub data Club {
  admin: Actor,
  bea: Actor,
  hal: Actor,
  sam1: Actor,
  sam2: Actor,
  sam3: Actor,
  leeson: Actor,
  mia: Actor,
}

pub fn Club.new() -> Club {
  admin = signed_in("admin")
  Club {
    admin: Actor { client: admin, id: id_of(admin, "admin") },
    bea: called("Bea", "bea", :admin),
    hal: called("Hal", "hal", :handler),
    sam1: called("Sam Lee", "sam1", :handler),
    sam2: called("Sam Lee", "sam2", :handler),
    sam3: called("sám  lee", "sam3", :member),
    leeson: called("Sam Leeson", "leeson", :member),
    mia: called("Mia", "mia", :member),
  }
}

pub fn called(full_name: Text, mailbox: Str, role: Role) -> Actor {
  (client, id) = invited(mailbox, role, full_name)
  Actor { client, id }
}
