// The people in the scenes.
import time
import server/scenarios { wait }
import ../roles { Role }
import ./accounts { Actor, first_admin }

// Ann and Bea are admins, Hal, Ida and Joe are handlers, and Mia is a member.
pub data Cast { ann: Actor, bea: Actor, hal: Actor, ida: Actor, joe: Actor, mia: Actor }

// A scene that needs fewer handlers or admins can have these start as members.
pub fn Cast.new(bea: Role = :admin, ida: Role = :handler, joe: Role = :handler) -> Cast {
  Cast {
    ann: first_admin(),
    bea: Actor("Bea", bea),
    hal: Actor("Hal", :handler),
    ida: Actor("Ida", ida),
    joe: Actor("Joe", joe),
    mia: Actor("Mia", :member),
  }
}

// A scene starts at 09:00 on 1 March 2027. This waits until the same time on a later day.
pub fn wait_for_march(day: Int) { wait(24h * (day - time.date(Clock.now()).day)) }
