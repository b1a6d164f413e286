// The handlers who are eligible for the present stage, and why the others aren't.
import avatar { Avatar }
import calls
import ../../src/assigning { Bench, Candidate }
import ../../src/complaint { Conflict }
import ./layout { Panel }

pub view HandlersPanel(bench: Bench) {
  live decision = calls.deciding_on(bench.assignment)
  live eligible = bench.candidates.filter(it => it.conflict is none)

  <Panel title="Eligible for stage {bench.assignment.stage}">
    if @eligible.is_empty() {
      <p class="alert warning">
        "No handler is eligible. This will wait until an admin appoints another."
      </p>
    }
    <ul class="eligible">
      for candidate in @eligible {
        <EligibleRow
          candidate={candidate}
          has_it={bench.assignment.handler_id == candidate.id}
          may_assign={bench.may_assign}
          on.assign={await Server.assigning.assign(@decision.seen, value)}
        />
      }
    </ul>
    <ul class="barred">
      for candidate in bench.candidates {
        conflict = candidate.conflict else continue
        <li>"{candidate.name} {describe(conflict)}."</li>
      }
    </ul>
  </Panel>
}

view EligibleRow(candidate: Candidate, has_it: Bool, may_assign: Bool, on.assign: Text?) {
  <li class="person">
    <Avatar name={candidate.name}/>
    <span class="name">{candidate.name}</span>
    if has_it { <span class="badge primary">"Has it"</span> }
    if may_assign {
      if has_it {
        <button class="small end" on.click={await on.assign(none)}>"Release"</button>
      } else if candidate.is_me {
        <button class="small primary end" on.click={await on.assign(candidate.id)}>
          "Take it"
        </button>
      } else {
        <button
          class="small end"
          aria-label="Assign to {candidate.name}"
          on.click={await on.assign(candidate.id)}
        >
          "Assign"
        </button>
      }
    }
  </li>
}

table describe(conflict: Conflict) -> Str {
  :is_named   => "is named in it"
  :complained => "made this complaint"
  :has_ruled  => "has already ruled"
}
