// Gives a destination its verdict, from the outcomes of its tested flows.
import format { Flat }
import ./fate { Cause, Outcome }
import ./probe { Flow }

// The summary lists them in this order, so that hosts that are switched off can't bury a fault.
pub type Verdict = healthy | degraded | unreachable | undecided

pub data Group { cause: Flat<Cause>, flows: List<Flow> }

pub data Diagnosis {
  verdict: Verdict,
  flows: Size,
  arrived: Size,
  groups: List<Group>,  // the flows that didn't arrive
}

// A flow that was cut off might have arrived, had it been let go further.
fn is_dropped(outcome: Outcome) -> Bool { outcome is :failed(cause) and cause.fate is not :cut_off }

fn verdict_of(outcomes: [Outcome]) -> Verdict {
  if outcomes.all(outcome => outcome is :arrived) { return :healthy }
  if outcomes.all(outcome => is_dropped(outcome)) { return :unreachable }
  if outcomes.any(outcome => is_dropped(outcome)) { :degraded } else { :undecided }
}

// Says that the groups hold just the flows that failed, each under its own cause. They have no room
// for one of them twice.
pub spec fn are_grouped(outcomes: [Outcome], groups: [Group]) -> Bool {
  (every group in groups {
    every flow in group.flows {
      flow < outcomes.size and outcomes[flow] == :failed(group.cause.value)
    }
  })
    and (every flow in 0..outcomes.size {
      outcomes[flow] is :arrived or any group in groups { group.flows.has(flow) }
    })
    and groups.sum(group => group.flows.size) == outcomes.count(outcome => outcome is :failed(..))
}

// Returns the largest group first. The sort is stable, so ties go to the lowest label.
fn groups_of(outcomes: [Outcome]) -> List<Group> {
  claim are_grouped(outcomes, result)

  var by_cause = Map<Cause, List<Flow>>()
  for flow, outcome in outcomes {
    invariant every done in 0..flow {
      outcomes[done] is not :failed(cause) or by_cause.get(cause) is some(flows) and flows.has(done)
    }

    invariant every cause, flows in by_cause {
      every done in flows { done < flow and outcomes[done] == :failed(cause) }
    }

    invariant by_cause.values().sum(flows => flows.size)
      == outcomes[..flow].count(done => done is :failed(..))

    if outcome is :failed(cause) { by_cause.get_or_insert(cause, []).push(flow) }
  }

  var groups = by_cause.map((cause, flows) => Group { cause: Flat(cause), flows })
  groups.sort_with((a, b) => a.flows.size > b.flows.size)
  groups
}

// Each outcome's position is its flow's label.
pub fn Diagnosis.new(outcomes: [Outcome]) -> Diagnosis {
  claim result.flows == outcomes.size
  claim result.arrived == outcomes.count(outcome => outcome is :arrived)
  claim result.arrived + result.groups.sum(group => group.flows.size) == result.flows
  claim are_grouped(outcomes, result.groups)

  spec dropped =
    outcomes.count(outcome => outcome is :failed(cause) and cause.fate is :lost | :looping)
  claim match result.verdict {
    :healthy => result.arrived == result.flows
    :unreachable => 0 < dropped == result.flows
    :degraded => 0 < dropped < result.flows
    :undecided => dropped == 0 and result.arrived < result.flows
  }

  Diagnosis {
    verdict: verdict_of(outcomes),
    flows: outcomes.size,
    arrived: outcomes.count(outcome => outcome is :arrived),
    groups: groups_of(outcomes),
  }
}
