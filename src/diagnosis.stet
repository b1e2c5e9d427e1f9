// Gives a destination its verdict, from the outcomes of its tested flows.
import format { Flat }
import ./fate { Cause, Outcome }
import ./probe { Flow }

// The summary lists them in this order, so that hosts that are switched off can't bury a fault.
pub type Verdict = healthy | degraded | unreachable | undecided

pub data Group { cause: Flat<Cause>, flows: List<Flow> }

pub data Diagnosis {
  verdict: Verdict,
  flows: Size,
  arrived: Size,
  groups: List<Group>,  // the flows that didn't arrive
}

// A flow that was cut off might have arrived, had it been let go further.
fn is_dropped(outcome: Outcome) -> Bool { outcome is :failed(cause) and cause.fate is not :cut_off }

fn verdict_of(outcomes: [Outcome]) -> Verdict {
  if outcomes.all(outcome => outcome is :arrived) { return :healthy }
  if outcomes.all(outcome => is_dropped(outcome)) { return :unreachable }
  if outcomes.any(outcome => is_dropped(outcome)) { :degraded } else { :undecided }
}

// Returns the largest group first. The sort is stable, so ties go to the lowest label.
fn groups_of(outcomes: [Outcome]) -> List<Group> {
  var by_cause = Map<Cause, List<Flow>>()
  for flow, outcome in outcomes {
    if outcome is :failed(cause) { by_cause.get_or_insert(cause, []).push(flow) }
  }

  var groups = by_cause.map((cause, flows) => Group { cause: Flat(cause), flows })
  groups.sort_with((a, b) => a.flows.size > b.flows.size)
  groups
}

// Each outcome's position is its flow's label.
pub fn Diagnosis.new(outcomes: [Outcome]) -> Diagnosis {
  Diagnosis {
    verdict: verdict_of(outcomes),
    flows: outcomes.size,
    arrived: outcomes.count(outcome => outcome is :arrived),
    groups: groups_of(outcomes),
  }
}
