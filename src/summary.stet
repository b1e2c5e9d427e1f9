// Adds up the diagnoses of all the destinations.
import addr { Addr }
import format { Flat }
import ./diagnosis { Diagnosis, Verdict }
import ./fate { Cause }

// One cause's flows, to all the destinations that have this verdict.
pub data CauseTotal { verdict: Verdict, cause: Flat<Cause>, flows: Size, destinations: List<Addr> }

pub data Summary {
  healthy: Size,
  degraded: Size,
  unreachable: Size,
  undecided: Size,
  causes: List<CauseTotal>,
}

// Returns them in the order of the verdicts, and then with the most flows first. The sort is
// stable, so ties stay as they first appeared.
fn cause_totals(diagnoses: [(Addr, Diagnosis)]) -> List<CauseTotal> {
  var totals = Map<(Verdict, Cause), CauseTotal>()
  for (destination, diagnosis) in diagnoses {
    verdict = diagnosis.verdict
    for group in diagnosis.groups {
      unseen = CauseTotal { verdict, cause: group.cause, flows: 0, destinations: [] }
      edit total = totals.get_or_insert((verdict, group.cause.value), unseen)
      total.flows += group.flows.size
      total.destinations.push(destination)
    }
  }

  totals.values().sorted_by(total => (Int(total.verdict), -total.flows))
}

pub fn Summary.new(diagnoses: [(Addr, Diagnosis)]) -> Summary {
  Summary {
    healthy: diagnoses.count(((_, diagnosis)) => diagnosis.verdict is :healthy),
    degraded: diagnoses.count(((_, diagnosis)) => diagnosis.verdict is :degraded),
    unreachable: diagnoses.count(((_, diagnosis)) => diagnosis.verdict is :unreachable),
    undecided: diagnoses.count(((_, diagnosis)) => diagnosis.verdict is :undecided),
    causes: cause_totals(diagnoses),
  }
}
