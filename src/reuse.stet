// Decides whether a destination may reuse early hops, at first and for as long as the survey runs.
// It may if nothing contradicts them, and enough of its own flows have been sent to check them.
import ./atlas { Approach, Sharing }
import ./planner { new_flows }
import ./prober { Interrupted, extend }
import ./settings { Settings }
import ./trace { Trace }

// Says that an answer so far, this destination's or the owner's, doesn't fit the hops. Such an
// answer stays, so no check can make up for it.
pub fn is_contradicted(approach: Approach, trace: Trace) -> Bool {
  claim if not result {
    not approach.is_contradicted_by(trace) and approach.gate.is_met_by(trace)
  }

  approach.is_contradicted_by(trace) or Sharing.is_contradicted_by_owner(approach.gate)
}

pub type Standing =
  | confirmed
  | lacks_flows(Size)  // This many more have to meet the gate's router.
  | ruled_out

// Says whether the hops may be reused, on what's known now. Later answers can contradict them, or
// show that they are wider and need a larger check.
pub fn standing_of(approach: Approach, trace: Trace, settings: Settings) -> Standing {
  claim result is :ruled_out or approach.gate.is_met_by(trace)

  if is_contradicted(approach, trace) { return :ruled_out }
  needed = settings.stopping.check_size(Sharing.width_of(approach, trace))
  sent = trace.answers.count((probe, _) => probe.hop == approach.gate.hop)
  if sent >= needed { return :confirmed }
  if needed > settings.limits.max_flows { :ruled_out } else { :lacks_flows(needed - sent) }
}

// Sends the flows that the hops lack, and says whether all of them went and met the gate's router.
pub fn run_check(edit trace: Trace, approach: Approach, settings: Settings) -> Bool {
  claim if succeeds and result { approach.gate.is_met_by(trace) }

  match standing_of(approach, trace, settings) {
    :ruled_out => false
    :confirmed => not trace.stopped_early
    :lacks_flows(count) => {
      probes = new_flows(trace, approach.gate.hop, count)
      for probe in probes { trace.check_flows.add(probe.flow) }
      extend(edit trace, probes, settings.timeout)
      not trace.stopped_early and not is_contradicted(approach, trace)
    }
  }
}

// Returns the farthest known gate that this destination's flows all go through too.
pub fn find_reusable(edit trace: Trace, settings: Settings) -> Approach? {
  claim if succeeds and result is some(approach) { approach.gate.is_met_by(trace) }

  candidates = atlas.wait_for_approaches(trace) else fail Interrupted {}
  for approach in take candidates {
    if run_check(edit trace, approach, settings) { return approach }
  }

  none
}
