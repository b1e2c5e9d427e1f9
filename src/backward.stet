// Steering can run into silence, or into a router that its fork's probes missed. Such a flow is
// followed backward until it joins the map. Each silent hop of that is a round that has to wait for
// a calm, so flows that are likely to have far to go are put off, to go together.
import ./overview { Overview }
import ./probe { Probe }
import ./trace { Point }

// The next probe back along a flow that has met nothing but silence, at this many hops.
pub data PutOff { probe: Probe, silent_hops: Int }

pub data Backward { now: List<Probe>, later: List<PutOff> }

pub fn backward_probes(overview: Overview) -> Backward {
  trace = overview.trace
  connected = overview.reachable_from([Point { router: none }])
  var now = List<Probe>(), later = List<PutOff>(), before_stray: Probe? = none
  for probe, answer in trace.answers {
    if probe.hop == 1 or trace.answer_at(probe.flow, probe.hop - 1) is not none { continue }
    earlier = trace.probe(probe.flow, probe.hop - 1)
    if answer is :reply(router) {
      if not connected.has(Point { router }) { before_stray = earlier }
      continue
    }

    var last_hop = probe.hop
    while trace.answer_at(probe.flow, last_hop + 1) is some(:silence) { last_hop += 1 }
    if overview.shadowed.has(last_hop) and trace.answer_at(probe.flow, last_hop + 1) is none {
      later.push(PutOff { probe: earlier, silent_hops: last_hop - probe.hop + 1 })
    } else {
      now.push(earlier)
    }
  }

  // Only the latest stray is followed. A second one could add a probe to a finished fork without
  // adding a branch.
  if now.is_empty() and before_stray is some(probe) { now.push(probe) }
  Backward { now, later }
}
