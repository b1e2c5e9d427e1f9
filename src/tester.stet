// Tests one destination's flows, and follows those that don't arrive, a hop at a time.
import addr { Addr }
import ./diagnosis { Diagnosis }
import ./fate { Journey }
import ./limits { Limits }
import ./probe { Flow, Probe }
import ./prober { ask, max_in_flight }

pub type FlowCount = Int where 1 <= it <= 10_000

// A router is only slowed down for when it answers a repeat. If thousands of probes were repeated
// in one pass, it would be flooded long before the next pass could show that.
const batch_size = max_in_flight

// Returns a journey for each flow label, followed to its end.
fn follow_flows(
  destination: Addr,
  count: FlowCount,
  limits: Limits,
  timeout: Duration,
) -> List<Journey> {
  var open: List<Flow> = List.filled_by(count, flow => flow)
  first_probes = open.map(flow => Probe { destination, flow, hop: limits.max_hops })

  // These are meant for the destination, and not for whoever last answered that hop limit.
  expected = Map.of_pairs([(limits.max_hops, Set.of([destination]))])
  var journeys = ask(first_probes, expected, timeout, batch_size).map(first => Journey { first })
  for hop in 1..=limits.max_hops {
    open.retain(flow => journeys[flow].outcome(destination, limits) is none)
    if open.is_empty() { break }
    answers = if hop == limits.max_hops {
      open.map(flow => journeys[flow].first)
    } else {
      ask(open.map(flow => Probe { destination, flow, hop }), Map(), timeout, batch_size)
    }

    for at, flow in open { journeys[flow].followed.push(answers[at]) }
  }

  journeys
}

// Each journey's position is its flow's label.
fn judge(journeys: [Journey], destination: Addr, limits: Limits) -> Diagnosis {
  claim result.flows == journeys.size
  claim result.arrived == journeys.count(journey => journey.was_answered_by(destination))
  claim (result.verdict is :healthy)
    == every journey in journeys { journey.was_answered_by(destination) }

  // A flow that the destination answered is never called failed, and the routers that are blamed
  // for any other are ones that replied to it.
  claim every group in result.groups {
    every flow in group.flows {
      flow < journeys.size
        and not journeys[flow].was_answered_by(destination)
        and every router in group.cause.value.routers {
          journeys[flow].followed.has(:reply(router))
        }
    }
  }

  // Each flow's fate comes from its own journey.
  claim every group in result.groups {
    every flow in group.flows {
      flow < journeys.size
        and journeys[flow].outcome(destination, limits) == :failed(group.cause.value)
    }
  }

  Diagnosis(journeys.map(journey => {
    journey.outcome(destination, limits) else panic("the hop limit ends every journey")
  }))
}

pub fn test_flows(
  destination: Addr,
  count: FlowCount,
  limits: Limits,
  timeout: Duration,
) -> Diagnosis {
  claim if succeeds { result.flows == count }

  judge(follow_flows(destination, count, limits, timeout), destination, limits)
}
