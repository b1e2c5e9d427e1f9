// Sends a round of probes.
import tasks
import ./probe { Answer, Network, Probe }

pub data Timing { timeout: Duration }
pub data Interrupted {}

// This bounds one destination's tasks. A larger round waits for room.
const max_in_flight = 256

fn send(probe: Probe, timing: Timing) -> Answer {
  :answered(answer) = Network.exchange(probe, timing.timeout) else fail Interrupted {}
  answer
}

// Sends the probes together, and returns each with its answer.
pub fn ask(probes: [Probe], timing: Timing) -> List<(Probe, Answer)> {
  tasks.map(probes, max_tasks: max_in_flight, probe => (probe, send(probe, timing)))
}
