// All that a survey can be told, apart from its destinations.
import ./limits { Limits }
import ./stopping { StoppingTable }
import ./tester { FlowCount }
import ./trace { Count }

pub data Settings {
  stopping: StoppingTable,
  limits: Limits,
  timeout: Duration,
  patience: Duration,
  parallel: Count,
  reuses_hops: Bool,
  max_probes: Count = Int.max_value(),  // for each destination's map
  tested_flows: FlowCount? = none,
}
