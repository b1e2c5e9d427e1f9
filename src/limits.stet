// How far probing may go. The maps and the diagnoses keep to the same limits.
import ./probe { Hop }

pub data Limits {
  max_hops: Hop,
  max_silent: Hop,  // A flow is given up after this many silent hops in a row.
  max_flows: Int,   // Steering stops at a hop once this many flows have been probed there.
}
