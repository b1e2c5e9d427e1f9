// The ranges that tests of whole runs draw their inputs from. Times are in milliseconds.
import ./sketch { every_node }

// How long a rationing router takes to earn a reply: within the usual patience, or longer.
pub type RefillTime = Int where 1 <= it <= 1000
pub type SlowRefillTime = Int where 1000 < it <= 20_000

pub type Burst = Int where 1 <= it <= 12

// With the usual timeout, the longest of these lets no reply in at all, and a long one lets them in
// from the first 12 hops at most.
pub type HopDelay = Int where 1 <= it <= 130
pub type LongHopDelay = Int where 10 <= it <= 130

// A limit on hops, silence, flows or probes that a map is likely to run into.
pub type TightLimit = Int where 1 <= it <= 9

// Which nodes of a random sketch ration: the gateway, some routers, or all that reply.
pub fn rationing_routers() -> Str { each("a", "bdfhk", every_node) }
