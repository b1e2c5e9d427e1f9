// Answers probes as the routers of a Topology would, in real time.
import addr { Addr }
import rate_limit { Bucket, BucketLimit }
import tasks
import ./probe { Network, Probe }
import ./topology { Ration, Topology }

// The replies that each rationing router has left, for all destinations together.
pub type ReplyBudgets { buckets: Map<Addr, Bucket> = Map() }

pub shared port Budgets = ReplyBudgets { spend }

pub fn ReplyBudgets.new() -> ReplyBudgets { ReplyBudgets {} }

fn ReplyBudgets.spend(edit self, router: Addr, ration: Ration, now: MonotonicTime) -> Bool {
  limit = BucketLimit { n: 1, per: Duration.from_ms(ration.every_ms), burst: ration.burst }
  @buckets.get_or_insert(router, Bucket.full(limit, now)).try_take(limit, now) is :allowed
}

pub data Simulator { topology: Topology }

// Returns who replies to a probe that's sent now, and how long the reply takes.
fn Simulator.reply(self, probe: Probe) -> (Addr, Duration)? {
  arrival = try @topology.deliver(probe)
  node = arrival.node
  if node.is_silent { return none }
  if node.ration is some(ration) and not Budgets.spend(node.address, ration, Clock.monotonic()) {
    return none
  }

  (node.address, arrival.round_trip)
}

pub Simulator is Network {
  pub fn exchange(self, probe: Probe, timeout: Duration) -> Network.exchange {
    if @reply(probe) is some((router, round_trip)) and round_trip <= timeout {
      if tasks.sleep(round_trip) is :woke { :answered(:reply(router)) } else { :canceled }
    } else {
      if tasks.sleep(timeout) is :woke { :answered(:silence) } else { :canceled }
    }
  }
}
