// Finds out which routers ration their replies, and spaces the probes that may reach them. All
// destinations share one Pacer, as they share the routers.
import addr { Addr }
import ./probe { Hop, Reply }

// A router's first gap is a guess, at this fraction of the patience. Three doublings then reach the
// slowest pace that's expected, and a quick router isn't held to anything like it.
const first_gap_divisor = 8

// Each reply takes this fraction off the way down to the gap that last failed. So the way is halved
// in about 22 replies, and speed soon comes back where nothing says that it's risky.
const recovery_divisor = 32

// Each reply takes at least this fraction off the gap, since the one that failed may be out of
// date. A gap that was doubled then needs about 100 replies in all to come back, so few probes are
// wasted on trying the failed one again.
const creep_divisor = 256

data Pace {
  gap: Duration,
  failed_gap: Duration = 0s,  // the gap that last proved too short
  last_turn: MonotonicTime,
  slowed_at: MonotonicTime,
  last_reply: MonotonicTime,
  spare_turns: Size = 0,          // how many probes may go without waiting for the gap
  answered: List<MonotonicTime>,  // when the probes that it replied to were sent, in order
}

fn Pace.new(first: Reply, patience: Duration) -> Pace {
  Pace {
    gap: patience / first_gap_divisor,
    last_turn: first.received_at,
    slowed_at: first.received_at,
    last_reply: first.received_at,
    answered: [first.sent_at],
  }
}

// A miss only shows that the gap is too short if the router had had that long to earn a reply.
// Otherwise a probe that didn't wait its turn took the reply, and no gap would have helped.
fn Pace.is_to_blame(self, missed_at: MonotonicTime, patience: Duration) -> Bool {
  previous = @answered.last_where(sent_at => sent_at <= missed_at) else return false
  missed_at - previous >= min(@gap, patience)
}

// The gap may pass the patience, to leave the slowest routers some room too.
fn Pace.slow_down(edit self, patience: Duration, now: MonotonicTime) {
  @failed_gap = min(@gap, patience)
  @gap = min(max(@gap * 2, 1ms), patience * 2)
  @slowed_at = now
}

// The gap shrinks quickly while it's far above the one that failed, and then only creeps.
fn Pace.speed_up(edit self) {
  @gap -= max((@gap - @failed_gap) / recovery_divisor, @gap / creep_divisor)
}

// A new miss may slow the pace, and other replies slowly win the speed back.
fn Pace.adjust(edit self, reply: Reply, patience: Duration) {
  @last_reply = reply.received_at
  @spare_turns = 0
  @answered.insert(@answered.partition_point(other => other <= reply.sent_at), reply.sent_at)

  // A miss from before the last slowdown says nothing about the new pace.
  if reply.missed_at is some(missed) and missed >= @slowed_at {
    if @is_to_blame(missed, patience) { @slow_down(patience, reply.received_at) }
  } else {
    @speed_up()
  }
}

pub type Pacer {
  patience: Duration,  // the longest that a rationing router is expected to need between replies
  paces: Map<Addr, Pace> = Map(),
  latest_at_hop: Map<Hop, Addr> = Map(),
  rationing_beside: Map<Addr, Addr> = Map(),  // a rationing router that shares a fork with the key
}

pub shared port Pacing = Pacer { likely_routers, take_turn, note_reply, note_silence }

pub fn Pacer.new(patience: Duration) -> Pacer { Pacer { patience } }

// Guesses who will get a probe, given the routers that its destination has seen at that hop. A
// repeat may be for a rationing neighbor of theirs that it has yet to hear. If those didn't wait
// their turn, they would all go together after each calm, and only a burst would get through.
fn Pacer.likely_routers(self, hop: Hop, seen: [Addr], is_repeat: Bool) -> List<Addr> {
  if seen.is_empty() and @latest_at_hop.get(hop) is some(router) {
    return @likely_routers(hop, [router], is_repeat)
  }

  rationing = seen.filter(router => @paces.has(router))
  if not is_repeat or not rationing.is_empty() { return rationing }
  Set.of(seen.filter_map(router => @rationing_beside.get(router))).into_list()
}

// Returns none if a probe that may reach these routers can go now, or else how long to wait before
// asking again. Turns aren't booked ahead, so a change of pace also applies to those who wait.
fn Pacer.take_turn(edit self, routers: [Addr], now: MonotonicTime) -> Duration? {
  claim (result is none) == every router in routers {
    (old @paces).get(router) is not some(pace)
      or pace.spare_turns > 0
      or now - pace.last_turn >= pace.gap
  }

  for router in routers {
    pace = @paces.get(router) else continue
    waited = now - pace.last_turn
    if pace.spare_turns == 0 and waited < pace.gap { return pace.gap - waited }
  }

  for router in routers {
    if edit @paces.get(router) is some(pace) {
      pace.last_turn = now
      pace.spare_turns = max(pace.spare_turns - 1, 0)
    }
  }

  none
}

// A reply to a probe that had gone unanswered shows that the router rations. `neighbors` are the
// routers that the probe's destination has seen at that hop.
fn Pacer.note_reply(edit self, reply: Reply, neighbors: [Addr]) {
  claim @paces.get(reply.router) is not some(pace) or pace.spare_turns == 0

  @latest_at_hop[reply.probe.hop] = reply.router
  if reply.missed_at is not none {
    for neighbor in neighbors { @rationing_beside[neighbor] = reply.router }
  }

  if edit @paces.get(reply.router) is some(pace) {
    pace.adjust(reply, @patience)
  } else if reply.missed_at is not none {
    @paces[reply.router] = Pace(reply, @patience)
  }
}

// A router that had a reply to give, and hasn't given it, wasn't reached by the silent probe. The
// probes that wait may not reach it either, so twice as many go each time, until it replies.
fn Pacer.note_silence(edit self, routers: [Addr], sent_at: MonotonicTime) {
  for router in routers {
    if edit @paces.get(router) is some(pace) and sent_at - pace.last_reply >= @patience {
      pace.spare_turns += 2
    }
  }
}
