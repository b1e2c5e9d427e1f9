// Finds out which routers ration their replies, and spaces the probes that may reach them. All
// destinations share one Pacer, as they share the routers.
import addr { Addr }
import ./probe { Hop }

data Pace {
  gap: Duration,
  failed_gap: Duration = 0s,  // the gap that last proved too short
  last_turn: MonotonicTime,
  slowed_at: MonotonicTime,
  last_reply: MonotonicTime,
  spare_turns: Size = 0,          // how many probes may go without waiting for the gap
  answered: List<MonotonicTime>,  // when the probes that it replied to were sent, in order
}

// A miss only shows that the gap is too short if the router had had that long to earn a reply.
// Otherwise a probe that didn't wait its turn took the reply, and no gap would have helped.
fn Pace.is_to_blame(self, missed_at: MonotonicTime, patience: Duration) -> Bool {
  previous = @answered.last_where(sent_at => sent_at <= missed_at) else return false
  missed_at - previous >= min(@gap, patience)
}

// The gap may pass the patience, to leave the slowest routers some room too.
fn Pace.slow_down(edit self, patience: Duration, now: MonotonicTime) {
  @failed_gap = min(@gap, patience)
  @gap = min(max(@gap * 2, 1ms), patience * 2)
  @slowed_at = now
}

// The gap shrinks quickly while it's far above the one that failed, and then only creeps.
fn Pace.speed_up(edit self) { @gap -= max((@gap - @failed_gap) / 32, @gap / 256) }

// Ranks probes by the risk that their replies come after the timeout. It's 0 for those that are
// sure to be in time, and otherwise the hop limit.
pub type Risk = Int where 0 <= it <= 255

pub type Pacer {
  patience: Duration,  // the longest that a rationing router is expected to need between replies
  paces: Map<Addr, Pace> = Map(),
  latest_at_hop: Map<Hop, Addr> = Map(),
  rationing_beside: Map<Addr, Addr> = Map(),  // a rationing router that shares a fork with the key
  last_reply: MonotonicTime? = none,
  time_per_hop: Duration? = none,  // the least that a router's reply has taken for each of its hops
  last_sent: Map<Risk, MonotonicTime> = Map(),
}

pub shared port Pacing = Pacer {
  likely_routers,
  note_neighbors,
  take_turn,
  note_reply,
  note_silence,
  note_round_trip,
  risk_at,
  note_sent,
  time_until_calm,
}

pub fn Pacer.new(patience: Duration) -> Pacer { Pacer { patience } }

// Guesses who will get a probe, given the routers that its destination has seen at that hop. A
// repeat may be for a rationing neighbor of theirs that it has yet to hear. If those didn't wait
// their turn, they would all go together after each calm, and only a burst would get through.
fn Pacer.likely_routers(self, hop: Hop, seen: [Addr], is_repeat: Bool) -> List<Addr> {
  if seen.is_empty() and @latest_at_hop.get(hop) is some(router) {
    return @likely_routers(hop, [router], is_repeat)
  }

  rationing = seen.filter(router => @paces.has(router))
  if not is_repeat or not rationing.is_empty() { return rationing }
  Set.of(seen.filter_map(router => @rationing_beside.get(router))).into_list()
}

// Notes that a destination has seen these routers at the hop where this one answered a repeat.
fn Pacer.note_neighbors(edit self, rationing: Addr, seen: [Addr]) {
  for router in seen { @rationing_beside[router] = rationing }
}

// Returns none if a probe that may reach these routers can go now, or else how long to wait before
// asking again. Turns aren't booked ahead, so a change of pace also applies to those who wait.
fn Pacer.take_turn(edit self, routers: [Addr], now: MonotonicTime) -> Duration? {
  claim (result is none) == every router in routers {
    (old @paces).get(router) is not some(pace)
      or pace.spare_turns > 0
      or now - pace.last_turn >= pace.gap
  }

  for router in routers {
    pace = @paces.get(router) else continue
    waited = now - pace.last_turn
    if pace.spare_turns == 0 and waited < pace.gap { return pace.gap - waited }
  }

  for router in routers {
    if edit @paces.get(router) is some(pace) {
      pace.last_turn = now
      pace.spare_turns = max(pace.spare_turns - 1, 0)
    }
  }

  none
}

// A reply to a probe that had gone unanswered shows that the router rations. `missed_at` is when
// the unanswered try was sent, and `sent_at` the answered one. Other replies slowly win the speed
// back.
fn Pacer.note_reply(
  edit self,
  hop: Hop,
  router: Addr,
  missed_at: MonotonicTime?,
  sent_at: MonotonicTime,
  now: MonotonicTime,
) {
  claim @last_reply == now
  claim @paces.get(router) is not some(pace) or pace.spare_turns == 0

  @last_reply = now
  @latest_at_hop[hop] = router
  if edit @paces.get(router) is some(pace) {
    pace.last_reply = now
    pace.spare_turns = 0
    pace.answered.insert(pace.answered.partition_point(other => other <= sent_at), sent_at)

    // A miss from before the last slowdown says nothing about the new pace.
    if missed_at is some(missed) and missed >= pace.slowed_at {
      if pace.is_to_blame(missed, @patience) { pace.slow_down(@patience, now) }
    } else {
      pace.speed_up()
    }
  } else if missed_at is not none {
    @paces[router] = Pace {
      gap: @patience / 8,
      last_turn: now,
      slowed_at: now,
      last_reply: now,
      answered: [sent_at],
    }
  }
}

// A router that had a reply to give, and hasn't given it, wasn't reached by the silent probe. The
// probes that wait may not reach it either, so twice as many go each time, until it replies.
fn Pacer.note_silence(edit self, routers: [Addr], sent_at: MonotonicTime) {
  for router in routers {
    if edit @paces.get(router) is some(pace) and sent_at - pace.last_reply >= @patience {
      pace.spare_turns += 2
    }
  }
}

fn Pacer.note_round_trip(edit self, hop: Hop, round_trip: Duration) {
  @time_per_hop = min(round_trip / hop, @time_per_hop else round_trip)
}

// A measured reply is never quicker than the network, so a hop that's only just in time has a risk.
fn Pacer.risk_at(self, hop: Hop, timeout: Duration) -> Risk {
  if @time_per_hop is some(time) and time * hop <= timeout { 0 } else { hop }
}

fn Pacer.note_sent(edit self, risk: Risk, now: MonotonicTime) { @last_sent[risk] = now }

// The network is calm once nobody has replied for `patience`, since every rationing router then
// has a reply to give. A late reply is used up though nobody hears it, so a probe also waits that
// long after any riskier one. Returns none if it was calm at `since`, and has been from then on.
fn Pacer.time_until_calm(self, since: MonotonicTime, risk: Risk) -> Duration? {
  claim (result is none)
    == ((@last_reply is not some(reply) or since - reply >= @patience)
      and every other, sent in @last_sent { other <= risk or since - sent >= @patience })

  if @time_left_after(@last_reply, since) is some(wait) { return wait }
  for other, sent in @last_sent {
    if other > risk and @time_left_after(sent, since) is some(wait) { return wait }
  }

  none
}

fn Pacer.time_left_after(self, last: MonotonicTime?, now: MonotonicTime) -> Duration? {
  quiet = now - (try last)
  if quiet >= @patience { none } else { @patience - quiet }
}
