// Finds out which routers ration their replies, and spaces the probes that may reach them. All
// destinations share one Pacer, as they share the routers.
import addr { Addr }
import ./probe { Hop }

data Pace { gap: Duration, last_turn: MonotonicTime, slowed_at: MonotonicTime }

pub type Pacer {
  patience: Duration,  // the longest that a rationing router is expected to need between replies
  paces: Map<Addr, Pace> = Map(),
  latest_at_hop: Map<Hop, Addr> = Map(),
  last_reply: MonotonicTime? = none,
}

pub shared port Pacing = Pacer { likely_routers, take_turn, note_reply, time_until_calm }

pub fn Pacer.new(patience: Duration) -> Pacer { Pacer { patience } }

// Guesses who will get a probe, given the routers that its destination has seen at that hop.
fn Pacer.likely_routers(self, hop: Hop, seen: [Addr]) -> List<Addr> {
  if seen.is_empty() and @latest_at_hop.get(hop) is some(router) { return [router] }
  seen.filter(router => @paces.has(router))
}

// Returns none if a probe that may reach these routers can go now, or else how long to wait before
// asking again. Turns aren't booked ahead, so a change of pace also applies to those who wait.
fn Pacer.take_turn(edit self, routers: [Addr], now: MonotonicTime) -> Duration? {
  claim (result is none) == every router in routers {
    (old @paces).get(router) is not some(pace) or now - pace.last_turn >= pace.gap
  }

  for router in routers {
    pace = @paces.get(router) else continue
    waited = now - pace.last_turn
    if waited < pace.gap { return pace.gap - waited }
  }

  for router in routers {
    if edit @paces.get(router) is some(pace) { pace.last_turn = now }
  }

  none
}

// A reply to a probe that had gone unanswered shows that the router rations. `missed_at` is when
// the unanswered try was sent. Other replies slowly win the speed back.
fn Pacer.note_reply(
  edit self,
  hop: Hop,
  router: Addr,
  missed_at: MonotonicTime?,
  now: MonotonicTime,
) {
  claim @last_reply == now

  @last_reply = now
  @latest_at_hop[hop] = router
  missed = missed_at else {
    if edit @paces.get(router) is some(pace) { pace.gap -= pace.gap / 32 }
    return
  }

  edit pace =
    @paces.get_or_insert(router, Pace { gap: @patience / 16, last_turn: now, slowed_at: missed })

  // Tries that were sent before the last slowdown say nothing about the new pace. The gap may pass
  // the patience, or the next reply would already shrink it too far for the slowest routers.
  if missed >= pace.slowed_at {
    pace.gap = min(max(pace.gap * 2, 1ms), @patience * 2)
    pace.slowed_at = now
  }
}

// The network is calm once nobody has replied for `patience`, since every rationing router then
// has a reply to give. Returns none if it was calm at `since`, and has been from then on.
fn Pacer.time_until_calm(self, since: MonotonicTime) -> Duration? {
  claim (result is none) == (@last_reply is not some(last) or since - last >= @patience)

  quiet = since - (try @last_reply)
  if quiet >= @patience { none } else { @patience - quiet }
}
