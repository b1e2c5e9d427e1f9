// Judges when the whole network is calm. Only then does an unanswered probe show silence, and not a
// router that has run out of replies. All destinations share one CalmWatch.
import ./probe { Hop, Reply }

// Ranks probes by the risk that their replies come after the timeout. It's 0 for those that are
// sure to be in time, and otherwise the hop limit.
pub type Risk = Int where 0 <= it <= 255

pub type CalmWatch {
  patience: Duration,  // the longest that a rationing router is expected to need between replies
  last_reply: MonotonicTime? = none,
  time_per_hop: Duration? = none,  // the least that a router's reply has taken for each of its hops
  last_sent: Map<Risk, MonotonicTime> = Map(),
}

pub shared port Calm = CalmWatch { note_sent, note_reply, risk_at, time_until_calm }

pub fn CalmWatch.new(patience: Duration) -> CalmWatch { CalmWatch { patience } }

fn CalmWatch.note_sent(edit self, risk: Risk, now: MonotonicTime) { @last_sent[risk] = now }

fn CalmWatch.note_reply(edit self, reply: Reply) {
  claim @last_reply == reply.received_at

  @last_reply = reply.received_at

  // The destination may be nearer than the hop limit, so its reply doesn't time a hop.
  if reply.router == reply.probe.destination { return }
  round_trip = reply.received_at - reply.sent_at
  @time_per_hop = min(round_trip / reply.probe.hop, @time_per_hop else round_trip)
}

// A measured reply is never quicker than the network, so a hop that's only just in time has a risk.
fn CalmWatch.risk_at(self, hop: Hop, timeout: Duration) -> Risk {
  if @time_per_hop is some(time) and time * hop <= timeout { 0 } else { hop }
}

// The network is calm once nobody has replied for `patience`, since every rationing router then
// has a reply to give. A late reply is used up though nobody hears it, so a probe also waits that
// long after any riskier one. Returns none if it was calm at `since`, and has been from then on.
fn CalmWatch.time_until_calm(self, since: MonotonicTime, risk: Risk) -> Duration? {
  claim (result is none)
    == ((@last_reply is not some(reply) or since - reply >= @patience)
      and every other, sent in @last_sent { other <= risk or since - sent >= @patience })

  if @time_left_after(@last_reply, since) is some(wait) { return wait }
  for other, sent in @last_sent {
    if other > risk and @time_left_after(sent, since) is some(wait) { return wait }
  }

  none
}

fn CalmWatch.time_left_after(self, last: MonotonicTime?, now: MonotonicTime) -> Duration? {
  quiet = now - (try last)
  if quiet >= @patience { none } else { @patience - quiet }
}
