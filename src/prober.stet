// Sends a round of probes, and repeats the unanswered ones until it's sure that they met silence
// and not a router that had run out of replies.
import addr { Addr }
import tasks
import ./pacing { Pacing, Risk }
import ./probe { Answer, Hop, Network, Probe }
import ./trace { Trace }

pub data Interrupted {}

// This bounds one destination's tasks. A larger round waits for room.
const max_in_flight = 256

// An unanswered probe is tried again at once for as long as that brings replies, and then in a
// calm.
type Stage = first_try | retry | try_in_calm

// Returns none if the probes that are still unanswered met silence.
table next_stage(stage: Stage, had_reply: Bool, was_calm: Bool) -> Stage? {
  :first_try   | _     | _    => :retry
  _            | true  | _    => :retry
  :try_in_calm | false | true => none
  _            | false | _    => :try_in_calm
}

data Attempt { probe: Probe, risk: Risk, sent_at: MonotonicTime? = none, answer: Answer = :silence }

fn Attempt.is_open(self, risk: Risk) -> Bool { @answer is :silence and @risk == risk }

fn sleep(time: Duration) {
  if tasks.sleep(time) is not :woke { fail Interrupted {} }
}

// Returns the routers whose turn was taken. Spare turns come as probes time out, so it asks again
// at least that often.
fn wait_for_turn(hop: Hop, seen: [Addr], timeout: Duration) -> List<Addr> {
  loop {
    routers = Pacing.likely_routers(hop, seen)
    wait = Pacing.take_turn(routers, Clock.monotonic()) else return routers
    sleep(min(wait, timeout))
  }
}

fn send(previous: Attempt, seen: [Addr], timeout: Duration) -> Attempt {
  probe = previous.probe
  routers = wait_for_turn(probe.hop, seen, timeout)
  sent_at = Clock.monotonic()
  Pacing.note_sent(previous.risk, sent_at)
  :answered(answer) = Network.exchange(probe, timeout) else fail Interrupted {}
  if answer is :reply(router) {
    now = Clock.monotonic()
    Pacing.note_reply(probe.hop, router, previous.sent_at, now)

    // The destination may be nearer than the hop limit.
    if router != probe.destination { Pacing.note_round_trip(probe.hop, now - sent_at) }
  } else {
    Pacing.note_silence(routers, sent_at)
  }

  Attempt { ..previous, sent_at, answer }
}

// Repeats the probes that have this risk, until each has a reply or met silence.
fn settle(edit attempts: List<Attempt>, trace: Trace, timeout: Duration, risk: Risk) {
  var unanswered = attempts.count(attempt => attempt.is_open(risk))
  var stage = Stage.first_try, seen = trace.routers_by_hop()
  loop {
    while stage is :try_in_calm and Pacing.time_until_calm(Clock.monotonic(), risk) is some(wait) {
      sleep(wait)
    }

    start = Clock.monotonic()
    tasks.each(edit attempts, max_tasks: max_in_flight, (_, attempt) => {
      if attempt.is_open(risk) {
        attempt = send(attempt, seen.get(attempt.probe.hop)?.keys() else [], timeout)
      }
    })

    still_unanswered = attempts.count(attempt => attempt.is_open(risk))
    if still_unanswered == 0 { return }
    for attempt in attempts {
      if attempt.answer is :reply(router) {
        seen.get_or_insert(attempt.probe.hop, Set()).add(router)
      }
    }

    was_calm = Pacing.time_until_calm(start, risk) is none
    stage = next_stage(stage, still_unanswered < unanswered, was_calm) else return
    unanswered = still_unanswered
  }
}

// Sends the probes together, and records their answers in the probes' order. Those whose replies
// may be late go last, the nearest first, since they could use up the replies that the others need.
pub fn extend(edit trace: Trace, probes: [Probe], timeout: Duration) {
  var attempts = probes.map(probe => Attempt { probe, risk: Pacing.risk_at(probe.hop, timeout) })
  risks = Set.of(attempts.map(attempt => attempt.risk))
  for risk in risks.keys().sorted() { settle(edit attempts, trace, timeout, risk) }
  for attempt in attempts { trace.record(attempt.probe, attempt.answer) }
}
