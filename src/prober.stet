// Sends a round of probes, and repeats the unanswered ones until it's sure that they met silence
// and not a router that had run out of replies.
import addr { Addr }
import tasks
import ./pacing { Pacing }
import ./probe { Answer, Network, Probe }
import ./trace { Trace }

pub data Interrupted {}

// This bounds one destination's tasks. A larger round waits for room.
const max_in_flight = 256

// An unanswered probe is tried again at once for as long as that brings replies, and then in a
// calm.
type Stage = first_try | retry | try_in_calm

// Returns none if the probes that are still unanswered met silence.
table next_stage(stage: Stage, had_reply: Bool, was_calm: Bool) -> Stage? {
  :first_try   | _     | _    => :retry
  _            | true  | _    => :retry
  :try_in_calm | false | true => none
  _            | false | _    => :try_in_calm
}

data Attempt { probe: Probe, sent_at: MonotonicTime? = none, answer: Answer = :silence }

fn sleep(time: Duration) {
  if tasks.sleep(time) is not :woke { fail Interrupted {} }
}

fn send(previous: Attempt, seen: [Addr], timeout: Duration) -> Attempt {
  probe = previous.probe
  while Pacing.take_turn(Pacing.likely_routers(probe.hop, seen), Clock.monotonic()) is some(wait) {
    sleep(wait)
  }

  sent_at = Clock.monotonic()
  :answered(answer) = Network.exchange(probe, timeout) else fail Interrupted {}
  if answer is :reply(router) {
    Pacing.note_reply(probe.hop, router, previous.sent_at, Clock.monotonic())
  }

  Attempt { probe, sent_at, answer }
}

// Sends the probes together, and records their answers in the probes' order.
pub fn extend(edit trace: Trace, probes: [Probe], timeout: Duration) {
  var attempts = probes.map(probe => Attempt { probe }), stage = Stage.first_try
  var seen = trace.routers_by_hop()
  loop {
    while stage is :try_in_calm and Pacing.time_until_calm(Clock.monotonic()) is some(wait) {
      sleep(wait)
    }

    start = Clock.monotonic()
    unanswered = attempts.count(attempt => attempt.answer is :silence)
    tasks.each(edit attempts, max_tasks: max_in_flight, (_, attempt) => {
      if attempt.answer is :silence {
        attempt = send(attempt, seen.get(attempt.probe.hop)?.keys() else [], timeout)
      }
    })

    still_unanswered = attempts.count(attempt => attempt.answer is :silence)
    if still_unanswered == 0 { break }
    for attempt in attempts {
      if attempt.answer is :reply(router) {
        seen.get_or_insert(attempt.probe.hop, Set()).add(router)
      }
    }

    was_calm = Pacing.time_until_calm(start) is none
    stage = next_stage(stage, still_unanswered < unanswered, was_calm) else break
  }

  for attempt in attempts { trace.record(attempt.probe, attempt.answer) }
}
