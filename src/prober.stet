// Sends a round of probes, and repeats the unanswered ones until it's sure that they met silence
// and not a router that had run out of replies.
import addr { Addr }
import tasks
import ./calm { Calm, Risk }
import ./pacing { Pacing }
import ./probe { Answer, Hop, Network, Probe, Reply }
import ./trace { Trace }

pub data Interrupted {}

// This bounds one destination's tasks. A larger round waits for room.
pub const max_in_flight = 256

// An unanswered probe gets at least this many tries.
const min_tries = 3

// The routers that a destination's probes are likely to reach at each hop.
pub type RoutersByHop = Map<Hop, Set<Addr>>

data Attempt {
  probe: Probe,
  risk: Risk,
  tries: Size = 0,
  sent_at: MonotonicTime? = none,
  answer: Answer? = none,  // none until it has a reply, or is sure to have met silence
}

fn Attempt.is_open(self, risk: Risk) -> Bool { @answer is none and @risk == risk }

fn sleep(time: Duration) {
  if tasks.sleep(time) is not :woke { fail Interrupted {} }
}

// Returns the routers whose turn was taken. Spare turns come as probes time out, so it asks again
// at least that often.
fn wait_for_turn(attempt: Attempt, seen: [Addr], timeout: Duration) -> List<Addr> {
  loop {
    routers = Pacing.likely_routers(attempt.probe.hop, seen, attempt.tries > 0)
    wait = Pacing.take_turn(routers, Clock.monotonic()) else return routers
    sleep(min(wait, timeout))
  }
}

// Says whether a try that has timed out was made in a calm. Another that's still under way may have
// taken the router's reply, so it's given time to end first.
fn was_calm(sent_at: MonotonicTime, risk: Risk, timeout: Duration) -> Bool {
  if Calm.time_until_calm(sent_at, risk) is not none { return false }
  sleep(timeout)
  Calm.time_until_calm(sent_at, risk) is none
}

fn send(previous: Attempt, seen: [Addr], timeout: Duration) -> Attempt {
  probe = previous.probe
  routers = wait_for_turn(previous, seen, timeout)
  sent_at = Clock.monotonic()
  Calm.note_sent(previous.risk, sent_at)
  :answered(answer) = Network.exchange(probe, timeout) else fail Interrupted {}
  if answer is :reply(router) {
    reply = Reply {
      probe,
      router,
      missed_at: previous.sent_at,
      sent_at,
      received_at: Clock.monotonic(),
    }

    Pacing.note_reply(reply, seen)
    Calm.note_reply(reply)
  } else {
    Pacing.note_silence(routers, sent_at)
  }

  tries = previous.tries + 1
  is_settled =
    answer is :reply(..) or (tries >= min_tries and was_calm(sent_at, previous.risk, timeout))
  Attempt { ..previous, tries, sent_at, answer: if is_settled { answer } else { none } }
}

// Makes one try of each open attempt that has this risk.
fn send_all(edit attempts: List<Attempt>, edit seen: RoutersByHop, timeout: Duration, risk: Risk) {
  tasks.each(edit attempts, max_tasks: max_in_flight, (_, attempt) => {
    if attempt.is_open(risk) {
      attempt = send(attempt, seen.get(attempt.probe.hop)?.keys() else [], timeout)
    }
  })

  for attempt in attempts {
    if attempt.answer is some(:reply(router)) {
      seen.get_or_insert(attempt.probe.hop, Set()).add(router)
    }
  }
}

// Repeats probes that went unanswered, until each has a reply or met silence. They are tried again
// at once for as long as that brings replies, and then in a calm.
fn settle(edit attempts: List<Attempt>, edit seen: RoutersByHop, timeout: Duration, risk: Risk) {
  loop {
    replies_before = count_replies(attempts)
    send_all(edit attempts, edit seen, timeout, risk)
    if not attempts.any(attempt => attempt.is_open(risk)) { return }
    if count_replies(attempts) == replies_before {
      while Calm.time_until_calm(Clock.monotonic(), risk) is some(wait) { sleep(wait) }
    }
  }
}

fn count_replies(attempts: [Attempt]) -> Int {
  attempts.count(attempt => attempt.answer is some(:reply(..)))
}

// Sends the probes together, and returns their answers in the probes' order. Those whose replies
// may be late go last, the nearest first, since they could use up the replies that the others need.
// The unanswered ones are repeated `batch_size` at a time.
pub fn ask(
  probes: [Probe],
  take seen: RoutersByHop,
  timeout: Duration,
  batch_size: Int = Int.max_value(),
) -> List<Answer> {
  var attempts = probes.map(probe => Attempt { probe, risk: Calm.risk_at(probe.hop, timeout) })
  risks = Set.of(attempts.map(attempt => attempt.risk))
  for risk in risks.keys().sorted() {
    send_all(edit attempts, edit seen, timeout, risk)
    missed = List.filled_by(attempts.size, at => at).filter(at => attempts[at].is_open(risk))
    for batch in missed.chunks(batch_size) {
      var repeats = batch.map(at => attempts[at])
      settle(edit repeats, edit seen, timeout, risk)
      for index, at in batch { attempts[at] = repeats[index] }
    }
  }

  attempts.map(attempt => attempt.answer else panic("every risk was settled"))
}

// Sends as many of the wanted probes as the trace has room for, and records their answers.
pub fn extend(edit trace: Trace, wanted: [Probe], timeout: Duration) {
  // Nothing is sent past the limit, and all that's sent counts toward it.
  claim before ask(sent, _, _, _) { old trace.answers.size + sent.size <= old trace.max_probes }
  claim ask.calls.size <= 1
  claim if succeeds {
    trace.answers.size == min(old trace.answers.size + wanted.size, trace.max_probes)
      and trace.stopped_early
        == (old trace.stopped_early or old trace.answers.size + wanted.size > trace.max_probes)
  }

  probes = trace.admit(wanted)
  answers = ask(probes, trace.routers_by_hop(), timeout)
  for at, probe in probes { trace.record(probe, answers[at]) }
}
