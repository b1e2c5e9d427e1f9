import sim
import ./calm { CalmWatch }
import ./pacing { Pacer }
import ./simulator { Budgets, ReplyBudgets, Simulator }
import ./sketch { ip, network }

// Only the first two hops can reply within the timeout.
with Budgets = ReplyBudgets(),
  Network = Simulator { topology: network("a>z", hop_delay_ms: 50) },
  Pacing = Pacer(1s),
  Calm = CalmWatch(1s)

test "a destination's quick reply to a large hop limit doesn't make that hop look near" {
  var trace = Trace(ip('z'))
  extend(edit trace, [trace.probe(0, 1), trace.probe(0, 30)], 250ms)
  expect trace.answer_at(0, 30) == :reply(ip('z')) and Calm.risk_at(3, 250ms) == 3
}

test "probes that go too far are sent last, and recorded in their own order" {
  sim.set_max_delay(0ms)
  var trace = Trace(ip('z'))
  extend(edit trace, [trace.probe(0, 1)], 250ms)
  extend(edit trace, [trace.probe(1, 3), trace.probe(2, 2)], 250ms)
  expect Network.exchange.calls.map(call => call.args.probe.hop) == [1, 2, 3]
  expect trace.answers.keys().map(probe => probe.hop) == [1, 3, 2]
}

test "a probe that has no room isn't sent, and repeats take none" {
  var trace = Trace(ip('z'), 2)

  // No reply can come in so short a time.
  extend(edit trace, [trace.probe(0, 1)], 10ms)
  expect not trace.stopped_early

  extend(edit trace, [trace.probe(2, 1), trace.probe(1, 1)], 250ms)
  expect Network.exchange.calls.map(call => call.args.probe.flow) == [0, 0, 0, 1]
  expect trace.answers.size == 2 and trace.stopped_early
}
