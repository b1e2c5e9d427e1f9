import ./helpers { time_at }
import ./probe { Probe }
import ./sketch { ip }

fn CalmWatch.hear(edit self, hop: Hop, sent: Duration, received: Duration) {
  @note_reply(Reply {
    probe: Probe { destination: ip('z'), flow: 0, hop },
    router: ip('a'),
    missed_at: none,
    sent_at: time_at(sent),
    received_at: time_at(received),
  })
}

test "any reply puts off the calm" {
  var watch = CalmWatch(800ms)
  expect watch.time_until_calm(time_at(0s), risk: 0) is none
  watch.hear(hop: 1, sent: 1s, received: 1s)
  expect watch.time_until_calm(time_at(900ms), risk: 0) == 900ms
  expect watch.time_until_calm(time_at(1799ms), risk: 0) == 1ms
  expect watch.time_until_calm(time_at(1800ms), risk: 0) is none
}

test "the fastest reply so far says which hops are sure to be in time" {
  var watch = CalmWatch(1s)
  expect watch.risk_at(2, 250ms) == 2
  watch.hear(hop: 2, sent: 0s, received: 100ms)
  watch.hear(hop: 1, sent: 1s, received: 1090ms)
  expect watch.risk_at(5, 250ms) == 0 and watch.risk_at(6, 250ms) == 6
}

test "a probe whose reply may be late puts off the calm, but only for nearer ones" {
  var watch = CalmWatch(1s)
  watch.note_sent(6, time_at(1s))
  expect watch.time_until_calm(time_at(1400ms), risk: each(0, 5)) == 600ms
  expect watch.time_until_calm(time_at(1400ms), risk: each(6, 7)) is none
}
