import ./helpers { ip }

fn at(time: Duration) -> MonotonicTime { MonotonicTime.distant_past() + time }

// The reply comes at once.
fn Pacer.reply(edit self, router: Addr, missed_at: MonotonicTime?, now: MonotonicTime) {
  @note_reply(1, router, missed_at, now, now)
}

// The router a has just answered a second try.
fn slowed_pacer() -> Pacer {
  var pacer = Pacer(800ms)
  pacer.reply(ip('a'), at(0s), at(1s))
  pacer
}

test "only probes that may reach a rationing router wait, and they go one at a time" {
  var pacer = slowed_pacer()
  expect pacer.take_turn([ip('b')], at(1s)) is none
  expect pacer.take_turn([ip('b'), ip('a')], at(1040ms)) == 60ms
  expect pacer.take_turn([ip('a')], at(1100ms)) is none
  expect pacer.take_turn([ip('a')], at(1100ms)) == 100ms
}

test "each new miss doubles a router's gap, up to a limit, and a reply shrinks it" {
  var pacer = slowed_pacer()
  for step, gap in [200ms, 400ms, 800ms, 1600ms, 1600ms] {
    pacer.reply(ip('a'), at(2s * (step + 1)), at(2s * (step + 1) + 1s))
    expect pacer.paces[ip('a')].gap == gap
  }

  pacer.reply(ip('a'), none, at(1m))
  expect pacer.paces[ip('a')].gap == 1575ms
}

test "misses from one burst slow a router once, and their replies win the speed back" {
  var pacer = slowed_pacer()
  pacer.reply(ip('a'), at(0s), at(1100ms))
  expect pacer.paces[ip('a')].gap == 96_875us
}

test "a miss only slows a router that had had its whole gap to earn a reply" {
  (missed_at, is_slowed) = each((2050ms, false), (2100ms, true))
  var pacer = slowed_pacer()
  pacer.reply(ip('a'), none, at(2s))

  // A later reply makes no difference.
  pacer.reply(ip('a'), none, at(2200ms))
  pacer.reply(ip('a'), at(missed_at), at(3s))
  expect (pacer.paces[ip('a')].gap > 100ms) == is_slowed
}

test "silence earns spare turns only once the router has a reply to give, and until it gives it" {
  var pacer = slowed_pacer()
  pacer.note_silence([ip('a')], at(1799ms))
  expect pacer.take_turn([ip('a')], at(2s)) is none
  expect pacer.take_turn([ip('a')], at(2s)) == 100ms

  pacer.note_silence([ip('a')], at(1800ms))
  for _ in 0..2 { expect pacer.take_turn([ip('a')], at(2s)) is none }
  expect pacer.take_turn([ip('a')], at(2s)) == 100ms

  pacer.note_silence([ip('a')], at(2s))
  pacer.reply(ip('a'), none, at(2001ms))
  expect pacer.take_turn([ip('a')], at(2001ms)) is not none
}

test "a hop that's new to a destination is paced as the router that last replied there" {
  expect slowed_pacer().likely_routers(1, [], is_repeat: false) == [ip('a')]
  expect slowed_pacer().likely_routers(1, [ip('b')], is_repeat: false).is_empty()
}

test "a repeat waits for a rationing router that another destination has heard beside its own" {
  var pacer = slowed_pacer()
  pacer.note_neighbors(ip('a'), [ip('b')])
  expect pacer.likely_routers(1, [ip('b')], is_repeat: true) == [ip('a')]
  expect pacer.likely_routers(1, [ip('b')], is_repeat: false).is_empty()
  expect pacer.likely_routers(1, [ip('c')], is_repeat: true).is_empty()
}

test "any reply puts off the calm" {
  expect Pacer(1s).time_until_calm(at(0s), risk: 0) is none
  expect slowed_pacer().time_until_calm(at(900ms), risk: 0) == 900ms
  expect slowed_pacer().time_until_calm(at(1799ms), risk: 0) == 1ms
  expect slowed_pacer().time_until_calm(at(1800ms), risk: 0) is none
}

test "the fastest reply so far says which hops are sure to be in time" {
  var pacer = Pacer(1s)
  expect pacer.risk_at(2, 250ms) == 2
  pacer.note_round_trip(2, 100ms)
  pacer.note_round_trip(1, 90ms)
  expect pacer.risk_at(5, 250ms) == 0 and pacer.risk_at(6, 250ms) == 6
}

test "a probe whose reply may be late puts off the calm, but only for nearer ones" {
  var pacer = Pacer(1s)
  pacer.note_sent(6, at(1s))
  expect pacer.time_until_calm(at(1400ms), risk: each(0, 5)) == 600ms
  expect pacer.time_until_calm(at(1400ms), risk: each(6, 7)) is none
}
