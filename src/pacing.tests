import ./helpers { time_at }
import ./probe { Probe }
import ./sketch { ip }

// The reply comes at once, from the first hop.
fn Pacer.reply(
  edit self,
  router: Addr,
  missed_at: MonotonicTime?,
  now: MonotonicTime,
  neighbors: [Addr] = [],
) {
  probe = Probe { destination: ip('z'), flow: 0, hop: 1 }
  @note_reply(Reply { probe, router, missed_at, sent_at: now, received_at: now }, neighbors)
}

// The router a has just answered a second try.
fn slowed_pacer() -> Pacer {
  var pacer = Pacer(800ms)
  pacer.reply(ip('a'), time_at(0s), time_at(1s))
  pacer
}

test "only probes that may reach a rationing router wait, and they go one at a time" {
  var pacer = slowed_pacer()
  expect pacer.take_turn([ip('b')], time_at(1s)) is none
  expect pacer.take_turn([ip('b'), ip('a')], time_at(1040ms)) == 60ms
  expect pacer.take_turn([ip('a')], time_at(1100ms)) is none
  expect pacer.take_turn([ip('a')], time_at(1100ms)) == 100ms
}

test "each new miss doubles a router's gap, up to a limit, and a reply shrinks it" {
  var pacer = slowed_pacer()
  for step, gap in [200ms, 400ms, 800ms, 1600ms, 1600ms] {
    pacer.reply(ip('a'), time_at(2s * (step + 1)), time_at(2s * (step + 1) + 1s))
    expect pacer.paces[ip('a')].gap == gap
  }

  pacer.reply(ip('a'), none, time_at(1m))
  expect pacer.paces[ip('a')].gap == 1575ms
}

test "misses from one burst slow a router once, and their replies win the speed back" {
  var pacer = slowed_pacer()
  pacer.reply(ip('a'), time_at(0s), time_at(1100ms))
  expect pacer.paces[ip('a')].gap == 96_875us
}

test "a miss only slows a router that had had its whole gap to earn a reply" {
  (missed_at, is_slowed) = each((2050ms, false), (2100ms, true))
  var pacer = slowed_pacer()
  pacer.reply(ip('a'), none, time_at(2s))

  // A later reply makes no difference.
  pacer.reply(ip('a'), none, time_at(2200ms))
  pacer.reply(ip('a'), time_at(missed_at), time_at(3s))
  expect (pacer.paces[ip('a')].gap > 100ms) == is_slowed
}

test "silence earns spare turns only once the router has a reply to give, and until it gives it" {
  var pacer = slowed_pacer()
  pacer.note_silence([ip('a')], time_at(1799ms))
  expect pacer.take_turn([ip('a')], time_at(2s)) is none
  expect pacer.take_turn([ip('a')], time_at(2s)) == 100ms

  pacer.note_silence([ip('a')], time_at(1800ms))
  for _ in 0..2 { expect pacer.take_turn([ip('a')], time_at(2s)) is none }
  expect pacer.take_turn([ip('a')], time_at(2s)) == 100ms

  pacer.note_silence([ip('a')], time_at(2s))
  pacer.reply(ip('a'), none, time_at(2001ms))
  expect pacer.take_turn([ip('a')], time_at(2001ms)) is not none
}

test "a hop that's new to a destination is paced as the router that last replied there" {
  expect slowed_pacer().likely_routers(1, [], is_repeat: false) == [ip('a')]
  expect slowed_pacer().likely_routers(1, [ip('b')], is_repeat: false).is_empty()
}

test "a repeat waits for a rationing router that another destination has heard beside its own" {
  var pacer = slowed_pacer()
  pacer.reply(ip('a'), time_at(2s), time_at(3s), neighbors: [ip('b')])
  pacer.reply(ip('a'), none, time_at(4s), neighbors: [ip('c')])  // Only a repeat's reply counts.
  expect pacer.likely_routers(1, [ip('b')], is_repeat: true) == [ip('a')]
  expect pacer.likely_routers(1, [ip('b')], is_repeat: false).is_empty()
  expect pacer.likely_routers(1, [ip('c')], is_repeat: true).is_empty()
}
