import sim
import ./helpers { answer_of }
import ./probe { Answer, Hop }
import ./sketch { ip, network }

with Budgets = ReplyBudgets(),
  Network = Simulator { topology: network("a>B B>c c>z", rationed: "c", every_ms: 500) }

// Returns a probe's answer, and how long it took.
fn timed(hop: Hop, timeout: Duration = 100ms) -> (Answer, Duration) {
  start = Clock.monotonic()
  :answered(answer) = Network.exchange(Probe { destination: ip('z'), flow: 0, hop }, timeout)
    else panic("nothing cancels this test")
  (answer, Clock.monotonic() - start)
}

test "a reply takes its round trip, and silence takes the whole timeout" {
  sim.set_max_delay(0ms)
  expect timed(1) == (answer_of('a'), 2ms)
  expect timed(2) == (:silence, 100ms)
  expect timed(9) == (answer_of('z'), 8ms)
  expect timed(9, timeout: 7ms) == (:silence, 7ms)
}

test "a router that has used its ration says nothing until it earns more, but still forwards" {
  sim.set_max_delay(0ms)
  expect timed(3).0 == answer_of('c')
  expect timed(3).0 == :silence
  expect timed(4).0 == answer_of('z')
  _ = tasks.sleep(400ms)
  expect timed(3).0 == answer_of('c')
}

test "a router answers its whole burst at once, and saves up no more than that" {
  sim.set_max_delay(0ms)
  with Network = Simulator { topology: network("a>z", rationed: "a", every_ms: 500, burst: 3) } {
    for (pause, replies) in [(0s, 3), (1s, 2), (1h, 3)] {
      _ = tasks.sleep(pause)
      expect List.filled_by(5, _ => timed(1).0).count(answer => answer is :reply(..)) == replies
    }
  }
}
