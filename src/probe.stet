// What is sent into the network, and what comes back.
import addr { Addr }

// A flow label. Routers send probes that have the same label and destination along the same path.
pub type Flow = Size

// A hop limit, which is one byte in an IP header.
pub type Hop = Int where 1 <= it <= 255

pub data Probe { destination: Addr, flow: Flow, hop: Hop }
pub type Answer = reply(Addr) | silence

// A try that was answered. If it was a repeat, `missed_at` is when the try before it was sent.
pub data Reply {
  probe: Probe,
  router: Addr,
  missed_at: MonotonicTime?,
  sent_at: MonotonicTime,
  received_at: MonotonicTime,
}

pub port Network {
  // Sends the probe once. It returns `:silence` if no reply has come when the timeout ends.
  exchange(probe: Probe, timeout: Duration) within forever -> answered(Answer)
}
