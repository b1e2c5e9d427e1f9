// Decides what became of one tested flow, from its own answers alone.
import addr { Addr }
import ./limits { Limits }
import ./probe { Answer }

pub type Fate = lost | looping | cut_off

// Why a flow didn't arrive. A lost flow has the last router that replied, if any did, and a looping
// one has its loop's routers in numeric order.
pub data Cause { fate: Fate, routers: List<Addr> }

pub type Outcome = arrived | failed(Cause)

// What one flow's probes to one destination got.
pub data Journey {
  first: Answer,                // at the largest hop limit
  followed: List<Answer> = [],  // from hop 1 on
}

pub spec fn Journey.was_answered_by(self, address: Addr) -> Bool {
  @first == :reply(address) or any answer in @followed { answer == :reply(address) }
}

// Says that the latest answer is a reply from the router that also gave the one at `start`.
spec fn repeats_at(answers: [Answer], start: Int) -> Bool {
  0 <= start < answers.size - 1
    and answers[start] is :reply(..)
    and answers[start] == answers[answers.size - 1]
}

pub spec fn Journey.has_looped(self) -> Bool {
  any start in 0..@followed.size { repeats_at(@followed, start) }
}

// Says that the first probe met silence, and so did this many of the latest hops.
pub spec fn Journey.has_gone_silent(self, hops: Int) -> Bool {
  @first is :silence
    and 0 <= hops <= @followed.size
    and every at in @followed.size - hops..@followed.size { @followed[at] is :silence }
}

fn routers_in(answers: [Answer]) -> List<Addr> {
  answers.filter_map(answer => if answer is :reply(router) { router } else { none })
}

// Returns the loop's routers, if the latest answer is some router's second reply.
fn closed_loop(answers: [Answer]) -> List<Addr>? {
  latest = try answers.last()
  if latest is :silence { return none }
  start = try answers[..answers.size - 1].find(latest)
  var routers = Set.of(routers_in(answers[start..])).into_list()
  routers.sort_with((a, b) => a.is_before(b))
  routers
}

// A router that answers the first probe shows that the flow goes on past any silence.
fn Journey.is_lost(self, limits: Limits) -> Bool {
  @first is :silence
    and @followed.size >= limits.max_silent
    and @followed.last_items(limits.max_silent).all(answer => answer is :silence)
}

// Returns none if the flow has to be followed one hop further. Ask again after each hop, since it's
// the latest that ends a journey.
pub fn Journey.outcome(self, destination: Addr, limits: Limits) -> Outcome? {
  claim (result is some(:arrived)) == @was_answered_by(destination)
  claim if not @was_answered_by(destination) {
    match result {
      some(:failed(cause)) => match cause.fate {
        :looping => @has_looped()
        :lost => not @has_looped() and @has_gone_silent(limits.max_silent)
        :cut_off => not @has_looped()
          and not @has_gone_silent(limits.max_silent)
          and @followed.size >= limits.max_hops
      }
      else => not @has_looped()
        and not @has_gone_silent(limits.max_silent)
        and @followed.size < limits.max_hops
    }
  }

  // No router is blamed for a flow that it didn't reply to.
  claim if result is some(:failed(cause)) {
    every router in cause.routers { @followed.has(:reply(router)) }
  }

  // A lost flow names the last router that replied, or none if there wasn't one.
  claim if result is some(:failed(cause)) and cause.fate is :lost {
    cause.routers.size <= 1 and every at in 0..@followed.size {
      if @followed[at] is :reply(router)
          and every later in at + 1..@followed.size { @followed[later] is :silence } {
        cause.routers == [router]
      }
    }
  }

  if @first == :reply(destination) or @followed.has(:reply(destination)) { return :arrived }
  if closed_loop(@followed) is some(routers) { return :failed(Cause { fate: :looping, routers }) }
  if @is_lost(limits) {
    return :failed(Cause { fate: :lost, routers: routers_in(@followed).last_items(1) })
  }

  if @followed.size >= limits.max_hops { return :failed(Cause { fate: :cut_off, routers: [] }) }
  none
}
