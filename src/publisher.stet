// Tells the other destinations what a map finds, as it's being made.
import ./atlas { Approach, Sharing, find_approaches }
import ./probe { Hop }
import ./trace { Trace }

// What a map has to tell them.
pub unique type Publisher =
  | nothing          // Reuse is turned off.
  | answers          // The map is being revisited. It has made its offers, and nobody waits for it.
  | gates_past(Hop)  // It gives its answers, and offers its gates past this hop.

// Says that the map is done with the hops before `frontier`, and goes on.
pub fn Publisher.advance(edit self, trace: Trace, reused: Approach?, frontier: Hop) {
  match self {
    :gates_past(hop) if frontier > hop => {
      Sharing.publish(trace, :done_before(frontier), find_approaches(trace, reused, hop, frontier))
      self = :gates_past(frontier)
    }
    :gates_past(_) | :answers => Sharing.note_answers(trace)
    :nothing => {}
  }
}

// Says that the map has ended. If it stopped early with work left at a `frontier`, it offers no
// gates past that, and nobody waits for them.
pub fn Publisher.end(take self, trace: Trace, reused: Approach?, frontier: Hop?) {
  match self {
    :gates_past(hop) =>
      Sharing.publish(trace, :ended, find_approaches(trace, reused, hop, frontier))
    :answers => Sharing.note_answers(trace)
    :nothing => {}
  }
}
