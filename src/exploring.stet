// Explores one set of bounds, with whichever of the two searches can answer for them.
import cores
import ./barrier { Barrier }
import ./flood/flood
import ./layout { Layout }
import ./machine { Machine }
import ./search { Outcome }
import ./state_set { StateSet }

// How to search, whatever the bounds are.
pub data Method { memory_bytes: Size, merges: Bool, is_proved: Bool }

// A flood can meet a loss that the breadth-first search then has no room to reach.
pub data Exploration { outcome: Outcome, flood_met_loss: Bool }

// The flood is far faster, but the only verdict that it can give is that the bounds are exhausted.
// It has no threads.
pub fn explore(barrier: Barrier, layout: Layout, method: Method) -> Exploration {
  claim if StateSet.add returned :full { result.outcome.verdict is :unfinished(_) }
  claim result.flood_met_loss == (flood.run returned :loss)
  claim if result.outcome.verdict is :failure(found) {
    found.barrier == barrier and found.bounds == layout.bounds()
  }

  // Only the flood's answer is taken on trust, and never with threads or by a method that's proved.
  claim search.is_right(result.outcome.verdict, barrier, layout.bounds())
    or (method.merges
      and not method.is_proved
      and layout.threads is none
      and result.outcome.verdict is :exhausted
      and flood.run returned :safe(_))

  claim before flood.run(machine, memory_bytes, _) {
    machine.barrier == barrier
      and machine.layout == layout
      and layout.threads is none
      and memory_bytes == method.memory_bytes
  }

  claim before search.run(_, _, memory_bytes, merges) {
    memory_bytes == method.memory_bytes and merges == method.merges
  }

  var flood_met_loss = false
  if method.merges and not method.is_proved and layout.threads is none {
    match flood.run(Machine.new(barrier, layout), method.memory_bytes, cores.count()) {
      :safe(states) => {
        return Exploration { outcome: Outcome { verdict: :exhausted, states }, flood_met_loss }
      }
      :loss => flood_met_loss = true
      :no_room => {}
    }
  }

  outcome = search.run(barrier, layout, method.memory_bytes, method.merges)
  Exploration { outcome, flood_met_loss }
}
