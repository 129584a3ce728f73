// The searches in smaller bounds that follow a failure or an unfinished search. They can add a line
// to its report, and never change its verdict.
import tasks
import ./barrier { Barrier }
import ./exploring { Exploration, Method, explore }
import ./failure { Failure }
import ./layout { Layout }
import ./report { Hint }

// The first exploration is that of the bounds that were asked for. It's inline so that the proof
// of main's claims can follow the searches.
pub inline fn find_hint(
  barrier: Barrier,
  asked: Layout,
  method: Method,
  first: Exploration,
) -> Hint? {
  if first.outcome.verdict is :exhausted { return none }

  // Without a limit the runtime holds on to what one search freed, and the next adds to that. It
  // doesn't enforce the limit on main's task, so this can't stop a search.
  tasks.set_process_memory_limit(method.memory_bytes)

  if first.outcome.verdict is :failure(shown) { return try_bounds_used(shown, asked, method) }
  try_smaller(barrier, asked, method, first)
}

// Looks for a failure in just the objects and fields that this one uses. If objects are scanned a
// field at a time, it may also need fields that it never writes, so those are added one by one.
fn try_bounds_used(shown: Failure, asked: Layout, method: Method) -> Hint? {
  claim every explore(_, within, _) returned _ { within != asked }

  objects = shown.objects_used()
  for fields in shown.fields_used()..=asked.fields {
    layout = Layout { ..asked, objects, fields }
    if layout == asked { continue }
    verdict = explore(shown.barrier, layout, method).outcome.verdict
    if verdict is :failure(found) { return :smaller(found) }
  }

  none
}

// Looks for a failure in smaller bounds. Once some are unfinished, it only tries fewer fields.
// If it finds none, one is still likely if a flood met a loss, there or in the first exploration.
fn try_smaller(barrier: Barrier, asked: Layout, method: Method, first: Exploration) -> Hint? {
  claim every explore(_, within, _) returned _ { within != asked }

  // They go in order, and none follows a failure, or an unfinished search with as few fields.
  claim before explore(_, next, _) {
    every explore(_, earlier, _) returned found {
      (earlier.objects, earlier.fields) < (next.objects, next.fields)
        and found.outcome.verdict is not :failure(_)
        and (found.outcome.verdict is :exhausted or next.fields < earlier.fields)
    }
  }

  var met_loss = first.flood_met_loss, most_fields: Int = asked.fields
  for objects in 1..=asked.objects {
    invariant most_fields <= asked.fields

    for fields in 1..=most_fields {
      layout = Layout { ..asked, objects, fields }
      if layout == asked { continue }
      explored = explore(barrier, layout, method)
      met_loss = met_loss or explored.flood_met_loss
      match explored.outcome.verdict {
        :exhausted => {}
        :failure(found) => return :smaller(found)
        :unfinished(_) => {
          most_fields = fields - 1
          break
        }
      }
    }
  }

  if met_loss { :likely_failure } else { none }
}
