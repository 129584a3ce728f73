// barrier-check TABLE [--objects N] [--fields N] [--roots N] [--threads N] [--memory SIZE]
// [--proved]
import cli
import cores
import io
import settings
import system
import tasks
import ./barrier { Barrier, Stacks }
import ./failure { Failure }
import ./flood/flood
import ./layout { FieldCount, Layout, ObjectCount, RootCount, bits_needed }
import ./machine { Machine }
import ./report { Hint }
import ./search { Outcome, Verdict }
import ./state_set { StateSet }
import ./table_file

type Threads = Int where 1 <= it <= 4

const default_threads = 2

// With threads, a safe barrier's states for 4 objects don't fit in the default memory.
table default_objects(stacks: Stacks) -> ObjectCount {
  :together      => 4
  :one_at_a_time => 3
}

// Looks for an ordering of program writes and marking steps in which a collector frees a reachable
// object. Exits with 0 if the bounds were exhausted, 1 for a failure and 3 if it's unfinished.
data Options {
  table: cli.FileOrDash,   // the barrier's table, or - for standard input
  objects: ObjectCount?,   // the most objects that exist at once, 4 by default or 3 with threads
  fields: FieldCount = 2,  // references in each object
  roots: RootCount = 2,    // references that the program holds, or that each thread does
  threads: Threads?,       // threads, 2 by default, if the table has 'stacks: one at a time'
  memory: Text = "1G",     // the most that the search may use, as in 500M
  no_merge: Bool,          // keep states that differ only by naming apart (may need --objects 3)
  proved: Bool,            // use only the proved search, to confirm an EXHAUSTED (far slower)
}

Options is cli.Cli { table as "TABLE", memory as "--memory SIZE" }

const bad_input: u8 = 2
const output_lost: u8 = 4

// Reading a table can take 25 times its size, and --memory doesn't count that. One with a row for
// each kind of write and each mark is under 8K.
const max_table_bytes = 128 << 10

// How to search, whatever the bounds are.
type Method { memory_bytes: Size, merges: Bool, is_proved: Bool }

// Why a search can't start.
type Refusal { message: Text }

fn main() -> u8 {
  // A search that ran out of room is never passed off as finished, in words or by the exit code.
  // That leaves out only the smaller searches that follow a failure which was found with room.
  claim before try_bounds_used(_, _, _) { not StateSet.add returned :full }
  claim if StateSet.add returned :full and try_bounds_used never called {
    result == 3 or result == 4
  }

  claim before io.write_stdout(text) {
    if StateSet.add returned :full and try_bounds_used never called {
      appears_at(text, "UNFINISHED:", 0)
    }
  }

  // The report and the exit code both give the verdict for the bounds that were asked for.
  claim before io.write_stdout(text) {
    any explore(_, within, _) returned found {
      was_asked_for(within) and report.announces(text, found.verdict)
    }
  }

  claim every explore(_, within, _) returned found {
    if was_asked_for(within) {
      if io.write_stdout returned _ {
        (result == 0) == (found.verdict is :exhausted)
          and (result == 1) == (found.verdict is :failure(_))
          and (result == 3) == (found.verdict is :unfinished(_))
      } else {
        result == 4
      }
    }
  }

  // So do the steps, the count of states and the barrier that the report is given.
  claim before report.describe(outcome, described, bounds, _) {
    any explore(searched, within, _) returned found {
      was_asked_for(within)
        and found == outcome
        and searched == described
        and bounds == within.bounds()
    }
  }

  // Smaller bounds are only named for a failure that this table's search found in them.
  claim before report.describe(_, _, _, hint) {
    if hint is some(:smaller(named)) {
      last explore(_, within, _) returned found
        and found.verdict == :failure(named)
        and named.bounds == within.bounds()
        and not was_asked_for(within)
    }
  }

  // An unfinished report only goes without them once no smaller bounds are worth a search.
  claim before report.describe(outcome, _, bounds, hint) {
    if outcome.verdict is :unfinished(_) and hint is not some(:smaller(_)) {
      every objects in 1..=bounds.objects {
        every fields in 1..=bounds.fields { is_ruled_out(objects, fields) }
      }
    }
  }

  // Once any flood has met a loss, an unfinished report never reads as a safe table's would.
  claim before report.describe(outcome, _, _, hint) {
    if outcome.verdict is :unfinished(_) and flood.run returned :loss { hint is not none }
  }

  // Nor is a failure called likely for any other reason, or in any other report.
  claim before report.describe(outcome, _, _, hint) {
    if hint is some(:likely_failure) {
      outcome.verdict is :unfinished(_) and flood.run returned :loss
    }
  }

  // Once the command line has been read, there's no verdict's exit code without a search.
  claim result == 2 or explore called or cli.read<Options> failed _

  // Every search has the table and the options that were given, and a mistake in the table stops
  // it. The first has the bounds that were given too, and any others have smaller ones.
  claim before explore(searched, _, _) { last table_file.parse returned read and read == searched }

  claim before explore(_, within, method) {
    last cli.read<Options> returned given
      and last table_file.parse returned read
      and was_asked_for(within) == (explore never called)
      and within.objects <= objects_asked_for(given, read)
      and within.fields <= given.fields
      and has_roots_asked_for(within)
      and read_memory returned method.memory_bytes
      and method.merges != given.no_merge
      and method.is_proved == given.proved
  }

  // Every flood is of this table, within these bounds. With --proved, there's none.
  claim before flood.run(machine, _, _) {
    last cli.read<Options> returned given
      and last table_file.parse returned read
      and machine.barrier == read
      and machine.layout.objects <= objects_asked_for(given, read)
      and machine.layout.fields <= given.fields
      and has_roots_asked_for(machine.layout)
      and not given.proved
  }

  claim if table_file.parse failed _ { result == 2 }

  options = cli.read<Options>("barrier-check") catch e { return cli.report(e) }
  (memory_bytes, barrier) = (read_memory(options), read_barrier(options.table)) catch e {
    return report_error(bad_input, e.message)
  }

  layout = read_layout(options, barrier.stacks) catch e {
    return report_error(bad_input, e.message)
  }

  method = Method { memory_bytes, merges: not options.no_merge, is_proved: options.proved }
  outcome = explore(barrier, layout, method)
  hint = match outcome.verdict {
    :failure(shown) => try_bounds_used(shown, layout, method)
    :exhausted => none
    :unfinished(_) => try_smaller(barrier, layout, method, outcome.flood_met_loss)
  }

  io.write_stdout(report.describe(outcome, barrier, layout.bounds(), hint)) catch e {
    return report_error(output_lost, "the report is incomplete: {e.text()}")
  }

  exit_code(outcome.verdict)
}

spec fn was_asked_for(layout: Layout) -> Bool {
  last cli.read<Options> returned given
    and last table_file.parse returned read
    and (layout.objects, layout.fields) == (objects_asked_for(given, read), given.fields)
    and has_roots_asked_for(layout)
}

spec fn objects_asked_for(given: Options, barrier: Barrier) -> ObjectCount {
  given.objects else if barrier.stacks is :one_at_a_time { 3 } else { 4 }
}

// There are threads just if the table calls for them, and then each has the roots that were given.
spec fn has_roots_asked_for(layout: Layout) -> Bool {
  last cli.read<Options> returned given
    and last table_file.parse returned read
    and match read.stacks {
      :together => given.threads is none and layout.threads == 0 and layout.roots == given.roots
      :one_at_a_time => {
        layout.threads == (given.threads else 2) and layout.roots == layout.threads * given.roots
      }
    }
}

// These bounds were exhausted, or else some that are no larger in either way didn't fit.
spec fn is_ruled_out(objects: Int, fields: Int) -> Bool {
  any explore(_, within, _) returned found {
    match found.verdict {
      :exhausted => within.objects == objects and within.fields == fields
      :unfinished(_) => within.objects <= objects and within.fields <= fields
      :failure(_) => false
    }
  }
}

// Looks for a failure in smaller bounds. Once some are unfinished, it only tries fewer fields.
// If it finds none, one is still likely if a flood met a loss, there or in the bounds asked for.
fn try_smaller(barrier: Barrier, asked: Layout, method: Method, asked_met_loss: Bool) -> Hint? {
  claim every explore(_, within, _) returned _ { within != asked }

  // They go in order, and none follows a failure, or an unfinished search with as few fields.
  claim before explore(_, next, _) {
    every explore(_, earlier, _) returned found {
      (earlier.objects, earlier.fields) < (next.objects, next.fields)
        and found.verdict is not :failure(_)
        and (found.verdict is :exhausted or next.fields < earlier.fields)
    }
  }

  // Without a limit the runtime holds on to what one search freed, and the next adds to that. It
  // doesn't enforce the limit on main's task, so this can't stop a search.
  tasks.set_process_memory_limit(method.memory_bytes)

  var met_loss = asked_met_loss, most_fields: Int = asked.fields
  for objects in 1..=asked.objects {
    invariant most_fields <= asked.fields

    for fields in 1..=most_fields {
      layout = Layout { ..asked, objects, fields }
      if layout == asked { continue }
      outcome = explore(barrier, layout, method)
      met_loss = met_loss or outcome.flood_met_loss
      match outcome.verdict {
        :exhausted => {}
        :failure(found) => return :smaller(found)
        :unfinished(_) => {
          most_fields = fields - 1
          break
        }
      }
    }
  }

  if met_loss { :likely_failure } else { none }
}

// Looks for a failure in just the objects and fields that this one uses. If objects are scanned a
// field at a time, it may also need fields that it never writes, so those are added one by one.
fn try_bounds_used(shown: Failure, asked: Layout, method: Method) -> Hint? {
  claim every explore(_, within, _) returned _ { within != asked }

  tasks.set_process_memory_limit(method.memory_bytes)  // for the same reason as in try_smaller

  objects = shown.objects_used()
  for fields in shown.fields_used()..=asked.fields {
    layout = Layout { ..asked, objects, fields }
    if layout == asked { continue }
    if explore(shown.barrier, layout, method).verdict is :failure(found) { return :smaller(found) }
  }

  none
}

// The flood is far faster, but the only verdict that it can give is that the bounds are exhausted.
// It has no threads.
fn explore(barrier: Barrier, layout: Layout, method: Method) -> Outcome {
  claim if StateSet.add returned :full { result.verdict is :unfinished(_) }
  claim result.flood_met_loss == (flood.run returned :loss)
  claim if result.verdict is :failure(found) {
    found.barrier == barrier and found.bounds == layout.bounds()
  }

  // Only the flood's answer is taken on trust, and never with threads or by a method that's proved.
  claim search.is_right(result.verdict, barrier, layout.bounds())
    or (method.merges
      and not method.is_proved
      and layout.threads == 0
      and result.verdict is :exhausted
      and flood.run returned :safe(_))

  claim before flood.run(machine, memory_bytes, _) {
    machine.barrier == barrier
      and machine.layout == layout
      and layout.threads == 0
      and memory_bytes == method.memory_bytes
  }

  claim before search.run(_, _, memory_bytes, merges) {
    memory_bytes == method.memory_bytes and merges == method.merges
  }

  var flood_met_loss = false
  if method.merges and not method.is_proved and layout.threads == 0 {
    match flood.run(Machine.new(barrier, layout), method.memory_bytes, cores.count()) {
      :safe(states) => return Outcome { verdict: :exhausted, states }
      :loss => flood_met_loss = true
      :no_room => {}
    }
  }

  Outcome { ..search.run(barrier, layout, method.memory_bytes, method.merges), flood_met_loss }
}

table exit_code(verdict: Verdict) -> u8 {
  :exhausted     => 0
  :failure(_)    => 1
  :unfinished(_) => 3
}

fn read_layout(options: Options, stacks: Stacks) -> Layout {
  if stacks == :together and options.threads is not none {
    fail Refusal { message: "--threads needs 'stacks: one at a time' in the table" }
  }

  threads = if stacks == :together { 0 } else { options.threads else default_threads }
  total = max(threads, 1) * options.roots
  roots = RootCount.of(total) else {
    shares = "{threads} threads with {options.roots} roots each"
    fail Refusal { message: "{shares} have {total} roots, and the most is 4" }
  }

  objects = options.objects else default_objects(stacks)
  bits = bits_needed(objects, options.fields, roots, threads)
  if bits > 64 {
    fail Refusal { message: "these bounds need {bits} bits a state, and the most is 64" }
  }

  Layout { objects, fields: options.fields, roots, threads }
}

fn read_memory(options: Options) -> Size {
  if settings.SizeBase.binary.parse_size(options.memory) is some(number)
      and Size.of(number) is some(bytes) {
    return bytes
  }

  fail Refusal { message: "--memory needs a size, such as 500M or 4G" }
}

fn read_barrier(table: cli.FileOrDash) -> Barrier {
  contents = io.reader_or_stdin(table.path()).read_all(max_table_bytes) catch e {
    if e.reason is not :too_large { fail Refusal { message: "{e}" } }
    fail Refusal { message: "{table.text()}: a table can be at most {max_table_bytes >> 10}K" }
  }

  text = contents.utf8() else fail Refusal { message: "{table.text()}: it isn't UTF-8" }
  table_file.parse(text) catch e {
    place = if e.line is some(line) { ":{line}" } else { "" }
    fail Refusal { message: "{table.text()}{place}: {e.message}" }
  }
}

fn report_error(code: u8, message: Str) -> u8 {
  io.report(code, "barrier-check: {system.unquoted_line(message)}")
}
