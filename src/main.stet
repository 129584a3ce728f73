// barrier-check TABLE [--objects N] [--fields N] [--roots N] [--threads N] [--memory SIZE]
// [--proved]
import cli
import io
import settings
import system
import tasks
import ./barrier { Barrier, Stacks }
import ./exploring { Method, explore }
import ./flood/flood
import ./layout { FieldCount, Layout, ObjectCount, RootCount, bits_needed }
import ./machine { Machine }
import ./report { Hint }
import ./search { Outcome, Verdict }
import ./smaller
import ./state_set { StateSet }
import ./table_file

type Threads = Int where 1 <= it <= 4

const default_threads = 2

// With threads, a safe barrier's states for 4 objects don't fit in the default memory.
table default_objects(stacks: Stacks) -> ObjectCount {
  :together      => 4
  :one_at_a_time => 3
}

// Looks for an ordering of program writes and marking steps in which a collector frees a reachable
// object. Exits with 0 if the bounds were exhausted, 1 for a failure and 3 if it's unfinished.
data Options {
  table: cli.FileOrDash,   // the barrier's table, or - for standard input
  objects: ObjectCount?,   // the most objects that exist at once, 4 by default or 3 with threads
  fields: FieldCount = 2,  // references in each object
  roots: RootCount = 2,    // references that the program holds, or that each thread does
  threads: Threads?,       // threads, 2 by default, if the table has 'stacks: one at a time'
  memory: Text = "1G",     // the most that the search may use, as in 500M
  no_merge: Bool,          // keep states that differ only by naming apart (may need --objects 3)
  proved: Bool,            // use only the proved search, to confirm an EXHAUSTED (far slower)
}

Options is cli.Cli { table as "TABLE", memory as "--memory SIZE" }

const bad_input: u8 = 2
const output_lost: u8 = 4

// Reading a table can take 25 times its size, and --memory doesn't count that. One with a row for
// each kind of write and each mark is under 8K.
const max_table_bytes = 128 << 10

// Why a search can't start.
type Refusal { message: Text }

fn main() -> u8 {
  // A search that ran out of room is never passed off as finished, in words or by the exit code.
  // That leaves out only the smaller searches that follow a failure which was found with room.
  claim before smaller.try_bounds_used(_, _, _) { not StateSet.add returned :full }
  claim if StateSet.add returned :full and smaller.try_bounds_used never called {
    result == 3 or result == 4
  }

  claim before io.write_stdout(text) {
    if StateSet.add returned :full and smaller.try_bounds_used never called {
      appears_at(text, "UNFINISHED:", 0)
    }
  }

  // The report and the exit code both give the verdict for the bounds that were asked for.
  claim before io.write_stdout(text) {
    any explore(_, within, _) returned found {
      was_asked_for(within) and report.announces(text, found.outcome.verdict)
    }
  }

  claim every explore(_, within, _) returned found {
    if was_asked_for(within) {
      if io.write_stdout returned _ {
        (result == 0) == (found.outcome.verdict is :exhausted)
          and (result == 1) == (found.outcome.verdict is :failure(_))
          and (result == 3) == (found.outcome.verdict is :unfinished(_))
      } else {
        result == 4
      }
    }
  }

  // So do the steps, the count of states and the barrier that the report is given.
  claim before report.describe(outcome, described, bounds, _) {
    any explore(searched, within, _) returned found {
      was_asked_for(within)
        and found.outcome == outcome
        and searched == described
        and bounds == within.bounds()
    }
  }

  // Smaller bounds are only named for a failure that this table's search found in them.
  claim before report.describe(_, _, _, hint) {
    if hint is some(:smaller(named)) {
      last explore(_, within, _) returned found
        and found.outcome.verdict == :failure(named)
        and named.bounds == within.bounds()
        and not was_asked_for(within)
    }
  }

  // An unfinished report only goes without them once no smaller bounds are worth a search.
  claim before report.describe(outcome, _, bounds, hint) {
    if outcome.verdict is :unfinished(_) and hint is not some(:smaller(_)) {
      every objects in 1..=bounds.objects {
        every fields in 1..=bounds.fields { is_ruled_out(objects, fields) }
      }
    }
  }

  // Once any flood has met a loss, an unfinished report never reads as a safe table's would.
  claim before report.describe(outcome, _, _, hint) {
    if outcome.verdict is :unfinished(_) and flood.run returned :loss { hint is not none }
  }

  // Nor is a failure called likely for any other reason, or in any other report.
  claim before report.describe(outcome, _, _, hint) {
    if hint is some(:likely_failure) {
      outcome.verdict is :unfinished(_) and flood.run returned :loss
    }
  }

  // Once the command line has been read, there's no verdict's exit code without a search.
  claim result == 2 or explore called or cli.read<Options> failed _

  // Every search has the table and the options that were given, and a mistake in the table stops
  // it. The first has the bounds that were given too, and any others have smaller ones.
  claim before explore(searched, _, _) { last table_file.parse returned read and read == searched }

  claim before explore(_, within, method) {
    last cli.read<Options> returned given
      and last table_file.parse returned read
      and was_asked_for(within) == (explore never called)
      and within.objects <= objects_asked_for(given, read)
      and within.fields <= given.fields
      and has_roots_asked_for(within)
      and read_memory returned method.memory_bytes
      and method.merges != given.no_merge
      and method.is_proved == given.proved
  }

  // Every flood is of this table, within these bounds. With --proved, there's none.
  claim before flood.run(machine, _, _) {
    last cli.read<Options> returned given
      and last table_file.parse returned read
      and machine.barrier == read
      and machine.layout.objects <= objects_asked_for(given, read)
      and machine.layout.fields <= given.fields
      and has_roots_asked_for(machine.layout)
      and not given.proved
  }

  claim if table_file.parse failed _ { result == 2 }

  options = cli.read<Options>("barrier-check") catch e { return cli.report(e) }
  (memory_bytes, barrier) = (read_memory(options), read_barrier(options.table)) catch e {
    return report_error(bad_input, e.message)
  }

  layout = read_layout(options, barrier.stacks) catch e {
    return report_error(bad_input, e.message)
  }

  method = Method { memory_bytes, merges: not options.no_merge, is_proved: options.proved }
  first = explore(barrier, layout, method)
  hint = smaller.find_hint(barrier, layout, method, first)
  io.write_stdout(report.describe(first.outcome, barrier, layout.bounds(), hint)) catch e {
    return report_error(output_lost, "the report is incomplete: {e.text()}")
  }

  exit_code(first.outcome.verdict)
}

spec fn was_asked_for(layout: Layout) -> Bool {
  last cli.read<Options> returned given
    and last table_file.parse returned read
    and (layout.objects, layout.fields) == (objects_asked_for(given, read), given.fields)
    and has_roots_asked_for(layout)
}

spec fn objects_asked_for(given: Options, barrier: Barrier) -> ObjectCount {
  given.objects else if barrier.stacks is :one_at_a_time { 3 } else { 4 }
}

// There are threads just if the table calls for them, and then each has the roots that were given.
spec fn has_roots_asked_for(layout: Layout) -> Bool {
  last cli.read<Options> returned given
    and last table_file.parse returned read
    and match read.stacks {
      :together => given.threads is none and layout.threads == 0 and layout.roots == given.roots
      :one_at_a_time => {
        layout.threads == (given.threads else 2) and layout.roots == layout.threads * given.roots
      }
    }
}

// These bounds were exhausted, or else some that are no larger in either way didn't fit.
spec fn is_ruled_out(objects: Int, fields: Int) -> Bool {
  any explore(_, within, _) returned found {
    match found.outcome.verdict {
      :exhausted => within.objects == objects and within.fields == fields
      :unfinished(_) => within.objects <= objects and within.fields <= fields
      :failure(_) => false
    }
  }
}

table exit_code(verdict: Verdict) -> u8 {
  :exhausted     => 0
  :failure(_)    => 1
  :unfinished(_) => 3
}

fn read_layout(options: Options, stacks: Stacks) -> Layout {
  if stacks == :together and options.threads is not none {
    fail Refusal { message: "--threads needs 'stacks: one at a time' in the table" }
  }

  threads = if stacks == :together { 0 } else { options.threads else default_threads }
  total = max(threads, 1) * options.roots
  roots = RootCount.of(total) else {
    shares = "{threads} threads with {options.roots} roots each"
    fail Refusal { message: "{shares} have {total} roots, and the most is 4" }
  }

  objects = options.objects else default_objects(stacks)
  bits = bits_needed(objects, options.fields, roots, threads)
  if bits > 64 {
    fail Refusal { message: "these bounds need {bits} bits a state, and the most is 64" }
  }

  Layout { objects, fields: options.fields, roots, threads }
}

fn read_memory(options: Options) -> Size {
  if settings.SizeBase.binary.parse_size(options.memory) is some(number)
      and Size.of(number) is some(bytes) {
    return bytes
  }

  fail Refusal { message: "--memory needs a size, such as 500M or 4G" }
}

fn read_barrier(table: cli.FileOrDash) -> Barrier {
  contents = io.reader_or_stdin(table.path()).read_all(max_table_bytes) catch e {
    if e.reason is not :too_large { fail Refusal { message: "{e}" } }
    fail Refusal { message: "{table.text()}: a table can be at most {max_table_bytes >> 10}K" }
  }

  text = contents.utf8() else fail Refusal { message: "{table.text()}: it isn't UTF-8" }
  table_file.parse(text) catch e {
    place = if e.line is some(line) { ":{line}" } else { "" }
    fail Refusal { message: "{table.text()}{place}: {e.message}" }
  }
}

fn report_error(code: u8, message: Str) -> u8 {
  io.report(code, "barrier-check: {system.unquoted_line(message)}")
}
