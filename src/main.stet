// barrier-check TABLE [--objects N] [--fields N] [--roots N] [--threads N] [--memory SIZE]
// [--no-merge] [--proved]
import cli
import io
import system
import ./barrier { Barrier }
import ./exploring { explore }
import ./flood/flood
import ./layout { Layout, ObjectCount }
import ./options { Options }
import ./report
import ./search { Verdict }
import ./smaller
import ./state_set { StateSet }
import ./table_file

type Ending = reported(Verdict) | bad_input | output_lost

fn main() -> u8 {
  claim has_code_of_verdict(result)
  claim if ran_out_of_room() { result == 3 or result == 4 }
  claim if table_file.parse failed _ { result == 2 }

  // Once the command line has been read, there's no verdict's exit code without a search.
  claim result == 2 or explore called or cli.read<Options> failed _

  given = cli.read<Options>("barrier-check") catch e { return cli.report(e) }
  (barrier, layout, method) = given.read() catch e { return report_error(:bad_input, e.message) }
  first = explore(barrier, layout, method)
  hint = smaller.find_hint(barrier, layout, method, first)
  io.write_stdout(report.describe(first.outcome, barrier, layout.bounds(), hint)) catch e {
    return report_error(:output_lost, "the report is incomplete: {e.text()}")
  }

  exit_code(:reported(first.outcome.verdict))
}

table exit_code(ending: Ending) -> u8 {
  :reported(:exhausted)     => 0
  :reported(:failure(_))    => 1
  :bad_input                => 2
  :reported(:unfinished(_)) => 3
  :output_lost              => 4
}

fn report_error(ending: Ending, message: Str) -> u8 {
  io.report(exit_code(ending), "barrier-check: {system.unquoted_line(message)}")
}

// The rest of this file isn't built. It has the claims about what a whole run searches and reports,
// which have to be in main's own file, and then the terms that the claims use.

// Every search has the table and the options that were given, and a mistake in the table stops it.
// The first has the bounds that were given too, and any others have smaller ones.
claim before explore(searched, _, _) { last table_file.parse returned read and read == searched }

claim before explore(_, within, method) {
  last cli.read<Options> returned given
    and is_within_asked(within)
    and was_asked_for(within) == (explore never called)
    and options.read_memory returned method.memory_bytes
    and method.merges != given.no_merge
    and method.is_proved == given.proved
}

// Every flood is of this table, within these bounds. With --proved, there's none.
claim before flood.run(machine, _, _) {
  last cli.read<Options> returned given
    and last table_file.parse returned read
    and machine.barrier == read
    and is_within_asked(machine.layout)
    and not given.proved
}

// The report gives the verdict for the bounds that were asked for.
claim before io.write_stdout(text) {
  any explore(_, within, _) returned found {
    was_asked_for(within) and report.announces(text, found.outcome.verdict)
  }
}

// The steps, the count of states and the barrier that it's given are that search's too.
claim before report.describe(outcome, described, bounds, _) {
  any explore(searched, within, _) returned found {
    was_asked_for(within)
      and found.outcome == outcome
      and searched == described
      and bounds == within.bounds()
  }
}

// A search that ran out of room is never passed off as finished.
claim before io.write_stdout(text) {
  if ran_out_of_room() { appears_at(text, "UNFINISHED:", 0) }
}

claim before smaller.try_bounds_used(_, _, _) { not StateSet.add returned :full }

// Smaller bounds are only named for a failure that this table's search found in them.
claim before report.describe(_, _, _, hint) {
  if hint is some(:smaller(named)) {
    last explore(_, within, _) returned found
      and found.outcome.verdict == :failure(named)
      and named.bounds == within.bounds()
      and not was_asked_for(within)
  }
}

// An unfinished report only goes without them once no smaller bounds are worth a search.
claim before report.describe(outcome, _, bounds, hint) {
  if outcome.verdict is :unfinished(_) and hint is not some(:smaller(_)) {
    every objects in 1..=bounds.objects {
      every fields in 1..=bounds.fields { is_ruled_out(objects, fields) }
    }
  }
}

// Once any flood has met a loss, an unfinished report never reads as a safe table's would.
claim before report.describe(outcome, _, _, hint) {
  if outcome.verdict is :unfinished(_) and flood.run returned :loss { hint is not none }
}

// Nor is a failure called likely for any other reason, or in any other report.
claim before report.describe(outcome, _, _, hint) {
  if hint is some(:likely_failure) {
    outcome.verdict is :unfinished(_) and flood.run returned :loss
  }
}

// The exit code gives the verdict for the bounds that were asked for, unless the report was lost.
spec fn has_code_of_verdict(code: u8) -> Bool {
  every explore(_, within, _) returned found {
    if was_asked_for(within) {
      if io.write_stdout returned _ {
        (code == 0) == (found.outcome.verdict is :exhausted)
          and (code == 1) == (found.outcome.verdict is :failure(_))
          and (code == 3) == (found.outcome.verdict is :unfinished(_))
      } else {
        code == 4
      }
    }
  }
}

// This leaves out only the smaller searches that follow a failure which was found with room.
spec fn ran_out_of_room() -> Bool {
  StateSet.add returned :full and smaller.try_bounds_used never called
}

spec fn was_asked_for(layout: Layout) -> Bool {
  last cli.read<Options> returned given
    and last table_file.parse returned read
    and (layout.objects, layout.fields) == (objects_asked_for(given, read), given.fields)
    and has_roots_asked_for(layout)
}

// Only the objects and the fields may be fewer.
spec fn is_within_asked(layout: Layout) -> Bool {
  last cli.read<Options> returned given
    and last table_file.parse returned read
    and layout.objects <= objects_asked_for(given, read)
    and layout.fields <= given.fields
    and has_roots_asked_for(layout)
}

spec fn objects_asked_for(given: Options, barrier: Barrier) -> ObjectCount {
  given.objects else if barrier.stacks is :one_at_a_time { 3 } else { 4 }
}

// There are threads just if the table calls for them, and then each has the roots that were given.
spec fn has_roots_asked_for(layout: Layout) -> Bool {
  last cli.read<Options> returned given
    and last table_file.parse returned read
    and match read.stacks {
      :together => given.threads is none and layout.threads is none and layout.roots == given.roots
      :one_at_a_time => {
        layout.threads is some(threads)
          and threads == (given.threads else 2)
          and layout.roots == threads * given.roots
      }
    }
}

// These bounds were exhausted, or else some that are no larger in either way didn't fit.
spec fn is_ruled_out(objects: Int, fields: Int) -> Bool {
  any explore(_, within, _) returned found {
    match found.outcome.verdict {
      :exhausted => within.objects == objects and within.fields == fields
      :unfinished(_) => within.objects <= objects and within.fields <= fields
      :failure(_) => false
    }
  }
}
