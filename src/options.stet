// Reads what the user asks for, from the command line and the table that it names.
import cli
import io
import settings
import ./barrier { Barrier, Stacks }
import ./exploring { Method }
import ./layout { FieldCount, Layout, ObjectCount, RootCount, ThreadCount, bits_needed }
import ./table_file

const default_threads = 2

// With threads, a safe barrier's states for 4 objects don't fit in the default memory.
table default_objects(stacks: Stacks) -> ObjectCount {
  :together      => 4
  :one_at_a_time => 3
}

// Looks for an ordering of program writes and marking steps in which a collector frees a reachable
// object. Exits with 0 if the bounds were exhausted, 1 for a failure and 3 if it's unfinished.
pub data Options {
  table: cli.FileOrDash,   // the barrier's table, or - for standard input
  objects: ObjectCount?,   // the most objects that exist at once, 4 by default or 3 with threads
  fields: FieldCount = 2,  // references in each object
  roots: RootCount = 2,    // references that the program holds, or that each thread does
  threads: ThreadCount?,   // threads, 2 by default, if the table has 'stacks: one at a time'
  memory: Text = "1G",     // the most that the search may use, as in 500M
  no_merge: Bool,          // keep states that differ only by naming apart (may need --objects 3)
  proved: Bool,            // use only the proved search, to confirm an EXHAUSTED (far slower)
}

pub Options is cli.Cli { table as "TABLE", memory as "--memory SIZE" }

// Reading a table can take 25 times its size, and --memory doesn't count that. One with a row for
// each kind of write and each mark is under 8K.
const max_table_bytes = 128 << 10

// Why a search can't start.
pub data Refusal { message: Text }

// Returns the barrier to check, the bounds to check it in, and how to search them.
pub fn Options.read(self) -> (Barrier, Layout, Method) {
  memory_bytes = read_memory(self)
  barrier = read_barrier(@table)
  layout = read_layout(self, barrier.stacks)
  (barrier, layout, Method { memory_bytes, merges: not @no_merge, is_proved: @proved })
}

fn read_layout(options: Options, stacks: Stacks) -> Layout {
  threads = read_threads(options, stacks)
  roots = if threads is some(count) { total_roots(count, options.roots) } else { options.roots }
  objects = options.objects else default_objects(stacks)
  bits = bits_needed(objects, options.fields, roots, threads)
  if bits > 64 {
    fail Refusal { message: "these bounds need {bits} bits a state, and the most is 64" }
  }

  Layout { objects, fields: options.fields, roots, threads }
}

fn read_threads(options: Options, stacks: Stacks) -> ThreadCount? {
  if stacks == :one_at_a_time { return options.threads else default_threads }
  if options.threads is not none {
    fail Refusal { message: "--threads needs 'stacks: one at a time' in the table" }
  }

  none
}

fn total_roots(threads: ThreadCount, roots_each: RootCount) -> RootCount {
  total = threads * roots_each
  RootCount.of(total) else {
    shares = "{threads} threads with {roots_each} roots each"
    fail Refusal { message: "{shares} have {total} roots, and the most is 4" }
  }
}

fn read_memory(options: Options) -> Size {
  if settings.SizeBase.binary.parse_size(options.memory) is some(number)
      and Size.of(number) is some(bytes) {
    return bytes
  }

  fail Refusal { message: "--memory needs a size, such as 500M or 4G" }
}

fn read_barrier(table: cli.FileOrDash) -> Barrier {
  contents = io.reader_or_stdin(table.path()).read_all(max_table_bytes) catch e {
    if e.reason is not :too_large { fail Refusal { message: "{e}" } }
    fail Refusal { message: "{table.text()}: a table can be at most {max_table_bytes >> 10}K" }
  }

  text = contents.utf8() else fail Refusal { message: "{table.text()}: it isn't UTF-8" }
  table_file.parse(text) catch e {
    place = if e.line is some(line) { ":{line}" } else { "" }
    fail Refusal { message: "{table.text()}{place}: {e.message}" }
  }
}
