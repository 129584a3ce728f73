// Puts a search's outcome into words.
import unicode
import ./barrier { Barrier }
import ./failure { Failure }
import ./heap { Bounds, Heap, Name, Slot, Step, Writer }
import ./model
import ./search { Outcome, Verdict }

// Whether a report's first word is the one for this verdict.
pub spec fn announces(report: [u8], verdict: Verdict) -> Bool {
  match verdict {
    :failure(_) => appears_at(report, "FAILURE:", 0)
    :exhausted => appears_at(report, "EXHAUSTED:", 0)
    :unfinished(_) => appears_at(report, "UNFINISHED:", 0)
  }
}

// What the other searches add to a verdict.
pub type Hint =
  | smaller(Failure)  // It was found in smaller bounds.
  | likely_failure    // A flood met a loss, which has no steps to replay.

pub fn describe(outcome: Outcome, barrier: Barrier, bounds: Bounds, hint: Hint?) -> Text {
  claim announces(result, outcome.verdict)

  summary = match outcome.verdict {
    :failure(found) => describe_failure(found) + describe_hint(hint, outcome.verdict)
    :exhausted => {
      "EXHAUSTED: no ordering within these bounds frees a reachable object.\n"
        + describe_assumption(barrier)
    }
    :unfinished(safe_steps) => {
      "UNFINISHED: the memory limit was reached, so longer orderings may still fail.\n"
        + "No ordering of up to {safe_steps.with_noun("step", "steps")} frees a reachable object.\n"
        + describe_hint(hint, outcome.verdict)
    }
  }

  "{summary}Bounds: {describe_bounds(bounds)}. States seen: {outcome.states.with_commas()}.\n"
}

fn describe_assumption(barrier: Barrier) -> Text {
  if barrier.chosen_scan is not none { return "" }
  "The table has no 'scan' line, so each object was scanned in one step.\n"
}

fn describe_hint(hint: Hint?, verdict: Verdict) -> Text {
  match hint {
    none => ""
    some(:smaller(found)) => {
      verb = if verdict is :failure(_) { "also fails" } else { "does fail" }
      options = "--objects {found.bounds.objects} --fields {found.bounds.fields}"
      "It {verb} within smaller bounds: run it with {options} to see how.\n"
    }
    some(:likely_failure) => "A failure is likely: run it with a larger --memory to look for it.\n"
  }
}

fn describe_bounds(bounds: Bounds) -> Text {
  objects = bounds.objects.with_noun("object", "objects")
  fields = bounds.fields.with_noun("field", "fields")
  roots = bounds.roots_per_thread().with_noun("root", "roots")
  threads = bounds.threads else return "{objects} with {fields} each, and {roots}"
  "{objects} with {fields} each, and {threads.with_noun("thread", "threads")} with {roots} each"
}

fn describe_failure(failure: Failure) -> Text {
  claim appears_at(result, "FAILURE:", 0)

  var rows: List<List<Text>> = [["", "by", "step", "roots", "objects afterward"]]
  var heap = Heap.empty(failure.bounds)
  for i, step in failure.steps {
    invariant heap.bounds == failure.bounds and heap.is_valid(failure.barrier)
    invariant heap.world() == model.run(failure.barrier, failure.bounds, failure.steps[..i])

    heap.apply(failure.barrier, step)
    (actor, action) = describe_step(step)
    rows.push(["{i + 1}", actor, action, describe_roots(heap), describe_objects(heap)])
  }

  lost = letter(failure.lost)
  route = failure.path.map(slot => describe_slot(slot)).join(" -> ")
  "FAILURE: a reachable object is freed in {failure.steps.size} steps, and no fewer.\n\n"
    + unicode.format_table(rows, [:right])
    + "\nThe sweep freed {lost}, which was reachable by {route} -> {lost}.\n"
}

fn describe_step(step: Step) -> (Text, Text) {
  match step {
    :write(writer, slot, value) =>
      (describe_writer(writer), "{describe_slot(slot)} = {reference(value)}")
    :allocate(writer, slot, name) =>
      (describe_writer(writer), "{describe_slot(slot)} = new {letter(name)}")
    :start => ("collector", "start marking")
    :scan_stack(thread) => ("collector", "scan stack {thread}")
    :scan(name) => ("collector", "scan {letter(name)}")
    :scan_field(name, field) => ("collector", "scan {describe_slot(:field(name, field))}")
    :rescan => ("collector", "rescan roots")
    :sweep => ("collector", "sweep")
  }
}

fn describe_writer(writer: Writer) -> Text {
  match writer {
    :program => "program"
    :thread(thread) => "thread {thread}"
  }
}

// A stack that has been scanned is in brackets.
fn describe_roots(heap: Heap) -> Text {
  var stacks = heap.roots.chunks(heap.bounds.roots_per_thread()).map(held => references(held))
  for thread, is_scanned in heap.scanned {
    if is_scanned { stacks[thread] = "[{stacks[thread]}]" }
  }

  stacks.join(" | ")
}

fn describe_objects(heap: Heap) -> Text {
  var parts = List<Text>()
  for name in heap.objects.keys().sorted() {
    object = heap.objects[name]
    parts.push("{letter(name)}:{object.color.name}({references(object.fields)})")
  }

  parts.join(" ")
}

fn describe_slot(slot: Slot) -> Text {
  match slot {
    :root(root) => "root{root}"
    :field(name, field) => "{letter(name)}.{field}"
  }
}

fn references(held: [Name?]) -> Text { held.map(each => reference(each)).join(",") }

fn reference(held: Name?) -> Text {
  if held is some(name) { letter(name) } else { "nil" }
}

fn letter(name: Name) -> Text { "{Char(u8('A' + name))}" }
