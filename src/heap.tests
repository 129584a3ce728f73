import ./table_file

const small = Bounds { objects: 3, fields: 1, roots: 2 }

fn collector(rows: Str, new_color: Str = "white", rescans: Str = "yes") -> Barrier {
  table_file.parse("new objects: {new_color}\nrescan roots: {rescans}\n{rows}")
}

// This leaves root 0 -> object 0 (black) -> object 1 (gray) -> object 2 (white).
const chain: List<Step> = [
  :allocate(:program, :root(0), 0),
  :allocate(:program, :field(0, 0), 1),
  :allocate(:program, :field(1, 0), 2),
  :start,
  :scan(0),
]

fn colors_after(barrier: Barrier, steps: [Step], bounds: Bounds = small) -> Text {
  heap = replay(barrier, bounds, steps) else return "refused"
  range_of_names().map(name => Text(heap.objects.get(name)?.color.name else "free")).join(" ")
}

fn range_of_names() -> List<Name> { List.filled_by(small.objects, name => name) }

fn after_chain(rows: Str, steps: List<Step>) -> Text {
  colors_after(collector(rows), chain + steps)
}

test "a barrier marks what its rows say" {
  skip_over: List<Step> = [:write(:program, :field(0, 0), 2)]
  expect after_chain("", skip_over) == "black gray white"
  expect after_chain("black | gray | white | new", skip_over) == "black gray gray"
  expect after_chain("black | gray | white | holder", skip_over) == "gray gray white"
  expect after_chain("gray | white | nil | old", [:write(:program, :field(1, 0), none)])
    == "black gray gray"
  expect after_chain("root | nil | white | new", [:write(:program, :root(1), 2)])
    == "black gray gray"
  expect after_chain("object | any | any | new", [:write(:program, :root(1), 2)])
    == "black gray white"
  expect after_chain("object | any | any | new", [:write(:program, :field(2, 0), 0)])
    == "black gray white"
}

test "one row's mark doesn't make another row match" {
  rows = "black | any | white | new\nblack | any | gray | holder"
  expect after_chain(rows, [:write(:program, :field(0, 0), 2)]) == "black gray gray"
}

test "the barrier and the color of new objects apply only during marking" {
  eager = collector("root | any | any | new", new_color: "black")
  expect colors_after(eager, [:allocate(:program, :root(0), 0)]) == "white free free"
  expect colors_after(eager, [:start, :allocate(:program, :root(0), 0)]) == "black free free"
}

test "the sweep waits for the gray objects, and for a rescan if there is one" {
  late: List<Step> = [:start, :allocate(:program, :root(0), 0)]
  expect colors_after(collector("", rescans: "no"), late + [:sweep]) == "free free free"
  expect colors_after(collector("", rescans: "no"), late + [:rescan]) == "refused"
  expect colors_after(collector(""), late + [:sweep]) == "refused"
  expect colors_after(collector(""), late + [:rescan, :sweep]) == "refused"
  expect colors_after(collector(""), late + [:rescan, :scan(0), :sweep]) == "white free free"
}

test "steps that can't happen are refused" {
  expect after_chain("", [:write(:program, :field(1, 0), none), :write(:program, :root(0), 2)])
    == "refused"
  expect after_chain("", [:write(:program, :field(1, 0), none), :write(:program, :field(2, 0), 0)])
    == "refused"
  step = each(
    Step.allocate(:program, :root(0), 2),
    :allocate(:program, :root(0), 3),
    :write(:program, :root(2), none),
    :write(:program, :field(0, 1), none),
    :start,
    :scan(0),
    :scan(2),
    :scan_field(1, 0),
    :rescan,
    :sweep,
  )
  expect after_chain("", [step]) == "refused"
}

fn after_fields(scan: Str, steps: List<Step>) -> Text {
  start: List<Step> = [
    :allocate(:program, :root(0), 0),
    :allocate(:program, :field(0, 1), 1),
    :start,
  ]
  colors_after(collector("scan: {scan}"), start + steps, Bounds { ..small, fields: 2 })
}

test "an object that's scanned by fields turns black first or last" {
  expect after_fields("black first", [:scan_field(0, 0)]) == "black white free"
  expect after_fields("black last", [:scan_field(0, 0)]) == "gray white free"

  scan = each("black first", "black last")
  expect after_fields(scan, [:scan_field(0, 0), :scan_field(0, 1)]) == "black gray free"
  expect after_fields(scan, [:scan(0)]) == "refused"
  expect after_fields(scan, [:scan_field(0, 1)]) == "refused"
  expect after_fields(scan, [:scan_field(0, 0), :scan_field(0, 0)]) == "refused"
  expect after_fields(scan, [:scan_field(0, 0), :sweep]) == "refused"
}

const threaded = Bounds { objects: 3, fields: 2, roots: 4, threads: 2 }

// Thread 0 holds object 0, and thread 1 holds object 1, which holds object 2.
const apart: List<Step> = [
  :allocate(:program, :root(1), 0),
  :allocate(:program, :root(2), 1),
  :allocate(:program, :field(1, 0), 2),
  :start,
]

fn with_threads(rows: Str, steps: List<Step>) -> Text {
  colors_after(collector("stacks: one at a time\n{rows}"), apart + steps, threaded)
}

test "with threads the start marks nothing, and each stack is scanned once" {
  expect with_threads("", []) == "white white white"
  expect with_threads("", [:scan_stack(0)]) == "gray white white"
  expect with_threads("", [:scan_stack(1), :scan(1)]) == "white black gray"
  expect with_threads("", [:scan_stack(1), :scan(1), :scan_stack(0)]) == "gray black gray"
  expect with_threads("", [:scan_stack(1), :scan_stack(each(-1, 1, 2))]) == "refused"
  expect colors_after(collector(""), [:scan_stack(0)], threaded) == "refused"
  expect after_chain("", [:scan_stack(0)]) == "refused"
}

test "a stack isn't scanned while an object is partly scanned" {
  begun: List<Step> = [:scan_stack(0), :scan_field(0, 0)]
  expect with_threads("scan: black first", begun + [:scan_stack(1)]) == "refused"
  expect with_threads("scan: black first", begun + [:scan_field(0, 1), :scan_stack(1)])
    == "black gray white"
}

test "the rescan and the sweep wait for every stack, and the next cycle scans them again" {
  first: List<Step> = [:scan_stack(0), :scan(0)]
  expect with_threads("", first + [each(Step.rescan, :sweep)]) == "refused"

  both = first + [:scan_stack(1), :scan(1), :scan(2)]
  expect with_threads("", both + [:sweep, :start, :sweep]) == "refused"
  expect with_threads("", both + [:sweep, :start, :scan_stack(1)]) == "white gray white"
}

test "during marking a thread only uses what its own roots reach" {
  expect with_threads("", [:write(:thread(1), :root(3), 2)]) == "white white white"
  expect with_threads("", [:write(:thread(1), :field(2, 1), 1)]) == "white white white"
  step = each(
    Step.write(:program, :root(0), none),
    :write(:thread(2), :root(0), none),
    :write(:thread(0), :root(2), none),
    :write(:thread(1), :root(1), 1),
    :write(:thread(0), :root(0), 2),
    :write(:thread(0), :field(0, 0), 1),
    :write(:thread(0), :field(1, 0), none),
  )
  expect with_threads("", [step]) == "refused"
}

test "outside marking the program writes across all the roots" {
  first: List<Step> = [:allocate(:program, :root(0), 0)]
  expect colors_after(collector(""), first + [:write(:program, :root(3), 0)], threaded)
    == "white free free"
  expect colors_after(collector(""), first + [:write(:thread(0), :root(1), 0)], threaded)
    == "refused"
}

test "a row's stack is the writing thread's" {
  (stack, scanned, colors) = each(
    ("unscanned", 0, "gray white gray"),
    ("unscanned", 1, "white gray white"),
    ("scanned", 0, "gray white white"),
    ("scanned", 1, "white gray gray"),
  )
  steps: List<Step> = [
    :scan_stack(scanned),
    :write(:thread(1), each(Slot.root(3), :field(1, 1)), 2),
  ]
  expect with_threads("root, object | any | any | new | {stack}", steps) == colors
}
