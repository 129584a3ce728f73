import ./table_file

const small = Bounds { objects: 3, fields: 1, roots: 2 }

fn collector(rows: Str, new_color: Str = "white", rescans: Str = "yes") -> Barrier {
  table_file.parse("new objects: {new_color}\nrescan roots: {rescans}\n{rows}")
}

// This leaves root 0 -> object 0 (black) -> object 1 (gray) -> object 2 (white).
const chain: List<Step> = [
  :allocate(:root(0), 0),
  :allocate(:field(0, 0), 1),
  :allocate(:field(1, 0), 2),
  :start,
  :scan(0),
]

fn colors_after(barrier: Barrier, steps: [Step], bounds: Bounds = small) -> Text {
  heap = replay(barrier, bounds, steps) else return "refused"
  range_of_names().map(name => Text(heap.objects.get(name)?.color.name else "free")).join(" ")
}

fn range_of_names() -> List<Name> { List.filled_by(small.objects, name => name) }

fn after_chain(rows: Str, steps: List<Step>) -> Text {
  colors_after(collector(rows), chain + steps)
}

test "a barrier marks what its rows say" {
  skip_over: List<Step> = [:write(:field(0, 0), 2)]
  expect after_chain("", skip_over) == "black gray white"
  expect after_chain("black | gray | white | new", skip_over) == "black gray gray"
  expect after_chain("black | gray | white | holder", skip_over) == "gray gray white"
  expect after_chain("gray | white | nil | old", [:write(:field(1, 0), none)]) == "black gray gray"
  expect after_chain("root | nil | white | new", [:write(:root(1), 2)]) == "black gray gray"
  expect after_chain("object | any | any | new", [:write(:root(1), 2)]) == "black gray white"
  expect after_chain("object | any | any | new", [:write(:field(2, 0), 0)]) == "black gray white"
}

test "one row's mark doesn't make another row match" {
  rows = "black | any | white | new\nblack | any | gray | holder"
  expect after_chain(rows, [:write(:field(0, 0), 2)]) == "black gray gray"
}

test "the barrier and the color of new objects apply only during marking" {
  eager = collector("root | any | any | new", new_color: "black")
  expect colors_after(eager, [:allocate(:root(0), 0)]) == "white free free"
  expect colors_after(eager, [:start, :allocate(:root(0), 0)]) == "black free free"
}

test "the sweep waits for the gray objects, and for a rescan if there is one" {
  late: List<Step> = [:start, :allocate(:root(0), 0)]
  expect colors_after(collector("", rescans: "no"), late + [:sweep]) == "free free free"
  expect colors_after(collector("", rescans: "no"), late + [:rescan]) == "refused"
  expect colors_after(collector(""), late + [:sweep]) == "refused"
  expect colors_after(collector(""), late + [:rescan, :sweep]) == "refused"
  expect colors_after(collector(""), late + [:rescan, :scan(0), :sweep]) == "white free free"
}

test "steps that can't happen are refused" {
  expect after_chain("", [:write(:field(1, 0), none), :write(:root(0), 2)]) == "refused"
  expect after_chain("", [:write(:field(1, 0), none), :write(:field(2, 0), 0)]) == "refused"
  step = each(
    Step.allocate(:root(0), 2),
    :allocate(:root(0), 3),
    :write(:root(2), none),
    :write(:field(0, 1), none),
    :start,
    :scan(0),
    :scan(2),
    :scan_field(1, 0),
    :rescan,
    :sweep,
  )
  expect after_chain("", [step]) == "refused"
}

fn after_fields(scan: Str, steps: List<Step>) -> Text {
  start: List<Step> = [:allocate(:root(0), 0), :allocate(:field(0, 1), 1), :start]
  colors_after(collector("scan: {scan}"), start + steps, Bounds { ..small, fields: 2 })
}

test "an object that's scanned by fields turns black first or last" {
  expect after_fields("black first", [:scan_field(0, 0)]) == "black white free"
  expect after_fields("black last", [:scan_field(0, 0)]) == "gray white free"

  scan = each("black first", "black last")
  expect after_fields(scan, [:scan_field(0, 0), :scan_field(0, 1)]) == "black gray free"
  expect after_fields(scan, [:scan(0)]) == "refused"
  expect after_fields(scan, [:scan_field(0, 1)]) == "refused"
  expect after_fields(scan, [:scan_field(0, 0), :scan_field(0, 0)]) == "refused"
  expect after_fields(scan, [:scan_field(0, 0), :sweep]) == "refused"
}
