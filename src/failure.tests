import ./table_file

const small = Bounds { objects: 2, fields: 1, roots: 1 }

const careless = table_file.parse("new objects: white\nrescan roots: yes") catch _ {
  panic("bad table")
}

const hiding: List<Step> = [
  :allocate(:program, :root(0), 0),
  :start,
  :scan(0),
  :allocate(:program, :field(0, 0), 1),
]

test "a sweep that frees a reachable object is a failure" {
  failure = Failure.confirm(careless, small, hiding + [:sweep]) else panic("not confirmed")
  expect failure.lost == 1 and failure.path == [:root(0), :field(0, 0)]
}

test "nothing else is" {
  expect Failure.confirm(careless, small, []) is none
  expect Failure.confirm(careless, small, hiding) is none
  expect Failure.confirm(careless, small, hiding + [:write(:program, :field(0, 0), none), :sweep])
    is none
  expect Failure.confirm(careless, small, hiding + [:scan(1), :sweep]) is none
  expect Failure.confirm(careless, Bounds { ..small, objects: 1 }, hiding + [:sweep]) is none
}

test "a path has to start at a root, and follow the references" {
  heap = replay(careless, small, hiding) else panic("refused")
  expect leads_to(heap, [:root(0), :field(0, 0)], 1)
  expect not leads_to(heap, [], 1)
  expect not leads_to(heap, [:root(0)], 1)
  expect not leads_to(heap, [:field(0, 0)], 1)
  expect not leads_to(heap, [:root(0), :root(0)], 0)
  expect not leads_to(heap, [:root(0), :field(0, 0), :field(0, 0)], 1)
}

test "a write that only erases a reference is simplified to nil" {
  no_rescan = Barrier { rows: [], new_color: :black, rescans_roots: false }
  start: List<Step> = [
    :allocate(:program, :root(0), 0),
    :allocate(:program, :field(0, 0), 1),
    :start,
    :write(:program, :root(1), 1),
  ]
  erasure = each(Step.write(:program, :field(0, 0), 0), :allocate(:program, :field(0, 0), 2))
  bounds = Bounds { objects: 3, fields: 1, roots: 2 }
  failure = Failure.confirm(no_rescan, bounds, start + [erasure, :scan(0), :sweep])
    else panic("not confirmed")
  expect failure.simplified().steps
    == start + [:write(:program, :field(0, 0), none), :scan(0), :sweep]
}

// These steps come between a white object A in the root and a sweep that loses one.
fn used(middle: [Step]) -> (Int, Int) {
  roomy = Bounds { objects: 4, fields: 3, roots: 1 }
  steps = [Step.allocate(:program, :root(0), 0)] + middle + [:sweep]
  failure = Failure.confirm(careless, roomy, steps) else panic("not confirmed")
  (failure.objects_used(), failure.fields_used())
}

const hide_b: List<Step> = [:start, :scan(0), :allocate(:program, :field(0, 2), 1)]

test "fields are counted in each object, whichever they are" {
  expect used(hide_b) == (2, 1)
  expect used(hide_b + [:write(:program, :field(1, 0), 0)]) == (2, 1)
  expect used(hide_b + [:write(:program, :field(0, 2), 1)]) == (2, 1)
  expect used(hide_b + [:write(:program, :field(0, 0), none)]) == (2, 2)
  expect used(hide_b + [:write(:program, :field(1, 0), 0), :write(:program, :field(1, 1), 1)])
    == (2, 2)
}

test "a failure that writes no field uses one" {
  no_rescan = Barrier { ..careless, rescans_roots: false }
  steps: List<Step> = [:start, :allocate(:program, :root(0), 1), :sweep]
  failure = Failure.confirm(no_rescan, small, steps) else panic("not confirmed")
  expect failure.objects_used() == 1 and failure.fields_used() == 1
}

test "garbage counts until it's freed, and an object that takes its name starts afresh" {
  garbage: List<Step> = [
    :allocate(:program, :field(0, 2), 3),
    :write(:program, :field(3, 0), none),
    :write(:program, :field(0, 2), none),
  ]
  reuse: List<Step> = [:allocate(:program, :field(1, 0), 3), :write(:program, :field(3, 1), none)]
  cycle: List<Step> = [:start, :scan(0), :sweep]
  expect used(garbage + hide_b) == (3, 1)
  expect used(garbage + cycle + hide_b) == (2, 1)
  expect used(garbage + cycle + hide_b + reuse) == (3, 1)
}
