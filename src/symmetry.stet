// What it means for two of the model's worlds to differ only by naming, and why that's enough for
// a search to visit just one of them. None of it is built.
part proofs/symmetry

import ./barrier { Barrier, Stack }
import ./heap { Bounds, Name, Slot, Step, Writer }
import ./layout { black, free, gray, nil, white }
import ./model { World, holder_of, index_of, owner, ref_of }

// A new number for each of some things, and the way back.
pub spec data Shuffle { new_numbers: [Int], old_numbers: [Int] }

pub spec fn Shuffle.of(self, number: Int) -> Int { @new_numbers.get(number) else 0 }

pub spec fn Shuffle.back(self, number: Int) -> Int { @old_numbers.get(number) else 0 }

pub spec fn Shuffle.is_of(self, count: Int) -> Bool {
  (every each in 0..count { 0 <= @of(each) < count and @back(@of(each)) == each })
    and (every each in 0..count { 0 <= @back(each) < count and @of(@back(each)) == each })
}

pub spec data Names { objects: Shuffle, roots: Shuffle, threads: Shuffle }

pub spec fn Names.of(self, object: Int) -> Int { @objects.of(object) }

pub spec fn Names.back(self, object: Int) -> Int { @objects.back(object) }

// Nil stays nil, and a thread takes its roots with it.
pub spec fn Names.fit(self, bounds: Bounds) -> Bool {
  @of(nil) == nil
    and @objects.is_of(bounds.objects + 1)
    and @roots.is_of(bounds.roots)
    and @threads.is_of(bounds.thread_count())
    and (bounds.threads is none or every root in 0..bounds.roots {
      owner(@roots.of(root), bounds.roots, bounds.thread_count())
        == @threads.of(owner(root, bounds.roots, bounds.thread_count()))
    })
}

// The fields keep their order.
pub spec fn Names.turn_into(self, a: World, b: World, bounds: Bounds) -> Bool {
  @fit(bounds)
    and a.has_size(bounds)
    and b.has_size(bounds)
    and b.is_marking == a.is_marking
    and b.scanning == @of(a.scanning)
    and b.next_field == a.next_field
    and (every thread in 0..bounds.thread_count() {
      b.is_scanned(@threads.of(thread)) == a.is_scanned(thread)
    })
    and (every object in 0..bounds.objects + 1 { b.color(@of(object)) == a.color(object) })
    and (every root in 0..bounds.roots { b.held(nil, @roots.of(root)) == @of(a.held(nil, root)) })
    and every holder in 1..bounds.objects + 1 {
      every field in 0..bounds.fields { b.held(@of(holder), field) == @of(a.held(holder, field)) }
    }
}

pub spec fn are_alike(a: World, b: World, bounds: Bounds) -> Bool {
  opaque

  any names: Names { names.turn_into(a, b, bounds) }
}

// A new object has the first name that's free, as it does in a search.
pub spec fn is_first_choice(world: World, barrier: Barrier, step: Step) -> Bool {
  world.allows(barrier, step)
    and if step is :allocate(_, _, name) {
      every earlier in 1..name + 1 { world.color(earlier) != free }
    } else {
      true
    }
}

// Until a loss, whatever step one world can take, a renaming of it has one that leaves them alike
// again.
pub proof fn steps_keep_them_alike(
  a: World,
  b: World,
  barrier: Barrier,
  bounds: Bounds,
  step: Step,
) {
  require is_small(bounds), a.is_valid(barrier, bounds), are_alike(a, b, bounds)
  require a.allows(barrier, step), not a.is_doomed(barrier)
  claim can_follow(a.after(barrier, step), b, barrier, bounds)

  prove every names: Names {
    if names.turn_into(a, b, bounds) { can_follow(a.after(barrier, step), b, barrier, bounds) }
  } by {
    follows_step(names, a, b, barrier, bounds, step)
  }
}

pub spec fn can_follow(goal: World, from: World, barrier: Barrier, bounds: Bounds) -> Bool {
  opaque

  any step: Step {
    is_first_choice(from, barrier, step) and are_alike(goal, from.after(barrier, step), bounds)
  }
}

pub proof fn renaming_hides_no_loss(a: World, b: World, barrier: Barrier, bounds: Bounds) {
  require is_small(bounds), a.is_valid(barrier, bounds), are_alike(a, b, bounds)
  claim b.is_valid(barrier, bounds)
  claim if a.is_doomed(barrier) { b.is_doomed(barrier) }

  prove every names: Names {
    if names.turn_into(a, b, bounds) {
      b.is_valid(barrier, bounds) and (b.is_doomed(barrier) or not a.is_doomed(barrier))
    }
  } by {
    keeps_valid(names, a, b, barrier, bounds)
    keeps_reached(names, a, b, barrier, bounds)
    keeps_phase(names, a, b, barrier, bounds)
  }
}

pub spec fn is_small(bounds: Bounds) -> Bool { bounds.objects <= 7 and bounds.roots <= 4 }
