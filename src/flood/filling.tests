// For tests that fill a whole pool from one state, and so need smaller bounds than a Trial.
import random
import ../barrier { Barrier }
import ../designs { Generated, parse_rows }
import ../layout { Layout, State }
import ../machine { Machine }
import ./packed { closure, object_count, pool_of, walked_state }
import ./pool { Pool }
import ./store { new_crew }

// With a barrier on its roots, the last has more classes than a row has lanes.
pub table Bounds | layout: Layout {
  one            | Layout { objects: 1, fields: 4, roots: 4 }
  pair           | Layout { objects: 2, fields: 2, roots: 2 }
  triple         | Layout { objects: 3, fields: 1, roots: 2 }
  chain          | Layout { objects: 4, fields: 1, roots: 1 }
  many_roots     | Layout { objects: 3, fields: 1, roots: 4 }
}

// Random rows seldom split, or mark much from a root, so they're often replaced by one of these.
pub table Rows | text: Str {
  insertion    | "black | any | white | new"
  deletion     | "object | white | any | old"
  on_roots     | "root | any | white | new"
  paired_root  | "root | white | white, gray, black | old"
}

pub data Design { barrier: Generated, rows: Rows? }

pub fn Design.machine(self, layout: Layout) -> Machine {
  rows = @rows else return Machine.new(@barrier, layout)
  Machine.new(Barrier { ..@barrier, rows: parse_rows(rows.text) }, layout)
}

// Returns a pool that's been filled from a random state, and the states that it should now hold.
pub fn filled_pool(machine: Machine, objects: Int, seed: u64) -> (Pool, List<State>) {
  var rng = random.new(seed), crew = new_crew(2)
  start = walked_state(machine, objects, edit rng)
  var pool = pool_of(machine, objects, [start])
  _ = pool.fill(edit crew)
  (pool, closure(machine, [start], (_, next) => object_count(machine.layout, next) == objects))
}
