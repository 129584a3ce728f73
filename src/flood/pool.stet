// A layer and the states of it that have been reached, which spread until no step adds any.
import ./layer { Layer }
import ./marking
import ./palette { idle_bit }
import ./row { lanes }
import ./store { Store, Time, Worker }
import ./writing

pub type Pool {
  pub readonly layer: Layer,
  pub readonly store: Store,
  filled_at: Time = 1,
  pub allocated_at: Time = 1,  // The next layer has what the changes before this lead to.
}

// A batch reads about this many words at most, which limits what it can post.
const batch_words = 1 << 17

// A pass takes at least this many batches, so that each can build on those before it.
const fewest_batches = 32

// The layer with no objects begins with the empty heap, and the others with nothing.
pub fn Pool.new(take layer: Layer, edit crew: [Worker]) -> Pool {
  var store = Store.new(layer)
  if layer.objects == 0 {
    store.add_found(edit crew, 1, (known, _, _, edit worker) => {
      known.post_word(0, 0, u32(1) << idle_bit, edit worker.outbox)
    })
  }

  Pool.holding(layer, store)
}

pub fn Pool.holding(take layer: Layer, take store: Store) -> Pool { Pool { layer, store } }

// Whether nothing has been added since it was last filled.
pub fn Pool.is_full(self) -> Bool { @filled_at == @store.now }

// Whether nothing has been added since its allocations were last taken.
pub fn Pool.has_allocated(self) -> Bool { @allocated_at == @store.now }

// Takes every step that keeps the same objects. Returns the time at which it was last filled.
pub fn Pool.fill(edit self, edit crew: [Worker]) -> Time {
  since = @filled_at
  bank_words = @layer.catalog.family_size * @layer.palette.rows * lanes
  most_banks = min(batch_words / bank_words, @layer.writers.size.ceil_div(lanes * fewest_batches))
  batch_size = lanes * max(most_banks, 1).round_up(crew.size)
  batches = @layer.writers.size.ceil_div(batch_size)
  var settled_at = since, written_at = List.filled(batches, since)
  loop {
    @settle(settled_at)
    settled_at = @store.now
    for batch, edit last_time in written_at {
      writers = @layer.writers.chunk_up_to(batch, batch_size)
      stale = replace(edit last_time, @store.now)
      @store.add_found(edit crew, writers.size.ceil_div(lanes), (known, from, to, edit worker) => {
        own = writers[from * lanes..min(to * lanes, writers.size)]
        writing.write_fields(@layer, known, own, stale, edit worker)
      })
    }

    if @store.now == settled_at { return replace(edit @filled_at, settled_at) }
  }
}

fn Pool.settle(edit self, since: Time) {
  @store.extend_changed(since, (graph, edit words, edit spare) => {
    marking.settle(@layer, graph, edit words, edit spare)
  })
}

// Adds what `find` posts for each graph of another pool that has changed.
pub inline fn Pool.add_from_graphs(
  edit self,
  source: Pool,
  since: Time,
  edit crew: [Worker],
  find: pure fn(Layer, Store, Int, edit Worker),
) {
  batches = max(@layer.objects * @layer.total_words / batch_words, fewest_batches)
  graphs = source.layer.catalog.size()
  for batch in 0..batches {
    first = graphs * batch / batches
    count = graphs * (batch + 1) / batches - first
    @store.add_found(edit crew, count, (known, from, to, edit worker) => {
      for graph in first + from..first + to {
        if source.store.has_changed(graph, since) { find(@layer, known, graph, edit worker) }
      }
    })
  }
}
