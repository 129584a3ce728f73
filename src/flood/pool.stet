// A layer and the states of it that have been reached, which spread until no step adds any.
import ./layer { Layer }
import ./marking
import ./store { Outbox, Store, Time }
import ./writing

pub type Pool { pub layer: Layer, pub store: Store }

const batches = 8

// Takes every step that keeps the same objects, beginning with the graphs that have changed.
pub fn Pool.fill(edit self, since: Time) {
  var outboxes = @store.outboxes()
  var settled_at = since, written_at = [since; batches]
  families = if @layer.objects == 0 { 0 } else { @layer.catalog.families.size }
  loop {
    _ = @store.extend_changed(settled_at, (graph, edit words, edit spare) => {
      marking.settle(@layer, graph, edit words, edit spare)
    })

    settled_at = @store.now
    for batch, edit last_time in written_at {
      first = families * batch / batches
      count = families * (batch + 1) / batches - first
      stale = replace(edit last_time, @store.now)
      _ = @store.add_found(edit outboxes, count, (known, from, to, edit outbox) => {
        writing.write_fields(@layer, known, first + from, first + to, stale, edit outbox)
      })
    }

    if @store.now == settled_at { return }
  }
}
