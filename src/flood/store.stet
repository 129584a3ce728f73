// The states of a layer that have been reached, a bit for each.
//
// The graphs are dealt out to some parts. Workers read any part, and post what they find to it.
// Then each part takes in its own post, so no two threads ever write to the same memory.
import parallel
import ./layer { Layer, View }
import ./row { Row, lanes, nonzero }
import ./permutation

// It counts the rounds in which a store can change, from 1.
pub type Time = u32

pub type Store { part_bits: Int where 0 <= it <= 4, parts: List<Part>, pub readonly now: Time = 1 }

type Part {
  words: List<u32>,
  starts: List<u32>,       // for each of its graphs
  changed_at: List<Time>,  // the same
}

// Some bits for one of a part's words.
data Find { at: u32, bits: u32 }

// What one worker has found for one part, and the graphs that it's about.
type Parcel { finds: List<Find> = [], graphs: List<u32> = [] }

pub type Outbox { parcels: List<Parcel> }

// With fewer rows than this in all, a layer isn't worth sharing between threads.
const shared_rows = 512

pub fn store_bytes(layer: Layer) -> Int { 4 * (layer.total_words + 2 * layer.catalog.size()) }

pub fn Store.new(layer: Layer) -> Store {
  part_bits = if layer.catalog.size() * layer.palette.rows < shared_rows { 0 } else { 4 }
  parts = parallel.filled_by(1 << part_bits, part => {
    var starts = List<u32>(), size = 0, graph = part
    while graph < layer.catalog.size() {
      starts.push(u32(size))
      size += layer.word_count(graph)
      graph += 1 << part_bits
    }

    Part { words: List.filled(size + lanes, 0), changed_at: List.filled(starts.size, 0), starts }
  })

  Store { part_bits, parts }
}

// One for each worker.
pub fn Store.outboxes(self) -> List<Outbox> {
  List.filled(@parts.size, Outbox { parcels: List.filled(@parts.size, Parcel {}) })
}

// These begin with the graph's words, and go on for at least a row after them.
pub inline fn Store.words(self, graph: Int) -> [u32] {
  (part, i) = @place(graph)
  @parts[part].words[Int(@parts[part].starts[i])..]
}

pub inline fn Store.has_changed(self, graph: Int, since: Time) -> Bool {
  (part, i) = @place(graph)
  @parts[part].changed_at[i] >= since
}

// Posts some bits for one of a graph's words.
pub fn Store.post_word(self, graph: Int, word: Int, bits: u32, edit outbox: Outbox) {
  (part, i) = @place(graph)
  outbox.parcels[part].finds.push(Find { at: @parts[part].starts[i] + u32(word), bits })
  outbox.parcels[part].graphs.push(u32(i))
}

// Posts the sets whose rows are given by `row`, which are under the view's names.
pub inline fn Store.post(
  self,
  layer: Layer,
  view: View,
  edit spare: [Row],
  edit outbox: Outbox,
  row: fn(Int) -> Row,
) {
  layer.renamer.rename(Int(permutation.inverses[view.renaming]), edit spare, row)
  (part, i) = @place(view.graph)
  edit parcel = outbox.parcels[part]
  parcel.graphs.push(u32(i))
  width = u32(layer.shape(view.graph).classes.size)
  var start = @parts[part].starts[i]
  for words in spare {
    var remaining = nonzero(words)
    while remaining != 0 {
      lane = remaining.trailing_zeros() & 15
      parcel.finds.push(Find { at: start + view.classes[lane], bits: words[lane] })
      remaining &= remaining - 1
    }

    start += width
  }
}

// Each worker gets a share of the items, and then all that they've posted is added. Returns whether
// there was any.
pub inline fn Store.add_found(
  edit self,
  edit outboxes: [Outbox],
  items: Int,
  find: pure fn(Store, Int, Int, edit Outbox),
) -> Bool {
  workers = outboxes.size
  outboxes.parallel_each((worker, edit outbox) => {
    for edit parcel in outbox.parcels {
      parcel.finds.clear()
      parcel.graphs.clear()
    }

    find(self, items * worker / workers, items * (worker + 1) / workers, edit outbox)
  })

  @deliver(outboxes)
}

fn Store.deliver(edit self, outboxes: [Outbox]) -> Bool {
  if outboxes.all(outbox => outbox.parcels.all(parcel => parcel.graphs.is_empty())) { return false }

  now = @now
  @parts.parallel_each((number, edit part) => {
    for outbox in outboxes {
      for find in outbox.parcels[number].finds { part.words[Int(find.at)] |= find.bits }
      for i in outbox.parcels[number].graphs { part.changed_at[Int(i)] = now }
    }
  })

  @now += 1
  true
}

// Lets `extend` add to the words of each graph that has changed. Each thread gives it spare rows.
pub inline fn Store.extend_changed(
  edit self,
  since: Time,
  extend: pure fn(Int, edit [u32], edit List<Row>),
) {
  (now, part_bits) = (@now, @part_bits)
  @parts.parallel_each((number, edit part) => {
    var spare = List<Row>()
    for i, start in part.starts {
      if part.changed_at[i] < since { continue }
      extend((i << part_bits) + number, edit part.words[Int(start)..], edit spare)
      part.changed_at[i] = now
    }
  })

  @now += 1
}

// Returns the graph's part, and its position there.
inline fn Store.place(self, graph: Int) -> (Int, Int) {
  (graph & ((1 << @part_bits) - 1), graph >> @part_bits)
}
