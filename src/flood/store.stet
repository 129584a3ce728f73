// The states of a layer that have been reached, a bit for each.
//
// The graphs are dealt out to some parts. Workers read any part, and post what they find to it.
// Then each part takes in its own post, so no two cores ever write to the same memory.
import parallel
import ./desk { Desk }
import ./layer { Layer, View }
import ./row { Lanes, Row, each_lane, gather, lanes }

// It counts the rounds in which a store can change, from 1.
pub type Time = u32

pub type Store {
  part_bits: Int where 0 <= it <= 4,
  part_words: Size,
  part_graphs: Size,
  starts: List<u32>,  // by graph

  // These have the same room for each part.
  words: List<u32>,
  changed_at: List<Time>,
  pub readonly now: Time = 1,
}

// It's about one lane of some of an outbox's rows. Half of them are places in the store, and the
// rest are bits to set there.
data Letter { graph: u32, first_row: u32, rows: u16, lane: u8 }

// What one worker has found, with a list of letters for each part.
pub type Outbox { rows: List<Row> = [], letters: List<List<Letter>> = List.filled(most_parts, []) }

pub type Worker { pub desk: Desk = Desk.new(), pub outbox: Outbox = Outbox {} }

pub const most_parts = 16

pub fn new_crew(size: Int) -> List<Worker> { List.filled(size.clamp(1, most_parts), Worker {}) }

// With fewer rows than this in all, a layer isn't worth sharing between cores.
const shared_rows = 512

// More words than this couldn't be found by a lane, once the parts have been evened out.
pub const most_words = 1 << 30

pub fn store_bytes(layer: Layer) -> Int { 4 * (layer.total_words + 2 * layer.catalog.size()) }

pub fn Store.new(layer: Layer) -> Store {
  graphs = layer.catalog.size()
  part_bits = if graphs * layer.palette.rows < shared_rows { 0 } else { 4 }
  parts = 1 << part_bits
  var sizes = [0; most_parts]
  var starts = List.filled_by(graphs, graph => {
    edit size = sizes[graph & (parts - 1)]
    u32(replace(edit size, size + layer.word_count(graph)))
  })

  part_words = ((sizes.max() else 0) + lanes).round_up(lanes)
  for graph, edit start in starts { start += u32((graph & (parts - 1)) * part_words) }
  part_graphs = graphs.ceil_div(parts).round_up(lanes)
  var words = List.filled(parts * part_words, u32(0))
  var changed_at = List.filled(parts * part_graphs, Time(0))

  // A fresh page that's read before it's written is mapped twice, which stops every core.
  each_part(edit words, edit changed_at, parts, (_, edit own, edit _times) => own.fill(0))
  Store { part_bits, part_words, part_graphs, starts, words, changed_at }
}

// These begin with the graph's words, and go on for at least a row after them.
pub inline fn Store.words_of(self, graph: Int) -> [u32] { @words[Int(@starts[graph])..] }

pub inline fn Store.has_changed(self, graph: Int, since: Time) -> Bool {
  @changed_at[@part_of(graph) * @part_graphs + (graph >> @part_bits)] >= since
}

// Reads the view's sets, and gives the places to post more of them to.
pub inline fn Store.load(self, layer: Layer, view: View, edit places: [Row], edit sets: [Row]) {
  layer.load(view, gather(@starts, view.graphs), @words, edit places, edit sets)
}

// Posts some lanes of the view's sets.
pub inline fn Store.post(
  self,
  layer: Layer,
  view: View,
  wanted: Lanes,
  places: [Row],
  found: [Row],
  edit outbox: Outbox,
) {
  first_row = outbox.rows.size
  for row in places { outbox.rows.push(row) }
  for row in found { outbox.rows.push(row) }
  layer.renamer.restore(view.renamings, edit outbox.rows[first_row + places.size..])
  each_lane(wanted, lane => {
    graph = view.graphs[lane]
    letter = Letter { graph, first_row: u32(first_row), rows: u16(places.size), lane: u8(lane) }
    outbox.letters[@part_of(Int(graph))].push(letter)
  })
}

// Posts some bits for one of a graph's words.
pub fn Store.post_word(self, graph: Int, word: Int, bits: u32, edit outbox: Outbox) {
  letter = Letter { graph: u32(graph), first_row: u32(outbox.rows.size), rows: 1, lane: 0 }
  outbox.letters[@part_of(graph)].push(letter)
  outbox.rows.extend([[@starts[graph] + u32(word); lanes], [bits; lanes]])
}

// Each worker gets a share of the items, and then all that they've posted is added.
pub inline fn Store.add_found(
  edit self,
  edit crew: [Worker],
  items: Int,
  find: pure fn(Store, Int, Int, edit Worker),
) {
  count = min(crew.size, 1 << @part_bits)
  edit workers = crew[..count]
  workers.parallel_each((number, edit worker) => {
    worker.outbox.rows.clear()
    for edit letters in worker.outbox.letters { letters.clear() }
    find(self, items * number / count, items * (number + 1) / count, edit worker)
  })

  if workers.any(worker => not worker.outbox.rows.is_empty()) { @deliver(workers) }
}

fn Store.deliver(edit self, workers: [Worker]) {
  (now, part_bits, part_words) = (@now, @part_bits, @part_words)
  each_part(edit @words, edit @changed_at, 1 << part_bits, (part, edit words, edit changed_at) => {
    for worker in workers {
      outbox = worker.outbox
      for letter in outbox.letters[part] {
        changed_at[Int(letter.graph >> part_bits)] = now
        (rows, lane) = (Int(letter.rows), Int(letter.lane))
        places = outbox.rows[Int(letter.first_row)..][..rows]
        found = outbox.rows[letter.first_row + rows..][..rows]
        for row in 0..rows {
          words[places[row][lane] - part * part_words] |= found[row][lane]
        }
      }
    }
  })

  @now += 1
}

// Lets `extend` add to the words of each graph that has changed. Each part gives it spare rows.
pub inline fn Store.extend_changed(
  edit self,
  since: Time,
  extend: pure fn(Int, edit [u32], edit List<Row>),
) {
  (now, part_bits, part_words) = (@now, @part_bits, @part_words)
  each_part(edit @words, edit @changed_at, 1 << part_bits, (part, edit words, edit changed_at) => {
    var spare = List<Row>()
    for i, edit time in changed_at {
      if time < since { continue }
      graph = (i << part_bits) + part
      extend(graph, edit words[@starts[graph] - part * part_words..], edit spare)
      time = now
    }
  })

  @now += 1
}

inline fn each_part(
  edit words: [u32],
  edit times: [Time],
  parts: Int,
  change: pure fn(Int, edit [u32], edit [Time]),
) {
  (part_words, part_graphs) = (words.size / parts, times.size / parts)
  parallel.each_index(parts, part => {
    change(part, edit words.chunk(part, part_words), edit times.chunk(part, part_graphs))
  })
}

inline fn Store.part_of(self, graph: Int) -> Int { graph & ((1 << @part_bits) - 1) }
