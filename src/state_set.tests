fn states_at(set: StateSet, depth: Depth) -> List<State> {
  var states = List<State>()
  for shard in 0..shard_count { set.collect(shard, depth, edit states) }
  states.sorted()
}

// The states differ only in their top and bottom bytes, so that many share their low bits.
test "it agrees with the built-in Map" (additions: List<(u8, u8, Depth)>) {
  var set = StateSet.new(64), model = Map<State, Depth>()
  for (top, bottom, depth) in additions {
    state = (u64(top) << 56) | u64(bottom % 4)
    expect set.has(state) == model.has(state)
    expect set.add(state, depth) == if model.has(state) { :known } else { :added }
    _ = model.get_or_insert(state, depth)
  }

  expect set.size() == model.size
  for _, depth in model {
    expect states_at(set, depth) == model.keys().filter(state => model[state] == depth).sorted()
  }
}

test "tables grow to their limit, and then refuse states without losing any" {
  max_slots = each(1, 2, 9, 50)
  var set = StateSet.new(max_slots), kept = List<State>()
  for i in 0..30_000 {
    state = u64(i) *% 0x0101_0101_0101_0101
    match set.add(state, 254) {
      :added => kept.push(state)
      :full => expect not set.has(state)
      :known => panic("every state is new")
    }
  }

  expect set.shards.all(shard => shard.slots.size == max_slots)
  expect kept.size == shard_count * (7 * max_slots / 8)
  expect kept.all(state => set.has(state)) and states_at(set, 254) == kept.sorted()
}

test grown_size {
  8, 1000   => 16
  256, 1024 => 512
  256, 1023 => 1023
  8, 9      => 9
}
