// Terms and lemmas for the proof that the tables keep just the states that they accept.
part of state_set

// The entry that has the key's low bits, or empty. This looks in every slot.
spec fn entry_in(slots: [u64], key: u64) -> u64 {
  opaque

  claim if result == empty {
    every slot in 0..slots.size { not is_for(slots[slot], key) }
  } else {
    is_for(result, key) and any slot in 0..slots.size { slots[slot] == result }
  }

  slots.first_where(entry => is_for(entry, key)) else empty
}

spec fn is_for(entry: u64, key: u64) -> Bool { entry != empty and low(entry) == low(key) }

spec fn low(key: u64) -> u64 {
  opaque

  key & low_bits
}

spec fn home(size: Int, low_key: u64) -> Int {
  opaque

  claim if 0 < size <= 1 << 56 { 0 <= result < size }

  if 0 < size <= 1 << 56 { Int((hash(low_key) <<% 8).mul_high(u64(size))) } else { 0 }
}

// Each slot from the key's home up to this one has some other entry.
spec fn probe_gets_to(slots: [u64], key: u64, end: Int) -> Bool {
  start = home(slots.size, low(key))
  every slot in 0..slots.size {
    is_on_the_way = if start <= end { start <= slot < end } else { start <= slot or slot < end }
    if is_on_the_way { slots[slot] != empty and low(slots[slot]) != low(key) }
  }
}

spec fn can_find_all(slots: [u64]) -> Bool {
  every slot in 0..slots.size {
    if slots[slot] != empty {
      depth_of(slots[slot]) >= 0 and probe_gets_to(slots, slots[slot], slot)
    }
  }
}

spec fn is_end_of_probe(slots: [u64], key: u64, slot: Int) -> Bool {
  0 <= slot < slots.size
    and probe_gets_to(slots, key, slot)
    and (slots[slot] == empty or is_for(slots[slot], key))
}

proof fn depends_on_low_bits(slots: [u64], a: u64, b: u64) {
  about entry_in(slots, a), entry_in(slots, b)
  claim if low(a) == low(b) { entry_in(slots, a) == entry_in(slots, b) }
}

proof fn table_and_low_bits_tell_states_apart(a: State, b: State) {
  about table_of(a), table_of(b)
  claim if table_of(a) == table_of(b) and low(a) == low(b) { a == b }
}
