// The states that a search has seen, each with its distance from the start, in 8 bytes a slot.
//
// There are 256 hash tables with open addressing. A state's top byte, mixed with a hash of the
// rest, chooses its table. So the table stands for that byte, and a slot has room for the depth.
// Small tables also grow one at a time, which takes little spare memory.
part proofs/state_set

import ./layout { State }

pub const shard_count = 256
pub const slot_bytes = 8

const low_bits: u64 = (1 << 56) - 1
const empty: u64 = 0
const initial_slots = 8

// This is what fits in a byte. Exhausting some 14 million states takes a depth of under 25.
pub type Depth = Int where 0 <= it < 255

pub type ShardIndex = Int where 0 <= it < shard_count

pub type Addition = added | known | full

// A slot is always left empty, so that a probe ends.
type Shard { slots: List<u64>, size: Size } where size < slots.size
  claim can_find_all(@slots)

pub type StateSet { shards: List<Shard>, max_slots: Size }
  claim @shards.size == shard_count

  // This is what keeps the search within its memory limit.
  claim every shard in @shards { shard.slots.size <= @max_slots }

// The depth that a state was added with, or -1 if it wasn't.
pub spec fn StateSet.depth(self, state: State) -> Int {
  opaque

  claim result >= -1

  depth_of(entry_in(@shards[table_of(state)].slots, state))
}

pub spec fn table_of(state: State) -> Int {
  opaque

  claim 0 <= result < shard_count

  Int((state ^ hash(state)) >> 56)
}

// No table grows beyond max_slots.
pub fn StateSet.new(max_slots: Size) -> StateSet {
  require max_slots > 0
  claim every state: State { result.depth(state) == -1 }

  shard = Shard { slots: List.filled(min(initial_slots, max_slots), empty), size: 0 }
  StateSet { shards: List.filled(shard_count, shard), max_slots }
}

pub fn StateSet.size(self) -> Int { @shards.sum(shard => shard.size) }

pub inline fn StateSet.prefetch(self, state: State) {
  slots = @shards[shard_of(state)].slots
  slots.prefetch(home_slot(slots, state))
}

pub inline fn StateSet.has(self, state: State) -> Bool {
  claim result == (@depth(state) >= 0)

  slots = @shards[shard_of(state)].slots
  slots[find_slot(slots, state)] != empty
}

// A state that's already known keeps its depth.
pub fn StateSet.add(edit self, state: State, depth: Depth) -> Addition {
  claim (result is :known) == ((old self).depth(state) >= 0)
  claim every each: State {
    @depth(each) == if each == state and result is :added { depth } else { (old self).depth(each) }
  }

  claim @size() == (old self).size() + Int(result is :added)

  if @has(state) { return :known }

  edit shard = @shards[shard_of(state)]
  capacity = shard.slots.size
  if capacity < @max_slots and 4 * shard.size >= 3 * capacity {
    shard.resize(grown_size(capacity, @max_slots))
  }

  // A table that can't grow gets fuller than the others do, but not so full that probes crawl.
  if 8 * (shard.size + 1) > 7 * shard.slots.size { return :full }
  insert(edit shard.slots, entry_for(state, depth))
  shard.size += 1
  :added
}

// A table goes straight to its limit, and never stops just short of it. Tables that were freed for
// slightly larger ones couldn't be used again, and left the process up to 26 MB over its limit.
fn grown_size(capacity: Size, max_slots: Size) -> Size {
  claim result == max_slots or (result == 2 * capacity and 2 * result <= max_slots)

  if 4 * capacity > max_slots { max_slots } else { 2 * capacity }
}

// Appends the states of one table that have this depth.
pub fn StateSet.collect(self, shard: ShardIndex, depth: Depth, edit states: List<State>) {
  claim every state: State {
    states.has(state)
      == ((old states).has(state) or (table_of(state) == shard and @depth(state) == depth))
  }

  slots = @shards[shard].slots[..]
  for at, entry in slots {
    invariant every state: State {
      is_done = table_of(state) == shard and any slot in 0..at {
        is_for(slots[slot], state) and depth_of(slots[slot]) == depth
      }

      states.has(state) == ((old states).has(state) or is_done)
    }

    if depth_of(entry) == depth { states.push(state_of(entry, shard)) }
  }
}

fn Shard.resize(edit self, capacity: Size) {
  claim @size == old @size and @slots.size == capacity
  claim every key: u64 { entry_in(@slots, key) == entry_in(old @slots, key) }

  var larger = List.filled(capacity, empty)
  for at, entry in @slots {
    invariant every key: u64 {
      is_done = any slot in 0..at { is_for(@slots[slot], key) }
      entry_in(larger, key) == if is_done { entry_in(@slots, key) } else { empty }
    }

    if entry != empty { insert(edit larger, entry) }
  }

  @slots = larger
}

inline fn insert(edit slots: [u64], entry: u64) {
  proved require can_find_all(slots) and entry_in(slots, entry) == empty and depth_of(entry) >= 0
  claim can_find_all(slots)
  claim every key: u64 {
    entry_in(slots, key) == if is_for(entry, key) { entry } else { entry_in(old slots, key) }
  }

  slots[find_slot(slots, entry)] = entry
}

// Returns the slot that holds the key's low bits, or else the empty one where they belong.
inline fn find_slot(slots: [u64], key: u64) -> Int {
  claim is_end_of_probe(slots, key, result)
  claim if can_find_all(slots) { slots[result] == entry_in(slots, key) }

  var slot = home_slot(slots, key)
  while slots[slot] != empty and not have_same_low_bits(slots[slot], key) {
    // Each slot from the key's home up to this one holds some other state.
    invariant probe_gets_to(slots, key, slot)

    slot = if slot + 1 == slots.size { 0 } else { slot + 1 }
  }

  slot
}

inline fn have_same_low_bits(a: u64, b: u64) -> Bool {
  claim result == (low(a) == low(b))

  (a ^ b) & low_bits == 0
}

// This skips the hash's top byte, which chose the table.
inline fn home_slot(slots: [u64], key: u64) -> Int {
  claim result == home(slots.size, low(key))

  Int((hash(key) <<% 8).mul_high(u64(slots.size)))
}

inline fn shard_of(state: State) -> ShardIndex {
  claim result == table_of(state)

  Int((state ^ hash(state)) >> 56)
}

// Only the low bits count, so a state and its entry have the same hash.
inline fn hash(key: u64) -> u64 {
  mixed = (key & low_bits) *% 0x9e37_79b9_7f4a_7c15
  (mixed ^ (mixed >> 32)) *% 0xd6e8_feb8_6659_fd93
}

inline fn entry_for(state: State, depth: Depth) -> u64 {
  // No two states are ever taken for each other, or for an empty slot.
  claim state_of(result, shard_of(state)) == state
  claim depth_of(result) == depth and result != empty
  claim low(result) == low(state)

  (u64(depth + 1) << 56) | (state & low_bits)
}

inline fn state_of(entry: u64, shard: ShardIndex) -> State {
  claim table_of(result) == shard and low(result) == low(entry)

  ((u64(shard) ^ (hash(entry) >> 56)) << 56) | (entry & low_bits)
}

// This is -1 for an empty slot.
inline fn depth_of(entry: u64) -> Int { Int(entry >> 56) - 1 }
