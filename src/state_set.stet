// The states that a search has seen, each with its distance from the start, in 8 bytes a slot.
//
// There are 256 hash tables with open addressing. A state's top byte, mixed with a hash of the
// rest, chooses its table. So the table stands for that byte, and a slot has room for the depth.
// Small tables also grow one at a time, which takes little spare memory.
import ./layout { State }

pub const shard_count = 256
pub const slot_bytes = 8

const low_bits: u64 = (1 << 56) - 1
const empty: u64 = 0
const initial_slots = 8

// This is what fits in a byte. Exhausting some 14 million states takes a depth of under 25.
pub type Depth = Int where 0 <= it < 255

pub type ShardIndex = Int where 0 <= it < shard_count

pub type Addition = added | known | full

// A slot is always left empty, so that a probe ends.
type Shard { slots: List<u64>, size: Size } where size < slots.size

pub type StateSet { shards: List<Shard>, max_slots: Size }

// No table grows beyond max_slots.
pub fn StateSet.new(max_slots: Size) -> StateSet {
  require max_slots > 0

  shard = Shard { slots: List.filled(min(initial_slots, max_slots), empty), size: 0 }
  StateSet { shards: List.filled(shard_count, shard), max_slots }
}

pub fn StateSet.size(self) -> Int { @shards.sum(shard => shard.size) }

pub inline fn StateSet.prefetch(self, state: State) {
  slots = @shards[shard_of(state)].slots
  slots.prefetch(home_slot(slots, state))
}

pub inline fn StateSet.has(self, state: State) -> Bool {
  slots = @shards[shard_of(state)].slots
  slots[find_slot(slots, state)] != empty
}

// A state that's already known keeps its depth.
pub fn StateSet.add(edit self, state: State, depth: Depth) -> Addition {
  if @has(state) { return :known }

  edit shard = @shards[shard_of(state)]
  capacity = shard.slots.size
  if capacity < @max_slots and 4 * shard.size >= 3 * capacity {
    shard.resize(min(2 * capacity, @max_slots))
  }

  // A table that can't grow gets fuller than the others do, but not so full that probes crawl.
  if 8 * (shard.size + 1) > 7 * shard.slots.size { return :full }
  shard.slots[find_slot(shard.slots, state)] = entry_for(state, depth)
  shard.size += 1
  :added
}

// Appends the states of one table that have this depth.
pub fn StateSet.collect(self, shard: ShardIndex, depth: Depth, edit states: List<State>) {
  for entry in @shards[shard].slots {
    if depth_of(entry) == depth { states.push(state_of(entry, shard)) }
  }
}

fn Shard.resize(edit self, capacity: Size) {
  var larger = List.filled(capacity, empty)
  for entry in @slots {
    if entry != empty { larger[find_slot(larger, entry)] = entry }
  }

  @slots = larger
}

// Returns the slot that holds the key's low bits, or else the empty one where they belong.
inline fn find_slot(slots: [u64], key: u64) -> Int {
  var slot = home_slot(slots, key)
  while slots[slot] != empty and (slots[slot] ^ key) & low_bits != 0 {
    slot = if slot + 1 == slots.size { 0 } else { slot + 1 }
  }

  slot
}

// This skips the hash's top byte, which chose the table.
inline fn home_slot(slots: [u64], key: u64) -> Int {
  Int((hash(key) <<% 8).mul_high(u64(slots.size)))
}

inline fn shard_of(state: State) -> ShardIndex { Int((state ^ hash(state)) >> 56) }

// Only the low bits count, so a state and its entry have the same hash.
inline fn hash(key: u64) -> u64 {
  mixed = (key & low_bits) *% 0x9e37_79b9_7f4a_7c15
  (mixed ^ (mixed >> 32)) *% 0xd6e8_feb8_6659_fd93
}

inline fn entry_for(state: State, depth: Depth) -> u64 {
  // No two states are ever taken for each other, or for an empty slot.
  claim state_of(result, shard_of(state)) == state
  claim depth_of(result) == depth and result != empty

  (u64(depth + 1) << 56) | (state & low_bits)
}

inline fn state_of(entry: u64, shard: ShardIndex) -> State {
  ((u64(shard) ^ (hash(entry) >> 56)) << 56) | (entry & low_bits)
}

// This is -1 for an empty slot.
inline fn depth_of(entry: u64) -> Int { Int(entry >> 56) - 1 }
