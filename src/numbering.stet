// Numbers the distinct keys that it's shown, from 0, so that their sums can be kept in a small
// array. It's a hash table that needs no heap, and is quick to clear.

// It holds fewer than `capacity` keys. `slot_count` is a power of two that's several times that.
pub type Numbering<capacity, slot_count> {
  pub readonly count: Size,
  // The last item is what an empty slot points to.
  keys: [i32; capacity],
  slot_of: [u16; capacity],
  number_at: [u16; slot_count],
}

pub inline fn Numbering.new() -> Numbering<capacity, slot_count> {
  Numbering {
    count: 0,
    keys: [0; capacity],
    slot_of: [0; capacity],
    number_at: [u16(capacity - 1); slot_count],
  }
}

// Returns whether it can take that many more keys.
pub inline fn Numbering.has_room_for(self, more: Int) -> Bool { more < capacity - @count }

// The keys, in the order of their numbers.
pub inline fn Numbering.seen(self) -> [i32] { @keys[..@count] }

// Returns the key's number, which is the next unused one if the key is new. There has to be room.
// Whether a key is new is hard to predict, so nothing here branches on that.
pub inline fn Numbering.number(edit self, key: i32) -> Int {
  @keys[capacity - 1] = key
  var slot = (Int(u32.wrap(key) *% 0x9e37_79b1) * slot_count) >> 32
  while @keys[@number_at[slot]] != key { slot = (slot + 1) & (slot_count - 1) }

  found = Int(@number_at[slot])
  number = min(found, @count)
  @number_at[slot] = u16(number)
  @keys[number] = key
  @slot_of[number] = u16(slot)
  @count += Int(found == capacity - 1)
  number
}

// Calls `visit` with each number, its key, and how many of the keys are less than that one. In a
// `simd fn` this is faster than sorting a few hundred keys. `capacity` has to be a multiple of 16.
pub inline fn Numbering.each_ranked(self, visit: fn(Int, i32, Int)) {
  for first in 0..@count by lanes {
    group = @keys[first..first + lanes]
    var keys = [i32(0); lanes], ranks = [u32(0); lanes]
    for lane in 0..lanes { keys[lane] = group[lane] }
    for other in @seen() {
      for lane in 0..lanes { ranks[lane] = ranks[lane] +% u32(other < keys[lane]) }
    }

    for lane in 0..min(lanes, @count - first) { visit(first + lane, group[lane], ranks[lane]) }
  }
}

const lanes = 16

pub inline fn Numbering.clear(edit self) {
  for slot in @slot_of[..@count] { @number_at[slot] = u16(capacity - 1) }
  @count = 0
}

test "keys are numbered in the order that they're first seen" (rounds: List<List<i32>>) {
  var numbering = Numbering<8, 8>.new()
  for keys in rounds {
    var expected = List<i32>()
    for key in keys + keys {
      if not numbering.has_room_for(1) { break }
      expected.push_unique(key)
      expect expected.find(key) == numbering.number(key)
    }

    expect numbering.seen() == expected[..]
    numbering.clear()
  }
}
