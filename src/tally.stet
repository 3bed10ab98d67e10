// A hash table of sums for the columns of one row. It needs no heap, and is quick to empty.

const vacant = -1

// `slots` has to be a power of two, up to 65,536. Keys can't be negative.
pub type Tally<Sum: Plain, slots> {
  pub readonly count: Int where 0 <= it < slots,
  zero: Sum,
  // The slots that have keys, in the order that they got them.
  used: [u16; slots],
  keys: [i32; slots],
  sums: [Sum; slots],
}

pub inline fn Tally.new(zero: Sum) -> Tally<Sum, slots> {
  Tally { count: 0, zero, used: [0; slots], keys: [vacant; slots], sums: [zero; slots] }
}

// Returns whether it can take that many more keys, and still be at most half full.
pub inline fn Tally.has_room_for(self, more: Int) -> Bool { more <= slots / 2 - @count }

// Lets `add` change a key's sum, which starts at zero. There has to be room for the key. Whether
// it's new is hard to predict, so nothing here branches on that.
pub inline fn Tally.update(edit self, key: i32, add: fn(edit Sum)) {
  var slot = Int((u32.wrap(key) *% 0x9e37_79b1) / u32((1 << 32) / slots))

  // This is 0 for the same key, and negative for a vacant slot.
  while (@keys[slot] ^ key) > 0 { slot = (slot + 1) & (slots - 1) }

  @used[@count] = u16(slot)
  @count -= @keys[slot] >> 31
  @keys[slot] = key
  add(edit @sums[slot])
}

// Calls `visit` with each key's place in the order that they came, and the key.
pub inline fn Tally.each_key(self, visit: fn(Int, i32)) {
  for at, slot in @used[..@count] { visit(at, @keys[slot]) }
}

// Empties it, and calls `visit` with each key and its sum, in the order that they came.
pub inline fn Tally.drain(edit self, visit: fn(i32, Sum)) {
  for slot in @used[..@count] {
    visit(replace(edit @keys[slot], vacant), replace(edit @sums[slot], @zero))
  }

  @count = 0
}

test "it adds up as a Map does, each time that it's used" (rounds: List<List<(u16, u8)>>) {
  var tally = Tally<Int, 16>.new(0)
  for terms in rounds {
    var expected = Map<i32, Int>(), found = List<(i32, Int)>()
    for (key, amount) in terms + terms {
      if not tally.has_room_for(1) { break }
      tally.update(key, (edit sum) => { sum += amount })
      expected.get_or_insert(key, 0) += amount
    }

    tally.drain((key, sum) => found.push((key, sum)))
    expect found == expected.map((key, sum) => (key, sum))
  }
}
