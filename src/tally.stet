// A hash table of sums for the columns of one row. It needs no heap, and is quick to empty.

part proofs/tally

const vacant = -1

// `slots` has to be a power of two, up to 65,536. Keys can't be negative.
pub type Tally<Sum: Plain, slots> {
  pub readonly count: Int where 0 <= it < slots,
  zero: Sum,
  // The slots that have keys, in the order that they got them.
  used: [u16; slots],
  keys: [i32; slots],
  sums: [Sum; slots],
}

// The key that came at this place in the order, and its sum.
pub spec fn Tally.key_at(self, at: Int) -> i32 { @keys.get(@used.get(at) else 0) else vacant }

pub spec fn Tally.sum_at(self, at: Int) -> Sum { @sums.get(@used.get(at) else 0) else @zero }

// Every slot's sum, whether or not it has a key.
pub spec fn Tally.all_sums(self) -> [Sum] { @sums }

pub spec fn Tally.is_clear(self, zero: Sum) -> Bool {
  @count == 0 and @is_valid(zero) and every sum in @sums { identical(sum, zero) }
}

pub spec fn Tally.is_valid(self, zero: Sum) -> Bool {
  are_hashed(@keys, @used[..@count])
    and identical(@zero, zero)
    and every slot in 0..slots { @keys[slot] >= 0 or identical(@sums[slot], zero) }
}

// Each key has one slot, which is listed, and a search for it meets no vacant slot on the way.
spec fn are_hashed(keys: [i32], used: [u16]) -> Bool {
  opaque

  claim if result and used.size == 0 {
    every key in keys { key < 0 }
  }

  claim if result {
    every slot in used { slot < keys.size and keys[slot] >= 0 }
  }

  claim if result {
    every j in 0..used.size {
      every i in 0..j { keys[used[i]] != keys[used[j]] }
    }
  }

  (every slot in used { slot < keys.size and keys[slot] >= 0 })
    and (every j in 0..used.size {
      every i in 0..j { keys[used[i]] != keys[used[j]] }
    })
    and (every slot, key in keys {
      key < 0 or any listed in used { listed == slot }
    })
    and every slot, key in keys {
      key < 0 or every other in 0..keys.size {
        if is_on_way(home_of(key, keys.size), other, slot) { keys[other] >= 0 }
      }
    }
}

spec fn home_of(key: i32, slots: Int) -> Int {
  opaque

  Int(u32.wrap(key) *% 0x9e37_79b1) / max((1 << 32) / max(slots, 1), 1)
}

// A search from `start` passes `slot` before it gets to `end`.
spec fn is_on_way(start: Int, slot: Int, end: Int) -> Bool {
  if start <= end { start <= slot < end } else { slot >= start or slot < end }
}

pub inline fn Tally.new(zero: Sum) -> Tally<Sum, slots> {
  claim result.count == 0 and result.is_valid(zero)

  Tally { count: 0, zero, used: [0; slots], keys: [vacant; slots], sums: [zero; slots] }
}

// Returns whether it can take that many more keys, and still be at most half full.
pub inline fn Tally.has_room_for(self, more: Int) -> Bool { more <= slots / 2 - @count }

// Lets `add` change a key's sum, which starts at zero. There has to be room for the key.
pub inline fn Tally.update(edit self, key: i32, add: fn(edit Sum)) {
  slot = @slot_for(key)
  add(edit @sums[slot])
}

// Finds a key's slot, or gives it one. Whether it's new is hard to predict, so nothing here
// branches on that.
inline fn Tally.slot_for(edit self, key: i32) -> Int {
  spec is_fair =
    key >= 0 and slots & (slots - 1) == 0 and are_hashed(old @keys, (old @used)[..old @count])
  claim 0 <= result < slots and @keys[..] == (old @keys)[..].with_item_at(result, key)
  claim @count == old @count + Int((old @keys)[result] < 0) and @used[old @count] == result
  claim every at in 0..old @count { @used[at] == (old @used)[at] }
  claim if is_fair { are_hashed(@keys, @used[..@count]) }
  claim if is_fair and (old @keys)[result] >= 0 {
    (old @keys)[result] == key and any at in 0..old @count { @used[at] == result }
  }

  var slot = Int((u32.wrap(key) *% 0x9e37_79b1) / u32((1 << 32) / slots))

  // This is 0 for the same key, and negative for a vacant slot.
  while (@keys[slot] ^ key) > 0 {
    invariant not is_fair or is_passed(@keys, key, slot)

    proof xor_compares(@keys[slot], key)
    slot = (slot + 1) & (slots - 1)
  }

  proof xor_compares(@keys[slot], key)
  @used[@count] = u16(slot)
  @count -= @keys[slot] >> 31
  @keys[slot] = key

  slot
}

// Calls `visit` with each key's place in the order that they came, and the key.
pub inline fn Tally.each_key(self, visit: fn(Int, i32)) {
  for at, slot in @used[..@count] { visit(at, @keys[slot]) }
}

// Empties it, and calls `visit` with each key and its sum, in the order that they came.
pub inline fn Tally.drain(edit self, visit: fn(i32, Sum)) {
  spec before = self
  spec is_fair = @is_valid(@zero)
  for at, slot in @used[..@count] {
    invariant if is_fair {
      (every k in 0..at { @keys[@used[k]] < 0 })
        and (every k in at..@count {
          @keys[@used[k]] == before.keys[@used[k]]
            and identical(@sums[@used[k]], before.sums[@used[k]])
        })
        and every each in 0..slots {
          if @keys[each] < 0 { identical(@sums[each], @zero) } else { before.keys[each] >= 0 }
        }
    }

    visit(replace(edit @keys[slot], vacant), replace(edit @sums[slot], @zero))
  }

  proof emptied(before.keys, @used[..@count], @keys)
  @count = 0
}

test "it adds up as a Map does, each time that it's used" (rounds: List<List<(u16, u8)>>) {
  var tally = Tally<Int, 16>.new(0)
  for terms in rounds {
    var expected = Map<i32, Int>(), found = List<(i32, Int)>()
    for (key, amount) in terms + terms {
      if not tally.has_room_for(1) { break }
      tally.update(key, (edit sum) => { sum += amount })
      expected.get_or_insert(key, 0) += amount
    }

    tally.drain((key, sum) => found.push((key, sum)))
    expect found == expected.map((key, sum) => (key, sum))
  }
}
