part of tally

// Each slot on the way from the key's home to `end` has another key.
spec fn is_passed(keys: [i32], key: i32, end: Int) -> Bool {
  every slot, other in keys {
    if is_on_way(home_of(key, keys.size), slot, end) { other >= 0 and other != key }
  }
}

proof fn xor_compares(stored: i32, key: i32) {
  claim if key >= 0 { ((stored ^ key) > 0) == (stored >= 0 and stored != key) }
  claim stored >> 31 == -Int(stored < 0)
}

proof fn emptied(keys: [i32], used: [u16], after: [i32]) {
  claim if are_hashed(keys, used)
      and after.size == keys.size
      and (every slot in used { after[slot] < 0 })
      and every slot in 0..keys.size { after[slot] < 0 or keys[slot] >= 0 } {
    are_hashed(after, used[..0])
  }
}
