part of tally

// Each slot on the way from the key's home to `end` has another key.
spec fn is_passed(keys: [i32], key: i32, end: Int) -> Bool {
  every slot, other in keys {
    if is_on_way(home_of(key, keys.size), slot, end) { other >= 0 and other != key }
  }
}

proof fn xor_compares(stored: i32, key: i32) {
  claim if key >= 0 { ((stored ^ key) > 0) == (stored >= 0 and stored != key) }
  claim stored >> 31 == -Int(stored < 0)
}

proof fn search_ends(keys: [i32], used: [u16], key: i32, slot: u16) {
  require slot < keys.size

  spec is_fair = key >= 0 and are_hashed(keys, used) and is_passed(keys, key, slot)
  claim if is_fair and keys[slot] < 0 { are_hashed(keys.with_item_at(slot, key), used + [slot]) }
  claim if is_fair and keys[slot] >= 0 {
    any at in 0..used.size { used[at] == slot }
  }

  unfold are_hashed(keys, used)
  if is_fair and keys[slot] < 0 {
    home = home_of(key, keys.size)
    prove every other in 0..keys.size { keys[other] != key } by {
      prove other == slot or is_on_way(home, other, slot) or is_on_way(home, slot, other)
    }

    prove (used + [slot])[used.size] == slot
      and every at in 0..used.size { (used + [slot])[at] == used[at] }
    unfold are_hashed(keys.with_item_at(slot, key), used + [slot])
  }
}

proof fn emptied(keys: [i32], used: [u16], after: [i32]) {
  claim if are_hashed(keys, used)
      and after.size == keys.size
      and (every slot in used { after[slot] < 0 })
      and every slot in 0..keys.size { after[slot] < 0 or keys[slot] >= 0 } {
    are_hashed(after, used[..0])
  }

  unfold are_hashed(keys, used)
  unfold are_hashed(after, used[..0])
}
