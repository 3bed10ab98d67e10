// The only memory that a solve has is an array of floats, so it keeps whole numbers in their bits.
// These are copied and never computed with.

// With its top two bits clear, a float is finite, so that nothing changes its bits.
pub type Word = Int where 0 <= it < 1 << 62

pub inline fn word(number: Word) -> F64 { F64.from_bits(u64(number)) }

pub inline fn number_in(word: F64) -> Word { Word(word.bits() & ((1 << 62) - 1)) }

test "a number comes back from its word" (number: Word) { expect number_in(word(number)) == number }
