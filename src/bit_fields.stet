// What bytes hold, a bit at a time. Claims about the writers use this, since it says nothing of
// the bytes around a field, which may not have been written yet.

import ./format { low_bits }

pub spec fn bit_of(word: u64, bit: Int) -> Bool { 0 <= bit < 64 and (word >> bit) & 1 == 1 }

pub spec fn bit_at(bytes: [u8], place: Int) -> Bool {
  opaque
  bit_of(format.byte(bytes, place >> 3), place & 7)
}

// Whether the lowest bits of a word are at some place, which is counted in bits.
pub spec fn holds(bytes: [u8], place: Int, count: Int, word: u64) -> Bool {
  opaque
  0 <= place <= place + count <= 8 * bytes.size
    and every at in place..place + count { bit_at(bytes, at) == bit_of(word, at - place) }
}

pub inline fn store(edit bytes: [u8], at: Int, word: u64) {
  claim 0 <= at <= bytes.size - 8
  claim every place in 0..8 * at { bit_at(bytes, place) == bit_at(old bytes, place) }
  claim every place in 8 * at..8 * at + 64 { bit_at(bytes, place) == bit_of(word, place - 8 * at) }

  bytes.store_le64(at, word)
}

proof fn word_has_bits(bytes: [u8], at: Int) {
  require 0 <= at <= bytes.size - 8
  claim every place in 8 * at..8 * at + 64 {
    bit_at(bytes, place) == bit_of(format.word(bytes, at), place - 8 * at)
  } by {
    loaded_word_has_bytes(bytes, at)
    bit = place - 8 * at
    prove place >> 3 == at + (bit >> 3) and place & 7 == bit & 7
  }
}

pub proof fn held_bits_are_read(bytes: [u8], place: Int, count: Int, word: u64) {
  require holds(bytes, place, count, word), place >> 3 <= bytes.size - 8, (place & 7) + count <= 64
  claim format.bits_at(bytes, place, count) == low_bits(word, count)

  word_has_bits(bytes, place >> 3)
  loaded = format.word(bytes, place >> 3)

  same_bits_are_equal(loaded >> (place & 7), word, count)
}

pub proof fn held_bytes_are_read(bytes: [u8], at: Int, size: Int, word: u64) {
  require holds(bytes, 8 * at, 8 * size, word), at <= bytes.size - 8, size <= 8
  claim low_bits(format.word(bytes, at), 8 * size) == low_bits(word, 8 * size)
  claim format.number(bytes, at, size) == low_bits(word, 8 * size)

  held_bits_are_read(bytes, 8 * at, 8 * size, word)
}

proof fn same_bits_are_equal(a: u64, b: u64, count: Int) {
  require 0 <= count <= 64, every bit in 0..count { bit_of(a, bit) == bit_of(b, bit) }
  decreases count
  claim low_bits(a, count) == low_bits(b, count) by bits

  if count > 0 {
    same_bits_are_equal(a, b, count - 1)
    prove bit_of(a, count - 1) == bit_of(b, count - 1)
  }
}

pub proof fn copies_hold(part: [u8], whole: [u8], offset: Int, place: Int, count: Int, word: u64) {
  require holds(part, place, count, word), appears_at(whole, part, offset)
  claim holds(whole, 8 * offset + place, count, word)
}
