// The bytes of a packed map, which lookups read with one comparison for each thing that they use.

// A map ends with this many zeros, so this many bytes can be read from the start of anything in it.
pub const record_size = 64

pub type Records { pub readonly bytes: [u8], last: Int }
  where 0 <= last, last + record_size == bytes.size

pub fn Records.of(bytes: [u8]) -> Records? {
  if bytes.size < record_size { none } else { Records { bytes, last: bytes.size - record_size } }
}

pub inline fn Records.has(self, start: Int) -> Bool { 0 <= start <= @last }

pub inline fn Records.at(self, start: Int) -> [u8] {
  claim result == @bytes[start..start + record_size]

  // As a u64, a negative number is too large.
  first = u64.wrap(start)
  if first > u64(@last) { panic("`open` checked all that a lookup reads") }
  @bytes[Int(first)..Int(first) + record_size]
}

const zeros = [u8(0); record_size]

pub fn Records.empty() -> Records { Records { bytes: zeros, last: 0 } }
