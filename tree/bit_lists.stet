// Lists the positions of a mask's bits, without a branch for each.

// For each byte, the positions of its set bits, followed by zeros.
const set_bits: [[u8; 8]; 256] = table_of_set_bits()

fn table_of_set_bits() -> [[u8; 8]; 256] {
  claim every byte in 0..256 { lists_bits(result[byte], u64(byte)) }

  var rows = [[u8(0); 8]; 256]
  for byte in 0..256 { rows[byte] = row_of_set_bits(u8(byte)) }
  rows
}

fn row_of_set_bits(byte: u8) -> [u8; 8] {
  claim lists_bits(result, byte)

  var row = [u8(0); 8], count = 0
  for bit in 0..8 {
    invariant 0 <= count <= bit and count == positions_of(byte, 0, bit).size
    invariant every i in 0..count { row[i] == positions_of(byte, 0, bit)[i] }

    if (byte >> bit) & 1 == 1 {
      row[count] = u8(bit)
      count += 1
    }
  }

  row
}

// Adds `base` plus the position of each set bit to a list of `count`. It writes 8 whatever they
// are.
pub inline fn list_byte(bits: u8, base: Size, edit list: [Int], edit count: Int) {
  proved require 0 <= count <= list.size - 8

  claim old count <= count <= old count + 8
  claim list[..count] == (old list)[..old count] + positions_of(bits, base, 8)

  proof table_lists_bits(bits, base)
  edit free = list[count..count + 8]
  for k in 0..8 { free[k] = base + set_bits[bits][k] }
  count += bits.count_ones()
}

// The same, for a word.
pub inline fn list_word(bits: u64, base: Size, edit list: [Int], edit count: Int) {
  proved require 0 <= count <= list.size - 64 and base <= 1 << 48

  claim old count <= count <= old count + 64
  claim list[..count] == (old list)[..old count] + positions_of(bits, base, 64)

  for byte in 0..8 {
    invariant old count <= count <= old count + 8 * byte

    proof next_byte(bits, base, byte, 8)
    list_byte(u8.wrap(bits >> (8 * byte)), base + 8 * byte, edit list, edit count)
  }
}

// `base` plus the position of each set bit below `end`.
pub spec fn positions_of(mask: u64, base: Int, end: Int) -> [Int] {
  claim result.size <= max(end, 0)
  claim every position in result { has_bit(mask, position - base) and position - base < end }
  decreases max(end, 0)

  if end <= 0 { return [] }
  positions_of(mask, base, end - 1) + if has_bit(mask, end - 1) { [base + end - 1] } else { [] }
}

spec fn lists_bits(row: [u8; 8], byte: u64) -> Bool {
  opaque

  every i in 0..positions_of(byte, 0, 8).size { row[i] == positions_of(byte, 0, 8)[i] }
}

proof fn base_is_added(mask: u64, base: Int, end: Int) {
  require end >= 0

  claim positions_of(mask, base, end) == positions_of(mask, 0, end).map(bit => base + bit)
  claim positions_of(mask, base, end).size == range_list(0, end).count(bit => has_bit(mask, bit))
  decreases end

  if end > 0 { base_is_added(mask, base, end - 1) }
}

proof fn table_lists_bits(bits: u8, base: Int) {
  spec positions = positions_of(bits, base, 8)
  claim positions.size == bits.count_ones()
  claim every i in 0..positions.size { positions[i] == base + set_bits[bits][i] }

  base_is_added(bits, base, 8)
  prove lists_bits(set_bits[bits], bits)
  unfold lists_bits(set_bits[bits], bits)
}

proof fn next_byte(mask: u64, base: Int, byte: Int, end: Int) {
  require 0 <= byte < 8, 0 <= end <= 8

  spec bits = u8.wrap(mask >> (8 * byte))
  claim positions_of(mask, base, 8 * byte + end)
    == positions_of(mask, base, 8 * byte) + positions_of(bits, base + 8 * byte, end)

  decreases end

  if end > 0 {
    next_byte(mask, base, byte, end - 1)
    prove has_bit(bits, end - 1) == has_bit(mask, 8 * byte + end - 1)
  }
}
