// Decodes the cells of a text grid, which are decimal numbers with spaces or comments between them.
// The text may be cut into pieces anywhere.
import masks

// Where a piece of text ends. After a word that isn't a number from 0 to 255, it stays `bad`.
pub type State = blank | number(u8) | comment | bad

// `cells` has the numbers that ended in a piece.
pub data Decoded { cells: List<u8>, state: State }

const block_size = 64
const max_digits = 3

type Block = [u8; block_size]

// A block's numbers are packed together 8 places at a time, by a shuffle that writes 16 bytes.
const groups = 4
const group_size = 8
const shuffle_size = 16

// For each mask of a group's places, the positions of its set bits.
const set_bits: List<[u8; shuffle_size]> = List.filled_by(256, positions_of_set_bits)

// What a digit is worth in each place, by its low four bits.
const tens: [u8; 16] = [0, 10, 20, 30, 40, 50, 60, 70, 80, 90, 0, 0, 0, 0, 0, 0]
const hundreds: [u8; 16] = [0, 100, 200, 0, 0, 0, 0, 0, 0, 0, 0, 0, 0, 0, 0, 0]

// For each value of a byte's low four bits, the space that has it. If there's none, it's a byte
// that doesn't.
const space_like: [u8; 16] = [' ', 0, 0, 0, 0, 0, 0, 0, 0, '\t', '\n', 0, 12, '\r', 0, 0]

// Decodes the piece that follows one which ended in the state `before`.
pub fn decode(before: State, text: [u8]) -> Decoded {
  tested claim same as plain_decode

  var cells = List.filled(text.size / 2 + 1 + shuffle_size, u8(0)), count: Size = 0
  var state = before, at: Size = 0, retry_at = max_digits
  while at < text.size and state is not :bad {
    if state is :blank and at >= retry_at {
      (at, count) = decode_blocks(text, at, edit cells, count)
      retry_at = at + block_size
      continue
    }

    next = state.after(text[at])
    if state is :number(value) and next is :blank | :comment {
      cells[count] = value
      count += 1
    }

    state = next
    at += 1
  }

  cells.truncate(count)
  Decoded { cells, state }
}

inline fn State.after(self, byte: u8) -> State {
  if self is :comment {
    return if byte is '\n' | '\r' { :blank } else { :comment }
  }

  if byte.is_space() { return :blank }
  if byte == '#' { return :comment }

  digit = byte.to_digit(10) else return :bad
  so_far = if self is :number(value) { Int(value) } else { 0 }
  :number(u8.of(10 * so_far + digit) else return :bad)
}

// Decodes from `start`, which follows a space, for as long as the blocks have only spaces and valid
// numbers of up to three digits. Returns where the next word starts, and the new count of cells.
simd fn decode_blocks(text: [u8], start: Size, edit cells: [u8], old_count: Size) -> (Size, Size) {
  require start >= max_digits

  var at = start, count = old_count, earlier_digits: u64 = 0
  while at + block_size <= text.size {
    // Each lane looks back at the three bytes before its own, for a number that ends there.
    block = load_block(text, at)
    (first, second, third) =
      (load_block(text, at - 3), load_block(text, at - 2), load_block(text, at - 1))
    digits = masks.bitmask_x64(k => block[k] -% '0' <= 9)
    after_one = (digits <<% 1) | (earlier_digits >> 63)
    after_two = after_one & ((digits <<% 2) | (earlier_digits >> 62))
    after_three = after_two & ((digits <<% 3) | (earlier_digits >> 61))
    ends = after_one & ~digits

    var last_two = [u8(0); block_size], values = [u8(0); block_size]
    for k in 0..block_size {
      last_two[k] = (third[k] & 15) +% only_if(after_two, k, tens[second[k] & 15])
    }

    for k in 0..block_size {
      values[k] = only_if(ends, k, last_two[k] +% only_if(after_three, k, hundreds[first[k] & 15]))
    }

    too_large =
      masks.bitmask_x64(k => first[k] > '2') | masks.bitmask_x64(k => values[k] < last_two[k])
    spaces = masks.bitmask_x64(k => block[k] == space_like[block[k] & 15])
    if (after_three & (digits | too_large)) | ~(digits | spaces) != 0 { break }

    count = pack(values, ends, edit cells, count)
    earlier_digits = digits
    at += block_size
  }

  while at > start and text[at - 1].is_digit() { at -= 1 }
  (at, count)
}

inline fn load_block(text: [u8], at: Size) -> Block {
  bytes = text[at..at + block_size]
  var block = [u8(0); block_size]
  for k in 0..block_size { block[k] = bytes[k] }
  block
}

inline fn only_if(mask: u64, lane: masks.Lane64, value: u8) -> u8 {
  if (mask >> lane) & 1 == 1 { value } else { 0 }
}

// Writes the values that `ends` marks after the first `count` cells, and returns the new count. The
// other values are 0.
inline fn pack(values: Block, ends: u64, edit cells: [u8], old_count: Size) -> Size {
  // Two numbers can't end side by side, so each pair of lanes shares a place.
  var places = [u8(0); block_size / 2]
  for k in 0..block_size / 2 { places[k] = values[2 * k] | values[2 * k + 1] }

  // This leaves a mask of each group's places in the low half of each 16 bits.
  var filled = (ends | (ends >> 1)) & 0x5555_5555_5555_5555
  filled = (filled | (filled >> 1)) & 0x3333_3333_3333_3333
  filled = (filled | (filled >> 2)) & 0x0f0f_0f0f_0f0f_0f0f
  filled |= filled >> 4

  var positions = [u8(0); block_size], packed = [u8(0); block_size]
  for group in 0..groups {
    row = set_bits[u8.wrap(filled >> (16 * group))]
    for k in 0..shuffle_size { positions[group * shuffle_size + k] = row[k] }
  }

  for k in 0..block_size {
    packed[k] = places[(positions[k] +% u8(k / shuffle_size * group_size)) & 31]
  }

  var count = old_count
  for group in 0..groups {
    edit to = cells[count..count + shuffle_size]
    for k in 0..shuffle_size { to[k] = packed[group * shuffle_size + k] }
    count += u8.wrap(filled >> (16 * group)).count_ones()
  }

  count
}

fn positions_of_set_bits(mask: Int) -> [u8; shuffle_size] {
  var positions = [u8(0); shuffle_size], count = 0
  for bit in 0..group_size {
    if (mask >> bit) & 1 == 0 { continue }
    positions[count] = u8(bit)
    count += 1
  }

  positions
}

// What `decode` has to do. It shares no code with `decode`, so that one slip can't change both.
fn plain_decode(before: State, text: [u8]) -> Decoded {
  var cells = List<u8>(), state = before
  for byte in text {
    is_separator = byte.is_space() or byte == '#'
    match state {
      :bad => break
      :comment => if byte == '\n' or byte == '\r' { state = :blank }
      :blank | :number(_) if is_separator => {
        if state is :number(value) { cells.push(value) }
        state = if byte == '#' { :comment } else { :blank }
      }
      :blank => state = if byte.is_digit() { :number(byte - '0') } else { :bad }
      :number(value) => {
        longer = 10 * Int(value) + Int(byte) - '0'
        state = if byte.is_digit() and longer <= 255 { :number(u8(longer)) } else { :bad }
      }
    }
  }

  Decoded { cells, state }
}
