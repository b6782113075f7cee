// Decodes the cells of a text grid, which are decimal numbers with spaces or comments between them.
// The text may be cut into pieces anywhere.
part proofs/decimals

import masks

// Where a piece of text ends. After a word that isn't a number from 0 to 255, it stays `bad`.
pub type State = blank | number(u8) | comment | bad

// `cells` has the numbers that ended in a piece.
pub data Decoded { cells: List<u8>, state: State }

// The rule for text, a byte at a time. It shares no code with `decode`.
spec fn next_state(state: State, byte: u8) -> State {
  opaque

  so_far = match state {
    :bad => return :bad
    :comment => return if byte == '\n' or byte == '\r' { :blank } else { :comment }
    :blank => 0
    :number(value) => Int(value)
  }

  if byte.is_space() { return :blank }
  if byte == '#' { return :comment }
  longer = 10 * so_far + byte - '0'
  if '0' <= byte <= '9' and longer <= 255 { :number(u8(longer)) } else { :bad }
}

// The state after the text's first `size` bytes.
pub spec fn state_at(before: State, text: [u8], size: Int) -> State {
  opaque

  require 0 <= size <= text.size
  decreases size

  if size == 0 { before } else { next_state(state_at(before, text, size - 1), text[size - 1]) }
}

// The numbers that have been ended by a space or a comment in those bytes.
pub spec fn cells_at(before: State, text: [u8], size: Int) -> [u8] {
  opaque

  require 0 <= size <= text.size
  decreases size
  claim result.size + Int(state_at(before, text, size) is :number(_))
    <= size + Int(before is :number(_))

  if size == 0 { return [] }
  earlier = cells_at(before, text, size - 1)
  if state_at(before, text, size - 1) is :number(value)
      and (text[size - 1].is_space() or text[size - 1] == '#') {
    earlier + [value]
  } else {
    earlier
  }
}

// All the numbers of a whole text, whose end also ends a number.
pub spec fn numbers_in(text: [u8]) -> [u8] {
  claim result.size <= text.size

  cells_at(:blank, text, text.size)
    + if state_at(:blank, text, text.size) is :number(last) { [last] } else { [] }
}

pub spec fn Decoded.is_of(self, before: State, text: [u8]) -> Bool {
  @cells == cells_at(before, text, text.size) and @state == state_at(before, text, text.size)
}

const block_size = 64
const max_digits = 3

type Block = [u8; block_size]

// A block's numbers are packed together 8 places at a time, by a shuffle that writes 16 bytes.
const groups = 4
const group_size = 8
const shuffle_size = 16

// For each mask of a group's places, the positions of its set bits.
const set_bits: List<[u8; shuffle_size]> = List.filled_by(256, positions_of_set_bits)

// What a digit is worth in each place, by its low four bits.
const tens: [u8; 16] = [0, 10, 20, 30, 40, 50, 60, 70, 80, 90, 0, 0, 0, 0, 0, 0]
const hundreds: [u8; 16] = [0, 100, 200, 0, 0, 0, 0, 0, 0, 0, 0, 0, 0, 0, 0, 0]

// For each value of a byte's low four bits, the space that has it. If there's none, it's a byte
// that doesn't.
const space_like: [u8; 16] = [' ', 0, 0, 0, 0, 0, 0, 0, 0, '\t', '\n', 0, 12, '\r', 0, 0]

// Decodes the piece that follows one which ended in the state `before`.
pub fn decode(before: State, text: [u8]) -> Decoded {
  claim result.is_of(before, text)

  var cells = List.filled(text.size / 2 + 1 + shuffle_size, u8(0)), count: Size = 0
  var state = before, at: Size = 0, retry_at = max_digits
  while at < text.size and state is not :bad {
    invariant state == state_at(before, text, at) and cells[..count] == cells_at(before, text, at)

    if state is :blank and at >= retry_at {
      (at, count) = decode_blocks(proof_only(before), text, at, edit cells, count)
      retry_at = at + block_size
      continue
    }

    next = state.after(text[at])
    if state is :number(value) and next is :blank | :comment {
      cells[count] = value
      count += 1
    }

    state = next
    at += 1
  }

  proof if state is :bad { stays_bad(before, text, at, text.size) }
  cells.truncate(count)
  Decoded { cells, state }
}

inline fn State.after(self, byte: u8) -> State {
  claim self is :bad or result == next_state(self, byte)

  if self is :comment {
    return if byte is '\n' | '\r' { :blank } else { :comment }
  }

  if byte.is_space() { return :blank }
  if byte == '#' { return :comment }

  digit = byte.to_digit(10) else return :bad
  so_far = if self is :number(value) { Int(value) } else { 0 }
  :number(u8.of(10 * so_far + digit) else return :bad)
}

// Decodes from `start`, which follows a space, for as long as the blocks have only spaces and valid
// numbers of up to three digits. Returns where the next word starts, and the new count of cells.
simd fn decode_blocks(
  before: ProofOnly<State>,
  text: [u8],
  start: Size,
  edit cells: [u8],
  old_count: Size,
) -> (Size, Size) {
  require start >= max_digits
  proved require is_between_words(before, text, start, cells, old_count)
  claim is_between_words(before, text, result.0, cells, result.1)

  var at = start, count = old_count, earlier_digits: u64 = 0
  while at + block_size <= text.size {
    invariant is_between_words(before, text, at - run(text, start, at), cells, count)
    invariant run(text, start, at) < max_digits or not is_digit_at(text, start, at - max_digits - 1)

    var values = [u8(0); block_size]
    (digits, ends) = read_block(text, proof_only(start), at, earlier_digits, edit values) else break
    spec (cells_before, count_before) = (cells, count)
    count = pack(values, ends, edit cells, count)
    proof block_is_decoded(
      before, text, start, at, values, ends, cells_before, count_before, cells, block_size,
    )
    earlier_digits = digits
    at += block_size
  }

  while at > start and text[at - 1].is_digit() { at -= 1 }

  (at, count)
}

// Returns a mask of the block's digits, and one of the bytes just after its numbers, where it
// leaves their values. Returns none if the block has anything else.
inline fn read_block(
  text: [u8],
  start: ProofOnly<Size>,
  at: Size,
  earlier_digits: u64,
  edit values: Block,
) -> (u64, u64)? {
  proved require max_digits <= start <= at, at + block_size <= text.size
  proved require marks_digits(earlier_digits, text, start, at - block_size)
  claim if result is some((digits, ends)) {
    marks_digits(digits, text, start, at) and are_numbers(values, ends, text, start, at)
  }

  // Each lane looks back at the three bytes before its own, for a number that ends there.
  block = load_block(text, at)
  (first, second, third) =
    (load_block(text, at - 3), load_block(text, at - 2), load_block(text, at - 1))
  digits = masks.bitmask_x64(k => block[k] -% '0' <= 9)
  after_one = (digits <<% 1) | (earlier_digits >> 63)
  after_two = after_one & ((digits <<% 2) | (earlier_digits >> 62))
  after_three = after_two & ((digits <<% 3) | (earlier_digits >> 61))
  ends = after_one & ~digits
  proof marks_runs(digits, earlier_digits, after_one, after_two, after_three, text, start, at)

  var last_two = [u8(0); block_size]
  for k in 0..block_size {
    last_two[k] = (third[k] & 15) +% only_if(after_two, k, tens[second[k] & 15])
  }

  for k in 0..block_size {
    values[k] = only_if(ends, k, last_two[k] +% only_if(after_three, k, hundreds[first[k] & 15]))
  }

  too_large =
    masks.bitmask_x64(k => first[k] > '2') | masks.bitmask_x64(k => values[k] < last_two[k])
  spaces = masks.bitmask_x64(k => block[k] == space_like[block[k] & 15])
  odd = (after_three & (digits | too_large)) | ~(digits | spaces)
  if odd != 0 { return none }

  prove every k in 0..block_size {
    is_number(values[k], has_bit(ends, k), text, start, at + k)
  } by {
    prove not has_bit(odd, k)
    prove has_bit(digits, k) or has_bit(spaces, k)
    prove if has_bit(after_three, k) { not has_bit(digits, k) and not has_bit(too_large, k) }
    prove has_bit(ends, k) == (has_bit(after_one, k) and not has_bit(digits, k))
    prove has_bit(too_large, k) == (first[k] > '2' or values[k] < last_two[k])
    is_space_like(block[k])
    digit_is_worth(first[k])
    digit_is_worth(second[k])
    digit_is_worth(third[k])
    lane_is_number(values[k], last_two[k], has_bit(ends, k), text, start, at + k)
  }

  (digits, ends)
}

inline fn load_block(text: [u8], at: Size) -> Block {
  claim at + block_size <= text.size and every k in 0..block_size { result[k] == text[at + k] }

  bytes = text[at..at + block_size]
  var block = [u8(0); block_size]
  for k in 0..block_size { block[k] = bytes[k] }
  block
}

inline fn only_if(mask: u64, lane: masks.Lane64, value: u8) -> u8 {
  if (mask >> lane) & 1 == 1 { value } else { 0 }
}

// Writes the values that `ends` marks after the first `count` cells, and returns the new count. The
// other values are 0.
inline fn pack(values: Block, ends: u64, edit cells: [u8], old_count: Size) -> Size {
  proved require are_apart(values, ends), old_count <= cells.size
  claim result == old_count + rank(ends, block_size)
  claim is_packed(cells, old cells, old_count, values, ends, block_size)

  // Two numbers can't end side by side, so each pair of lanes shares a place.
  var places = [u8(0); block_size / 2]
  for k in 0..block_size / 2 { places[k] = values[2 * k] | values[2 * k + 1] }

  filled = filled_places(ends)
  var positions = [u8(0); block_size], packed = [u8(0); block_size]
  for group in 0..groups {
    row = set_bits[group_mask(filled, group)]
    for k in 0..shuffle_size { positions[group * shuffle_size + k] = row[k] }
  }

  for k in 0..block_size {
    packed[k] = places[(positions[k] +% u8(k / shuffle_size * group_size)) & 31]
  }

  var count = old_count
  for group in 0..groups {
    invariant count == old_count + rank(ends, 2 * group_size * group)

    spec cells_before = cells
    proof group_is_shuffled(values, ends, filled, places, positions, packed, group)
    edit to = cells[count..count + shuffle_size]
    for k in 0..shuffle_size { to[k] = packed[group * shuffle_size + k] }
    proof group_is_packed(cells, cells_before, old cells, old_count, values, ends, packed, group)
    count += group_mask(filled, group).count_ones()
  }

  count
}

// Leaves a mask of each group's places in the low half of each 16 bits.
inline fn filled_places(ends: u64) -> u64 {
  claim are_places(result, ends)

  var filled = (ends | (ends >> 1)) & 0x5555_5555_5555_5555
  filled = (filled | (filled >> 1)) & 0x3333_3333_3333_3333
  filled = (filled | (filled >> 2)) & 0x0f0f_0f0f_0f0f_0f0f
  filled | (filled >> 4)
}

inline fn group_mask(filled: u64, group: Int) -> u8 {
  require 0 <= group < groups

  u8.wrap(filled >> (16 * group))
}

fn positions_of_set_bits(mask: Int) -> [u8; shuffle_size] {
  var positions = [u8(0); shuffle_size], count = 0
  for bit in 0..group_size {
    if (mask >> bit) & 1 == 0 { continue }
    positions[count] = u8(bit)
    count += 1
  }

  positions
}
