// Decoding a block at once gives what the rule gives a byte at a time.
part of decimals

proof fn stays_bad(before: State, text: [u8], from: Int, to: Int) {
  require 0 <= from <= to <= text.size, state_at(before, text, from) is :bad
  decreases to - from
  claim state_at(before, text, to) is :bad
    and cells_at(before, text, to) == cells_at(before, text, from)

  if from < to { stays_bad(before, text, from, to - 1) }
}

proof fn carries_on(text: [u8], start: Int, piece: [u8], size: Int) {
  require appears_at(text, piece, start), 0 <= size <= piece.size
  decreases size

  spec state = state_at(:blank, text, start)
  claim state_at(:blank, text, start + size) == state_at(state, piece, size)
  claim cells_at(:blank, text, start + size)
    == cells_at(:blank, text, start) + cells_at(state, piece, size)

  if size > 0 { carries_on(text, start, piece, size - 1) }
}

// A text gives the same numbers wherever it's cut.
pub proof fn piece_is_decoded(text: [u8], start: Int, piece: [u8], decoded: Decoded) {
  require appears_at(text, piece, start), decoded.is_of(state_at(:blank, text, start), piece)

  spec end = start + piece.size
  spec earlier = cells_at(:blank, text, start)
  claim state_at(:blank, text, end) == decoded.state
  claim cells_at(:blank, text, end).size == earlier.size + decoded.cells.size
  claim appears_at(numbers_in(text), decoded.cells, earlier.size)

  carries_on(text, start, piece, piece.size)
  carries_on(text, end, text[end..], text.size - end)
}

// Whether the text is decoded up to `at`, where no word or comment is open.
spec fn is_between_words(before: State, text: [u8], at: Int, cells: [u8], count: Int) -> Bool {
  0 <= at <= text.size
    and 0 <= count <= cells.size
    and state_at(before, text, at) is :blank
    and cells[..count] == cells_at(before, text, at)
}

// Lanes

spec fn is_digit_at(text: [u8], start: Int, at: Int) -> Bool {
  at >= start and 0 <= at < text.size and '0' <= text[at] <= '9'
}

spec fn marks_digits(mask: u64, text: [u8], start: Int, at: Int) -> Bool {
  every k in 0..block_size { has_bit(mask, k) == is_digit_at(text, start, at + k) }
}

// How many digits come just before `at`, up to three.
spec fn run(text: [u8], start: Int, at: Int) -> Int {
  if not is_digit_at(text, start, at - 1) { return 0 }
  if not is_digit_at(text, start, at - 2) { return 1 }
  if not is_digit_at(text, start, at - 3) { 2 } else { 3 }
}

spec fn run_value(text: [u8], start: Int, at: Int) -> Int {
  size = run(text, start, at)
  (if size >= 1 { text[at - 1] - '0' } else { 0 })
    + (if size >= 2 { 10 * (text[at - 2] - '0') } else { 0 })
    + (if size >= 3 { 100 * (text[at - 3] - '0') } else { 0 })
}

// Whether a lane has a digit of a short number, or a space and the value of any number before it.
spec fn is_number(value: u8, is_end: Bool, text: [u8], start: Int, at: Int) -> Bool {
  opaque

  if is_digit_at(text, start, at) {
    run(text, start, at) < max_digits and not is_end and value == 0
  } else {
    text.get(at) is some(byte)
      and byte.is_space()
      and is_end == (run(text, start, at) > 0)
      and value == run_value(text, start, at)
  }
}

spec fn are_numbers(values: Block, ends: u64, text: [u8], start: Int, at: Int) -> Bool {
  every k in 0..block_size { is_number(values[k], has_bit(ends, k), text, start, at + k) }
}

proof fn marks_runs(
  digits: u64,
  earlier: u64,
  one: u64,
  two: u64,
  three: u64,
  text: [u8],
  start: Int,
  at: Int,
) {
  require marks_digits(digits, text, start, at), marks_digits(earlier, text, start, at - block_size)
  require one == (digits <<% 1) | (earlier >> 63)
  require two == one & ((digits <<% 2) | (earlier >> 62))
  require three == two & ((digits <<% 3) | (earlier >> 61))
  claim every k in 0..block_size {
    size = run(text, start, at + k)
    has_bit(one, k) == (size >= 1)
      and has_bit(two, k) == (size >= 2)
      and has_bit(three, k) == (size >= 3)
  }
}

proof fn is_space_like(byte: u8) { claim (byte == space_like[byte & 15]) == byte.is_space() }

proof fn digit_is_worth(byte: u8) {
  claim if '0' <= byte <= '9' {
    byte & 15 == byte - '0' and tens[byte & 15] == 10 * (byte - '0')
  }

  claim if '0' <= byte <= '2' { hundreds[byte & 15] == 100 * (byte - '0') }
}

proof fn lane_is_number(value: u8, last_two: u8, is_end: Bool, text: [u8], start: Int, at: Int) {
  require max_digits <= at < text.size

  spec size = run(text, start, at)

  require is_digit_at(text, start, at) or text[at].is_space()
  require is_end == (size >= 1 and not is_digit_at(text, start, at))
  require last_two == (text[at - 1] & 15) +% (if size >= 2 { tens[text[at - 2] & 15] } else { 0 })
  require value
    == if is_end {
      last_two +% (if size >= 3 { hundreds[text[at - 3] & 15] } else { 0 })
    } else {
      0
    }

  require size < 3 or (is_end and text[at - 3] <= '2' and value >= last_two)

  claim is_number(value, is_end, text, start, at)
}

// Packing

// How many of the mask's first `size` bits are set.
spec fn rank(mask: u64, size: Int) -> Int {
  decreases size
  claim 0 <= result <= max(size, 0)

  if size <= 0 { 0 } else { rank(mask, size - 1) + Int(has_bit(mask, size - 1)) }
}

proof fn rank_grows(mask: u64, size: Int) {
  decreases size
  claim every k in 0..size { rank(mask, k) + Int(has_bit(mask, k)) <= rank(mask, size) }

  if size > 0 { rank_grows(mask, size - 1) }
}

spec fn are_apart(values: Block, ends: u64) -> Bool {
  every k in 0..block_size {
    if has_bit(ends, k) { not has_bit(ends, k + 1) } else { values[k] == 0 }
  }
}

spec fn are_places(filled: u64, ends: u64) -> Bool {
  every group in 0..4 {
    every i in 0..8 {
      has_bit(filled, 16 * group + i)
        == (has_bit(ends, 16 * group + 2 * i) or has_bit(ends, 16 * group + 2 * i + 1))
    }
  }
}

// Whether the numbers that end in the first `size` lanes follow the first `count` cells.
spec fn is_packed(
  cells: [u8],
  before: [u8],
  count: Int,
  values: Block,
  ends: u64,
  size: Int,
) -> Bool {
  size <= block_size
    and count >= 0
    and cells.size == before.size
    and count + rank(ends, size) <= cells.size
    and (every i in 0..count { cells[i] == before[i] })
    and every k in 0..size {
      not has_bit(ends, k) or cells.get(count + rank(ends, k)) == values[k]
    }
}

spec fn position_for(filled: u64, k: Int) -> u8 {
  require 0 <= k < block_size

  set_bits[group_mask(filled, k / shuffle_size)][k % shuffle_size]
}

spec fn lists_bits(row: [u8; shuffle_size], mask: u8) -> Bool {
  every i in 0..group_size { not has_bit(mask, i) or row[rank(mask, i)] == i }
}

// The build checks every row of the table.
const table_is_right: Bool = lists_all_bits(set_bits)

fn lists_all_bits(table: [[u8; shuffle_size]]) -> Bool {
  claim if result {
    table.size == 256 and every mask in 0..256 { lists_bits(table[mask], u8(mask)) }
  }

  if table.size != 256 { return false }
  for mask in 0..256 {
    if not lists_its_bits(table[mask], u8(mask)) { return false }
  }

  true
}

fn lists_its_bits(row: [u8; shuffle_size], mask: u8) -> Bool {
  claim if result { lists_bits(row, mask) }

  var count: Size = 0
  for bit in 0..group_size {
    if (mask >> bit) & 1 == 0 { continue }
    if row[count] != bit { return false }
    count += 1
  }

  true
}

proof fn row_lists_bits(mask: u8) {
  claim set_bits.size == 256 and lists_bits(set_bits[mask], mask)

  prove table_is_right
}

proof fn ranks_agree(ends: u64, mask: u8, first: Int, size: Int) {
  require first >= 0, 0 <= size <= group_size
  require every i in 0..group_size {
    Int(has_bit(mask, i))
      == Int(has_bit(ends, first + 2 * i)) + Int(has_bit(ends, first + 2 * i + 1))
  }

  decreases size
  claim rank(ends, first + 2 * size) == rank(ends, first) + rank(mask, size)

  if size > 0 { ranks_agree(ends, mask, first, size - 1) }
}

// Whether a group's numbers are at the start of its part of `packed`.
spec fn is_shuffled(packed: Block, values: Block, ends: u64, group: Int) -> Bool {
  0 <= group < groups and every k in 16 * group..16 * group + 16 {
    not has_bit(ends, k)
      or (0 <= rank(ends, k) - rank(ends, 16 * group) < shuffle_size
        and packed[16 * group + rank(ends, k) - rank(ends, 16 * group)] == values[k])
  }
}

proof fn group_is_shuffled(
  values: Block,
  ends: u64,
  filled: u64,
  places: [u8; 32],
  positions: Block,
  packed: Block,
  group: Int,
) {
  require 0 <= group < groups, are_apart(values, ends), are_places(filled, ends)
  require every k in 0..32 { places[k] == values[2 * k] | values[2 * k + 1] }
  require every k in 0..block_size { positions[k] == position_for(filled, k) }
  require every k in 0..block_size {
    packed[k] == places[(positions[k] +% u8(k / shuffle_size * group_size)) & 31]
  }

  claim is_shuffled(packed, values, ends, group)
  claim rank(ends, 16 * group + 16)
    == rank(ends, 16 * group) + group_mask(filled, group).count_ones()

  spec (mask, first) = (group_mask(filled, group), 16 * group)

  ranks_agree(ends, mask, first, group_size)
  row_lists_bits(mask)
  prove every k in first..first + 16 {
    if has_bit(ends, k) {
      0 <= rank(ends, k) - rank(ends, first) < shuffle_size
        and packed[first + rank(ends, k) - rank(ends, first)] == values[k]
    }
  } by {
    spec i = (k - first) / 2
    spec to = first + rank(mask, i)
    ranks_agree(ends, mask, first, i)
    prove has_bit(mask, i) and rank(ends, k) == rank(ends, first + 2 * i)
    prove positions[to] == i
    prove places[group * group_size + i] == values[k]
  }
}

proof fn group_is_packed(
  cells: [u8],
  earlier: [u8],
  before: [u8],
  count: Int,
  values: Block,
  ends: u64,
  packed: Block,
  group: Int,
) {
  spec at = count + rank(ends, 16 * group)

  require is_shuffled(packed, values, ends, group),
    is_packed(earlier, before, count, values, ends, 16 * group)
  require cells.size == earlier.size,
    at + shuffle_size <= cells.size,
    rank(ends, 16 * group + 16) <= rank(ends, 16 * group) + shuffle_size
  require every i in 0..at { cells[i] == earlier[i] }
  require every k in 0..shuffle_size { cells[at + k] == packed[16 * group + k] }

  claim is_packed(cells, before, count, values, ends, 16 * group + 16)

  rank_grows(ends, 16 * group)
}

// Blocks

proof fn lane_is_decoded(before: State, text: [u8], start: Int, at: Int, value: u8, is_end: Bool) {
  spec word = at - run(text, start, at)
  spec next_word = at + 1 - run(text, start, at + 1)

  require is_number(value, is_end, text, start, at),
    0 <= word <= text.size,
    state_at(before, text, word) is :blank

  claim 0 <= next_word <= text.size and state_at(before, text, next_word) is :blank
  claim cells_at(before, text, next_word)
    == cells_at(before, text, word) + if is_end { [value] } else { [] }
  claim run(text, start, at + 1) < max_digits or not is_digit_at(text, start, at - max_digits)
}

proof fn block_is_decoded(
  before: State,
  text: [u8],
  start: Int,
  at: Int,
  values: Block,
  ends: u64,
  earlier: [u8],
  count: Int,
  cells: [u8],
  size: Int,
) {
  require 0 <= size <= block_size, are_numbers(values, ends, text, start, at)
  require is_between_words(before, text, at - run(text, start, at), earlier, count)
  require is_packed(cells, earlier, count, values, ends, block_size)
  decreases size
  claim is_between_words(
    before,
    text,
    at + size - run(text, start, at + size),
    cells,
    count + rank(ends, size),
  )
  claim size == 0
    or run(text, start, at + size) < max_digits
    or not is_digit_at(text, start, at + size - max_digits - 1)

  if size > 0 {
    block_is_decoded(before, text, start, at, values, ends, earlier, count, cells, size - 1)
    lane_is_decoded(before, text, start, at + size - 1, values[size - 1], has_bit(ends, size - 1))
  }
}
