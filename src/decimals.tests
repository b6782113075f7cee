import random

// What `decode` has to do. It shares no code with `decode`, so that one slip can't change both.
fn plain_decode(before: State, text: [u8]) -> Decoded {
  var cells = List<u8>(), state = before
  for byte in text {
    is_separator = byte.is_space() or byte == '#'
    match state {
      :bad => break
      :comment => if byte == '\n' or byte == '\r' { state = :blank }
      :blank | :number(_) if is_separator => {
        if state is :number(value) { cells.push(value) }
        state = if byte == '#' { :comment } else { :blank }
      }
      :blank => state = if byte.is_digit() { :number(byte - '0') } else { :bad }
      :number(value) => {
        longer = 10 * Int(value) + Int(byte) - '0'
        state = if byte.is_digit() and longer <= 255 { :number(u8(longer)) } else { :bad }
      }
    }
  }

  Decoded { cells, state }
}

fn expect_same(before: State, text: [u8]) {
  expect decode(before, text) == plain_decode(before, text)
}

test "a piece carries on from the one before it" {
  expect decode(:number(2), "55#1\r007 12") == Decoded { cells: [255, 7], state: :number(12) }
  expect decode(:comment, "1 2\n3 4x 5 ") == Decoded { cells: [3], state: :bad }
}

test "every number up to 999 is read or refused inside a block" {
  for number in 0..1000 {
    text = "1 1 {number.zero_pad(1 + number % 4)}{" ".repeat(block_size)}"
    expected: List<u8> = if number <= 255 { [1, 1, u8(number)] } else { [1, 1] }
    expect decode(:blank, text).cells == expected
  }
}

test "every byte is read or refused inside a block" {
  for byte in 0..256 {
    expect_same(:blank, concat(["1 1 2", [u8(byte)], "3 ".repeat(40)]))
  }
}

test "an odd word can be anywhere in a block" {
  word = each("255", "256", "0001", "1000", "7#8\n", "x")
  for indent in 0..block_size + 8 {
    expect_same(:blank, "{" ".repeat(indent)}{word}{" 1".repeat(block_size)}")
  }
}

test "any numbers, spaces and comments match a plain decoder" (before: State, seed: u32) {
  var rng = random.new(seed), text = ""
  limit = [2, 48, 256, 258][rng.below(4)]
  for _ in 0..rng.below(300) {
    text.add(rng.below(limit).zero_pad(if rng.below(50) == 0 { 1 + rng.below(6) } else { 1 }))
    text.add(if rng.below(20) > 0 { " " } else { ["\n", "\r\n", "\t  ", "# 12 x\n"][rng.below(4)] })
  }

  expect_same(before, text[..rng.below(text.size + 1)])
}
