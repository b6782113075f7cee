test "an area is rounded to the nearest hundredth, and a half goes up" {
  expect "{Area.share_of(9_999, 1, 2)}" == "0.00"
  expect "{Area.share_of(10_000, 1, 2)}" == "0.01"
  expect "{Area.share_of(3_000_000_000, 2, 3)}" == "2,000.00"
}

test "a count is written as `with_commas` writes it" (count: Size) {
  var out = List<u8>()
  write_count(edit out, count)
  expect out == count.with_commas().bytes
}
