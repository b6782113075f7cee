test "a table is laid out as the library's is, however its columns are aligned" {
  alignments: List<Align> = [each(:left, :right), each(:left, :right)]
  rows: List<List<Text>> = [["A", "A long heading"], ["青い空", "1"], ["e\u{301}", "青"]]
  var table = Table.new([(rows[0][0], alignments[0]), (rows[0][1], alignments[1])], 2)
  for cell in rows[1..].flatten() { table.add_label(Label.new(cell)) }

  var out = List<u8>()
  table.write(edit out)
  lines = unicode.format_table(rows, alignments).lines().map(line => "  {line}\n")
  expect out == lines.join("").bytes
}
