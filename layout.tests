test "each row follows the one before, and owns its cells" (runs: List<(u8, u8)>) {
  var layout = Layout.new(), rows = List<Row>(), end: Size = 0
  for (count, width) in runs {
    for _ in 0..count % 4 {
      size = u32(width % 4)
      if size != layout.tail.width { layout.start_run(u32(rows.size), size) }
      rows.push(Row { start: end, size })
      end += size
      expect layout.tail.start_of(u32(rows.size)) == end
    }
  }

  for object, row in rows {
    expect layout.row(u32(object)) == row
    for cell in row.start..row.start + row.size { expect layout.owner_of(u32(cell)) == object }
  }
}
