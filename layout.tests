test "each row follows the one before, and owns its cells" (runs: List<(u8, u8)>) {
  var layout = Layout.new(), rows = List<Row>(), end: u64 = 0
  for (count, width) in runs {
    for _ in 0..count % 4 {
      size = u32(width % 4)
      if layout.is_choppy(rows.size) and count >= 128 {
        layout.chop(size)
      } else if size != layout.tail.width {
        layout.start_run(u32(rows.size), size)
      }

      rows.push(Row { start: end, size })
      end += size
      expect layout.tail.start_of(u32(rows.size)) == end
    }
  }

  for object, row in rows {
    expect layout.row(u32(object)) == row
    expect layout.cell_of(u32(object), -1) is none and layout.cell_of(u32(object), row.size) is none
    for link in 0..row.size {
      expect layout.cell_of(u32(object), link) == row.start + link
      expect layout.owner_of(u32(row.start + link)) == object
    }
  }
}
