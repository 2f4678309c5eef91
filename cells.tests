import ./cell { number_limit }

test "a link is kept whole, even if its number doesn't fit in a cell" {
  var cells = Cells.new()
  cells.grow_to(2)
  number = each(0, number_limit - 1, number_limit, number_limit + 1, u32.max_value())
  links: List<Link> = [
    :local(number),
    :root(number),
    :crossing(:first(number)),
    :crossing(:later(number)),
    :crossing(:later(Int(number) * 8)),
    :empty,
  ]

  for link in links {
    cells.set_link(1, link)
    expect cells.link_at(1) == link and cells.link_at(0) == :empty
  }
}
