test "each ring has the same items as a plain list" (moves: List<(u8, Bool)>) {
  var rings = Rings<Int>.new(), pair = [Ring {}, Ring {}], plain = [List<u32>(), List<u32>()]
  for _ in 0..6 { rings.add_item() }
  for (choice, is_second) in moves {
    item = u32(choice % 6)
    if choice % 7 == 6 {
      rings.move_all(edit pair[0], edit pair[1], proof_only(0), proof_only(1))
      plain = [[], plain[0] + plain[1]]
    } else if plain.find_where(items => items.has(item)) is some(side) {
      if is_second {
        rings.turn_to(edit pair[side], item, proof_only(side))
        while plain[side].last() != item { plain[side].rotate_left(1) }
      } else {
        rings.remove(edit pair[side], item, proof_only(side))
        plain[side].retain(each => each != item)
      }
    } else {
      rings.push(edit pair[Int(is_second)], item, proof_only(Int(is_second)))
      plain[Int(is_second)].push(item)
    }

    for side, ring in pair {
      expect rings.items(ring).list() == plain[side] and rings.last(ring) == plain[side].last()
      for i, each in plain[side] { expect rings.before(ring, each) == plain[side].get(i - 1) }
    }
  }
}
