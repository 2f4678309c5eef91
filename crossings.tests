import random

// Each link's cell is its position in `spots`.
test "each border has the same links as a plain list, and each spot finds its link" (seed: u32) {
  var crossings = Crossings.new(), rng = random.new(seed)
  var plain = [List<Crossing>(), List<Crossing>()], spots = List<Spot>()
  for _ in 0..2 { crossings.add_border() }
  for _ in 0..300 {
    border = u32(rng.below(2))
    choice = rng.below(100)
    if choice == 0 {
      crossings.clear(border)
      plain[border].clear()
    } else if choice < 35 and not plain[border].is_empty() {
      spot = spots[plain[border].swap_remove(rng.below(plain[border].size)).cell]
      if crossings.remove(spot) is some(moved) { spots[moved] = spot }
    } else {
      crossing = Crossing { cell: u32(spots.size), object: u32(choice) }
      spots.push(crossings.add(border, crossing))
      plain[border].push(crossing)
    }

    var listed = List<Crossing>()
    var upcoming: Spot? = if crossings.count(border) > 0 { :first(border) } else { none }
    while upcoming is some(spot) {
      listed.push(crossings.at(spot))
      upcoming = crossings.after(spot)
    }

    expect listed == plain[border] and crossings.count(border) == listed.size
    for crossing in listed {
      spot = spots[crossing.cell]
      expect crossings.at(spot) == crossing and crossings.border_of(spot) == border
    }
  }
}

test "blocks are used again" {
  var crossings = Crossings.new()
  crossings.add_border()
  for _ in 0..3 {
    for _ in 0..1 + 5 * block_size { _ = crossings.add(0, unused) }
    crossings.clear(0)
  }

  expect crossings.pool.blocks.size == 5
}
