import random

test "it numbers keys as a plain list does" (seed: u32, spacing: u32) {
  var numbering = Numbering.new(), plain = List<u64>(), rng = random.new(seed)
  for _ in 0..300 {
    key = u64(rng.below(400)) * spacing
    expect numbering.find(key) == plain.find(key)
    plain.push_unique(key)
    expect numbering.add(key) == plain.find(key)
  }

  expect numbering.keys == plain
}
