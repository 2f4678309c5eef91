// Numbers keys in the order that they're added. A close makes one or two of these and most stay
// small, so it's built to start more cheaply than a Set.

// Up to this many keys are searched one by one.
const max_unhashed = 8

pub type Numbering {
  pub readonly keys: List<u64> = [],
  // A key's number plus one is in the first bucket from its hash that was free, and 0 is free. The
  // size is a power of two, and at least twice the number of keys.
  buckets: List<Size> = [],
}

pub inline fn Numbering.new() -> Numbering {
  var numbering = Numbering {}
  numbering.keys.reserve_exact(max_unhashed)
  numbering
}

pub fn Numbering.size(self) -> Size { @keys.size }

pub inline fn Numbering.find(self, key: u64) -> Int? {
  if @buckets.is_empty() { return @keys.find_where(each => each == key) }
  Size.of(@buckets[@bucket_for(key)] - 1)
}

pub inline fn Numbering.has(self, key: u64) -> Bool { @find(key) is not none }

// Returns the key's number, which is the next one if the key is new.
pub inline fn Numbering.add(edit self, key: u64) -> ignorable Int {
  if @find(key) is some(number) { return number }
  @keys.push(key)
  if @keys.size > max_unhashed {
    if @keys.size > @buckets.size / 2 { @rehash() } else { @buckets[@bucket_for(key)] = @keys.size }
  }

  @keys.size - 1
}

// Returns the bucket that has a key, or the one where it would go.
inline fn Numbering.bucket_for(self, key: u64) -> Int {
  var at = Int((key *% 0x9e37_79b9_7f4a_7c15).mul_high(u64(@buckets.size)))
  while @buckets[at] != 0 and @keys[@buckets[at] - 1] != key { at = (at + 1) & (@buckets.size - 1) }
  at
}

fn Numbering.rehash(edit self) {
  @buckets = List<Size>.filled(max(128, 2 * @buckets.size), 0)
  @keys.reserve_exact(@buckets.size / 2 + 1 - @keys.size)
  for number, key in @keys { @buckets[@bucket_for(key)] = number + 1 }
}
