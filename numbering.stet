// Numbers keys in the order that they're added. A close makes one or two of these and most stay
// small, so it's built to start more cheaply than a Set.

// Up to this many keys are searched one by one.
const max_unhashed = 8

pub type Numbering {
  pub readonly keys: List<u64> = [],
  // A key's number plus one is in the first bucket from its hash that was free, and 0 is free. The
  // size is at least twice the number of keys.
  buckets: List<Size> = [],
}
  claim every j in 0..@keys.size {
    every i in 0..j { @keys[i] != @keys[j] }
  }
  claim if @keys.size > max_unhashed {
    is_table(@buckets, @keys, @keys.size)
  } else {
    @buckets.is_empty()
  }

pub inline fn Numbering.new() -> Numbering {
  claim result.keys == []

  var numbering = Numbering {}
  numbering.keys.reserve_exact(max_unhashed)
  numbering
}

pub fn Numbering.size(self) -> Size { @keys.size }

pub inline fn Numbering.find(self, key: u64) -> Int? {
  claim if result is some(number) {
    0 <= number < @keys.size and @keys[number] == key
  } else {
    not @keys.has(key)
  }

  if @buckets.is_empty() { return @keys.find_where(each => each == key) }
  Size.of(@buckets[bucket_for(@buckets, @keys, key)] - 1)
}

pub inline fn Numbering.has(self, key: u64) -> Bool { @find(key) is not none }

// Returns the key's number, which is the next one if the key is new.
pub inline fn Numbering.add(edit self, key: u64) -> ignorable Int {
  claim @keys == if (old @keys).has(key) { old @keys } else { old @keys + [key] }
  claim 0 <= result < @keys.size and @keys[result] == key

  if @find(key) is some(number) { return number }
  @keys.push(key)
  if @keys.size > max_unhashed {
    if @keys.size > @buckets.size / 2 {
      rehash(edit @buckets, edit @keys)
    } else {
      enter(edit @buckets, @keys, @keys.size - 1)
    }
  }

  @keys.size - 1
}

// Returns the bucket that has a key, or the one where it would go.
inline fn bucket_for(buckets: [Size], keys: [u64], key: u64) -> Int {
  spec first = first_bucket(key, buckets.size)

  claim 0 <= first < buckets.size and 0 <= result < buckets.size
  claim buckets[result] == 0 or keys.get(buckets[result] - 1) == key
  claim every at, entry in buckets {
    if is_on_the_way(first, at, result) { entry != 0 and keys.get(entry - 1) != key }
  }

  var found = first_bucket(key, buckets.size)
  while buckets[found] != 0 and keys[buckets[found] - 1] != key {
    invariant found == first or 0 <= first < buckets.size

    // Each bucket so far has some other key.
    invariant every at, entry in buckets {
      if is_on_the_way(first, at, found) { entry != 0 and keys.get(entry - 1) != key }
    }

    found = if found + 1 == buckets.size { 0 } else { found + 1 }
  }

  found
}

inline fn first_bucket(key: u64, size: Size) -> Int {
  Int((key *% 0x9e37_79b9_7f4a_7c15).mul_high(u64(size)))
}

inline fn enter(edit buckets: List<Size>, keys: [u64], number: Size) {
  proved require number < keys.size and is_table(buckets, keys, number)
  proved require every i in 0..number { keys[i] != keys[number] }
  claim is_table(buckets, keys, number + 1)

  buckets[bucket_for(buckets, keys, keys[number])] = number + 1
}

fn rehash(edit buckets: List<Size>, edit keys: List<u64>) {
  proved require every j in 0..keys.size {
    every i in 0..j { keys[i] != keys[j] }
  }

  claim keys == old keys and is_table(buckets, keys, keys.size)

  buckets = List<Size>.filled(max(128, 2 * buckets.size), 0)
  keys.reserve_exact(buckets.size / 2 + 1 - keys.size)
  for number in 0..keys.size { enter(edit buckets, keys, number) }
}

// Says that a search from one bucket to another passes this one, going around the end if need be.
spec fn is_on_the_way(from: Int, at: Int, to: Int) -> Bool {
  if from <= to { from <= at < to } else { from <= at or at < to }
}

// Each of the first keys is in a bucket, with no free one on the way there.
spec fn is_table(buckets: [Size], keys: [u64], count: Int) -> Bool {
  opaque

  0 < buckets.size <= 1 << 48
    and count <= keys.size
    and (every number in 0..count { buckets.has(number + 1) })
    and every to, entry in buckets {
      entry <= count and every at in 0..buckets.size {
        if entry != 0 and is_on_the_way(first_bucket(keys[entry - 1], buckets.size), at, to) {
          buckets[at] != 0
        }
      }
    }
}
