// Numbers objects in the order that a copy finds them.

import ./graph { Place }
import ./numbering { Numbering }

pub type Places { numbering: Numbering, pub readonly list: ProofOnly<List<Place>> = proof_only([]) }
  claim @list.size == @numbering.keys.size
  claim every number, place in @list { @numbering.keys[number] == key_of(place) }
  claim every j in 0..@list.size {
    every i in 0..j { @list[i] != @list[j] }
  }

pub inline fn Places.new() -> Places {
  claim result.list == []

  Places { numbering: Numbering.new() }
}

pub inline fn Places.size(self) -> Size {
  claim result == @list.size

  @numbering.size()
}

pub inline fn Places.at(self, number: Int) -> Place {
  claim 0 <= number < @list.size and result == @list[number]

  key = @numbering.keys[number]
  Place { slot: u32(key >> 32), index: u32.wrap(key) }
}

pub inline fn Places.find(self, place: Place) -> Int? {
  claim result == @list.find(place)

  @numbering.find(key_of(place))
}

pub inline fn Places.add(edit self, place: Place) {
  claim @list == if (old @list).has(place) { old @list } else { old @list + [place] }

  @list = proof_only(if @list.has(place) { @list } else { @list + [place] })
  @numbering.add(key_of(place))
}

inline fn key_of(place: Place) -> u64 {
  claim result == Int(place.slot) * (1 << 32) + place.index

  (u64(place.slot) << 32) | place.index
}
