// Lists the borders into each region that have links. A region's other lists of incoming borders
// have one for each child too, so finding its visits there could take a step for every child.

import ./crossings { BorderId }
import ./rings { Ring, Rings }

pub type LinkedBorders { rings: Rings<u32> = Rings.new(), by_target: List<Ring> = [] }
  claim every target: u32 { @rings.first_of(target) == @by_target.get(target)?.first }

pub fn LinkedBorders.new() -> LinkedBorders {
  claim every border: BorderId { result.target_of(border) is none }

  LinkedBorders {}
}

// Regions and borders are each numbered from 0.
pub fn LinkedBorders.add_region(edit self) {
  claim every border: BorderId { @target_of(border) == (old self).target_of(border) }

  @by_target.push(Ring {})
}

pub fn LinkedBorders.add_border(edit self) {
  claim every border: BorderId { @target_of(border) == (old self).target_of(border) }

  @rings.add_item()
}

internal inline fn LinkedBorders.add(edit self, border: BorderId, target: u32) {
  proved require @target_of(border) is none
  claim @has_set(old self, border, target)

  @rings.push(edit @by_target[target], border, proof_only(target))
}

internal inline fn LinkedBorders.remove(edit self, border: BorderId, target: u32) {
  proved require @target_of(border) == target
  claim @has_set(old self, border, none)

  @rings.remove(edit @by_target[target], border, proof_only(target))
}

pub fn LinkedBorders.borders_into(self, target: u32) -> List<BorderId> {
  claim every border: BorderId { result.has(border) == (@target_of(border) == target) }

  var borders = List<BorderId>(), upcoming = @by_target[target].first
  while upcoming is some(border) {
    invariant @rings.is_at(upcoming, target, borders.size)
    invariant every other: BorderId {
      borders.has(other) == (@target_of(other) == target and @rings.position(other) < borders.size)
    }

    borders.push(border)
    upcoming = @rings.after(@by_target[target], border)
  }

  borders
}

// Claims are written in these terms, which are never compiled.

// Returns none if the border isn't listed.
pub spec fn LinkedBorders.target_of(self, border: BorderId) -> u32? { @rings.owner_of(border) }

pub spec fn LinkedBorders.has_set(
  self,
  before: LinkedBorders,
  border: BorderId,
  target: u32?,
) -> Bool {
  every other: BorderId {
    @target_of(other) == if other == border { target } else { before.target_of(other) }
  }
}
