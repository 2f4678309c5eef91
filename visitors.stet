// Lists the borders into each region that have links. A region's other lists of incoming borders
// have one for each child too, so finding its visits there could take a step for every child.

import ./crossings { BorderId }
import ./rings { Ring, Rings }

pub type Visitors { rings: Rings<u32> = Rings.new(), by_host: List<Ring> = [] }

pub fn Visitors.new() -> Visitors { Visitors {} }

// Regions and borders are each numbered from 0.
pub fn Visitors.add_region(edit self) { @by_host.push(Ring {}) }

pub fn Visitors.add_border(edit self) { @rings.add_item() }

internal inline fn Visitors.add(edit self, border: BorderId, host: u32) {
  @rings.push(edit @by_host[host], border, proof_only(host))
}

internal inline fn Visitors.remove(edit self, border: BorderId, host: u32) {
  @rings.remove(edit @by_host[host], border, proof_only(host))
}

pub fn Visitors.borders_into(self, host: u32) -> List<BorderId> {
  var borders = List<BorderId>(), upcoming = @by_host[host].first
  while upcoming is some(border) {
    borders.push(border)
    upcoming = @rings.after(@by_host[host], border)
  }

  borders
}
