// Lists the borders into each region that have links. A region's other lists of incoming borders
// have one for each child too, so finding its visits there could take a step for every child.

import ./crossings { BorderId }
import ./rings { Ring, Rings }

pub type Visitors { rings: Rings<u32> = Rings.new(), by_host: List<Ring> = [] }
  claim every host: u32 { @rings.first_of(host) == @by_host.get(host)?.first }

pub fn Visitors.new() -> Visitors {
  claim every border: BorderId { result.host_of(border) is none }

  Visitors {}
}

// Regions and borders are each numbered from 0.
pub fn Visitors.add_region(edit self) {
  claim every border: BorderId { @host_of(border) == (old self).host_of(border) }

  @by_host.push(Ring {})
}

pub fn Visitors.add_border(edit self) {
  claim every border: BorderId { @host_of(border) == (old self).host_of(border) }

  @rings.add_item()
}

internal inline fn Visitors.add(edit self, border: BorderId, host: u32) {
  proved require @host_of(border) is none
  claim @has_set(old self, border, host)

  @rings.push(edit @by_host[host], border, proof_only(host))
}

internal inline fn Visitors.remove(edit self, border: BorderId, host: u32) {
  proved require @host_of(border) == host
  claim @has_set(old self, border, none)

  @rings.remove(edit @by_host[host], border, proof_only(host))
}

pub fn Visitors.borders_into(self, host: u32) -> List<BorderId> {
  claim every border: BorderId { result.has(border) == (@host_of(border) == host) }

  var borders = List<BorderId>(), upcoming = @by_host[host].first
  while upcoming is some(border) {
    invariant @rings.is_at(upcoming, host, borders.size)
    invariant every other: BorderId {
      borders.has(other) == (@host_of(other) == host and @rings.position(other) < borders.size)
    }

    borders.push(border)
    upcoming = @rings.after(@by_host[host], border)
  }

  borders
}

// Claims are written in these terms, which are never compiled.

// Returns none if the border isn't listed.
pub spec fn Visitors.host_of(self, border: BorderId) -> u32? { @rings.owner_of(border) }

pub spec fn Visitors.has_set(self, before: Visitors, border: BorderId, host: u32?) -> Bool {
  every other: BorderId {
    @host_of(other) == if other == border { host } else { before.host_of(other) }
  }
}
