// The routing table. It's the keeper's output, and also its record of each province's edition.
import json { Json }
import ./mirror_state { Mirror }
import ./result_file { FileId }

// `boot` lets the table's reader turn down an answer from a mirror that has restarted since.
pub data Entry { name: Text, url: Text, boot: Text }

// The edition is 0 until the province opens.
pub data Route { edition: Size, mirrors: List<Entry> }

pub type Table { pub readonly provinces: Map<Text, Route> }
  // An edition number never goes down.
  claim every method {
    every province: Text { @edition(province) >= (old self).edition(province) }
  }

pub Table is Json { is_saved = true }

pub fn Table.new() -> Table { Table { provinces: Map() } }

pub fn Table.edition(self, province: Str) -> Size { @provinces.get(province)?.edition else 0 }

pub fn Table.lists(self, province: Str, mirror_name: Str) -> Bool {
  @provinces.get(province) is some(route) and route.mirrors.any(entry => entry.name == mirror_name)
}

pub spec fn Table.mirror_count(self, province: Str) -> Int {
  if @provinces.get(province) is some(route) { route.mirrors.size } else { 0 }
}

// Every listed mirror had its province's edition open and sound at its latest check, and isn't
// known to have restarted since.
pub spec fn Table.is_backed_by(self, mirrors: [Mirror]) -> Bool {
  every province, route in @provinces {
    every entry in route.mirrors {
      any mirror in mirrors { backs(mirror, entry, province, route.edition) }
    }
  }
}

spec fn backs(mirror: Mirror, entry: Entry, province: Str, edition: Int) -> Bool {
  mirror.name == entry.name
    and mirror.url == entry.url
    and mirror.checked_boot == entry.boot
    and not mirror.withdrawn.has(province)
    and any held in mirror.copies {
      not mirror.newly_damaged.has(held.id)
        and held.id.province == province
        and held.id.edition == edition
        and held.is_open
        and held.health is :sound
    }
}

pub fn Table.unlist_all(edit self) {
  claim every _, route in @provinces { route.mirrors.is_empty() }
  claim every province: Text { @edition(province) == (old self).edition(province) }

  for _, edit route in @provinces { route.mirrors.clear() }
}

// Lists the mirrors that are fit to serve this edition, in place of those that were listed.
pub fn Table.relist(edit self, province: Str, edition: Size, mirrors: [Mirror]) {
  proved require edition >= @edition(province)
  claim @provinces.get(province) is some(route) and route.edition == edition
  claim if (old self).is_backed_by(mirrors) { @is_backed_by(mirrors) }

  claim every other: Text {
    other == province or identical(@provinces.get(other), (old @provinces).get(other))
  }

  // No fit mirror is left out, or listed twice.
  claim @mirror_count(province) == mirrors.count(one => one.serves(FileId { province, edition }))
  claim every mirror in mirrors {
    if mirror.serves(FileId { province, edition }) { @lists(province, mirror.name) }
  }

  @provinces[province] = Route { edition, mirrors: entries(FileId { province, edition }, mirrors) }
}

fn entries(id: FileId, mirrors: [Mirror]) -> List<Entry> {
  mirrors.filter_map(mirror => {
    boot = try mirror.checked_boot
    if mirror.serves(id) { Entry { name: mirror.name, url: mirror.url, boot } } else { none }
  })
}
