// The routing table. It's the keeper's output, and also its record of each province's edition.
import json { Json }
import ./mirror_state { Mirror }
import ./result_file { FileId }

// `boot` lets the table's reader turn down an answer from a mirror that has restarted since.
pub data Entry { name: Text, url: Text, boot: Text }

// The edition is 0 until the province opens.
pub data Route { edition: Size, mirrors: List<Entry> }

pub type Table { pub readonly provinces: Map<Text, Route> }
  // An edition number never goes down.
  claim every method {
    every province: Text { @edition(province) >= (old self).edition(province) }
  }

pub Table is Json { is_saved = true }

pub fn Table.new() -> Table { Table { provinces: Map() } }

pub fn Table.edition(self, province: Str) -> Size { @provinces.get(province)?.edition else 0 }

pub fn Table.lists(self, province: Str, mirror_name: Str) -> Bool {
  @provinces.get(province) is some(route) and route.mirrors.any(entry => entry.name == mirror_name)
}

// Lists the mirrors that are fit to serve this edition, in place of those that were listed.
pub fn Table.relist(edit self, province: Str, edition: Size, mirrors: [Mirror]) {
  proved require edition >= @edition(province)
  claim @provinces.get(province) is some(route) and route.edition == edition

  // Every listed mirror had this very edition open and sound at its latest check, and isn't known
  // to have restarted since.
  claim every entry in @provinces[province].mirrors {
    any mirror in mirrors {
      mirror.name == entry.name
        and mirror.url == entry.url
        and mirror.checked_boot == entry.boot
        and any held in mirror.copies {
          held.id == FileId { province, edition } and held.is_open and held.health is :sound
        }
    }
  }

  @provinces[province] = Route { edition, mirrors: entries(FileId { province, edition }, mirrors) }
}

fn entries(id: FileId, mirrors: [Mirror]) -> List<Entry> {
  mirrors.filter_map(mirror => {
    boot = try mirror.checked_boot
    if mirror.serves(id) { Entry { name: mirror.name, url: mirror.url, boot } } else { none }
  })
}
