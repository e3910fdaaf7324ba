// What the keeper saves: the routing table, and its own copy of each edition that it has accepted.
// Mirrors are loaded from those copies, so an edition's contents can't change under its number.
import error
import io
import json
import ./config { Province }
import ./result_file { Catalog, FileId, ResultFile }
import ./routing { Table }

pub type StateFolder { top: Path }

pub fn StateFolder.create(top: Path) -> StateFolder {
  io.make_folders("{top}/editions")
  StateFolder { top }
}

pub fn StateFolder.lock_path(self) -> Path { "{@top}/lock" }

fn StateFolder.edition_path(self, id: FileId) -> Path { "{@top}/editions/{id.file_name()}" }

fn StateFolder.checksum_path(self, id: FileId) -> Path { "{@top}/editions/{id.file_name()}.sha256" }

pub fn StateFolder.load_table(self) -> Table {
  saved = io.read("{@top}/routing.json") catch io.Error { reason: :missing, .. } { return Table() }
  json.decode_saved<Table>(saved) catch e { fail error.other("routing.json is damaged: {e}") }
}

pub fn StateFolder.save_table(self, routes: Table) {
  io.save("{@top}/routing.json", json.pretty(json.encode(routes)) + "\n")
}

// Loads the editions that are listed, or may be yet.
pub fn StateFolder.load_files(self, provinces: [Province], routes: Table) -> Catalog {
  // A run that was killed may have left one that a power cut could still take from under the table.
  io.sync("{@top}/editions")

  var catalog: Catalog = Map()
  saved = io.list_names("{@top}/editions").filter_map(name => FileId.from_file_name(name))
  for province in provinces {
    listed = FileId { province: province.name, edition: routes.edition(province.name) }
    if listed.edition > 0 { catalog[listed] = @load_file(listed) }
    for id in saved {
      if id.province == province.name and id.edition > listed.edition {
        catalog[id] = @load_file(id)
      }
    }
  }

  catalog
}

fn StateFolder.load_file(self, id: FileId) -> Frozen<ResultFile> {
  bytes = io.read(@edition_path(id))
  file = ResultFile.parse(bytes) catch e { fail error.other("the saved {id} is damaged: {e}") }

  // Earlier releases saved no checksums.
  checksum = io.read(@checksum_path(id)) catch io.Error { reason: :missing, .. } {
    return Frozen.of(file)
  }

  if checksum != file.sha256.bytes {
    fail error.other("the saved {id} is damaged: its checksum is wrong")
  }

  Frozen.of(file)
}

// A save that seemed to fail may have left other contents, and a crash mustn't pair those with this
// checksum.
pub fn StateFolder.save_file(self, id: FileId, file: ResultFile) {
  io.remove(@edition_path(id))
  io.save(@checksum_path(id), file.sha256)
  io.save_private(@edition_path(id), file.content)
}

pub fn StateFolder.has_file(self, id: FileId, bytes: [u8]) -> Bool {
  saved = io.read(@edition_path(id)) catch io.Error { reason: :missing, .. } { return false }
  saved == bytes
}
