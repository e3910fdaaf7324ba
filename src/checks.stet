// Checks a mirror's copies against the keeper's own files, by checksums and sample lookups.
import error
import tasks
import ./mirror_api { Answer, CopyBytes, HeldCopy, MirrorApi, Visit }
import ./result_file { Catalog, FileId }

const samples_per_copy = 3
const lookups_at_once = 8

pub type Health =
  | sound
  | damaged       // Its checksum or one of its answers was wrong.
  | failing       // The mirror is up, but a lookup in this copy got no answer.
  | unrecognized  // The keeper has no such file to compare it with.

pub data CheckedCopy { id: FileId, bytes: CopyBytes, is_open: Bool, health: Health }

// Fails if the mirror stops answering, or restarts along the way. So that damage isn't forgotten
// then, it's also passed to `on_damage` as soon as it's found.
pub fn check_copies(
  api: MirrorApi,
  visit: Visit,
  files: Catalog,
  on_damage: concurrent fn(FileId),
) -> List<CheckedCopy> {
  // A copy is reported as sound only if its own check, under this visit's boot id, said so.
  claim before check_copy(_, boot, held, _) { boot == visit.boot and visit.copies.has(held) }
  claim if succeeds {
    every found in result {
      found.health is not :sound or any check_copy(_, _, held, _) returned health {
        health is :sound and held.id() == found.id and held.is_open == found.is_open
      }
    }
  }

  tasks.map(visit.copies, max_tasks: lookups_at_once, held => {
    health = check_copy(api, visit.boot, held, files)
    if health is :damaged { on_damage(held.id()) }
    CheckedCopy { id: held.id(), bytes: held.bytes, is_open: held.is_open, health }
  })
}

fn check_copy(api: MirrorApi, boot: Str, held: HeldCopy, files: Catalog) -> Health {
  // A sound copy has the file's checksum, and answered three lookups under this boot id.
  claim if succeeds and result is :sound {
    files.get(held.id()) is some(file)
      and held.sha256.lower_ascii() == file.sha256
      and MirrorApi.look_up.calls.size >= 3
  }

  claim if succeeds and result is :sound {
    every MirrorApi.look_up returned reply {
      reply is some(answer) and answer.boot == boot and answer.edition == Int(held.edition)
    }
  }

  file = files.get(held.id()) else return :unrecognized
  if held.sha256.lower_ascii() != file.sha256 { return :damaged }

  for _ in 0..samples_per_copy {
    row = file.row(Random.below(file.row_count()))
    answer = api.look_up(boot, held, row.candidate) else return :failing
    if answer.boot != boot { fail error.other("it restarted during the check") }
    if answer.edition != Int(held.edition) or answer.row != row.line { return :damaged }
  }

  :sound
}
