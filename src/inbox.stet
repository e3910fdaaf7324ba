// Takes in the result files and corrections that the operator puts in a folder.
import cores
import error
import io
import tasks
import ./config { Config }
import ./news { News }
import ./result_file { Catalog, FileId, ResultFile }
import ./state_folder { StateFolder }

pub type Inbox {
  folder: Path,
  // The files that have been accepted or refused. They aren't read again unless they change.
  settled: Map<Text, io.Stat> = Map(),
  log: News = News(),
}

pub fn Inbox.new(folder: Path) -> Inbox { Inbox { folder } }

type Verdict = accepted(FileId, Frozen<ResultFile>) | known | refused(LogLine)

// Returns the editions that aren't in `held` yet, once they're safely saved.
pub fn Inbox.collect(edit self, event: Config, state: StateFolder, held: Catalog) -> Catalog {
  var accepted: Catalog = Map()
  names = io.list_names(@folder) catch e {
    if not tasks.is_canceled() { @log.report("results", "can't be listed: {e}") }
    return accepted
  }

  @log.report("results", "being watched")
  for name in names {
    if name.starts_with(".") or not name.ends_with(".csv") { continue }
    verdict = @judge_if_changed(name, event, state, held) catch e {
      if tasks.is_canceled() { break }
      @log.report(name, "will be tried again: {e}")
      continue
    }

    match verdict {
      :accepted(id, file) => {
        @log.report(name, "accepted, with {file.row_count()} candidates")
        accepted[id] = file
      }
      :refused(reason) => @log.report(name, "refused: {reason}")
      :known => {}
    }
  }

  accepted
}

fn Inbox.judge_if_changed(
  edit self,
  name: Str,
  event: Config,
  state: StateFolder,
  held: Catalog,
) -> Verdict {
  path: Path = "{@folder}/{name}"
  stat = io.stat(path) else return :known
  if @settled.get(name) == stat { return :known }
  if stat.kind is not :file { return :refused("it isn't a plain file") }

  verdict = judge(name, path, stat.size, event, state, held)
  if verdict is :accepted(id, file) { state.save_file(id, file.value) }
  @settled[name] = stat
  verdict
}

fn judge(
  name: Str,
  path: Path,
  size: Size,
  event: Config,
  state: StateFolder,
  held: Catalog,
) -> Verdict {
  id = FileId.from_file_name(name)
    else return :refused("its name isn't PROVINCE.EDITION.csv, with an edition from 1 to 2^56")
  province = event.provinces.first_where(one => one.name == id.province)
    else return :refused("its province isn't in fleet.json")

  if not event.has_space_for(province, size) {
    return :refused("too few mirrors are large enough for it")
  }

  // Only now is it known to be worth the memory.
  bytes = io.read(path, size) catch io.Error { reason: :too_large, .. } {
    fail error.other("it's still growing")
  }

  if held.any((other, _) => other.province == id.province and other.edition >= id.edition) {
    if state.has_file(id, bytes) { return :known }
    return :refused("a correction needs a higher edition number")
  }

  // Parsing a large file here would hold up the checks.
  parsed = cores.compute(() => Frozen.of(ResultFile.parse(bytes))) catch flaw {
    return :refused("{flaw}")
  }

  :accepted(id, parsed else fail error.other("the keeper is stopping"))
}
