import system { FakeDisk, FakeLog }
import ./routing { Table }
import ./samples { hue, small_event }

with Fs, Disk, FileInfo, FileControl = FakeDisk.new(), Log = FakeLog.new()

const results = "candidate,maths\n7,9.25\ntotal,1"

fn drop_in(name: Str, text: Str) {
  io.make_folders("results")
  io.save("results/{name}", text)
}

// Collects as a keeper would that holds all that has been saved.
fn Inbox.new_ids(edit self) -> List<FileId> {
  (event, state) = (small_event(100), StateFolder.create("state"))
  @collect(event, state, state.load_files(event.provinces, Table())).keys()
}

test "a file is accepted once, when it's complete" {
  var box = Inbox("results")
  drop_in("hue.1.csv", results.trim_suffix("total,1"))
  expect box.new_ids().is_empty()

  drop_in("hue.1.csv", results)
  expect box.new_ids() == [hue(1)] and box.new_ids().is_empty()

  var restarted = Inbox("results")
  expect restarted.new_ids().is_empty()
  expect Log.lines.count(line => line.contains("refused")) == 1
}

table Unfit      | file_name: Str | score: Str                    | reason: Str {
  same_edition   | "hue.2.csv"    | "1.25"                        | "higher edition"
  lower_edition  | "hue.1.csv"    | "1.25"                        | "higher edition"
  no_edition     | "hue.csv"      | "1.25"                        | "PROVINCE.EDITION.csv"
  other_province | "paris.1.csv"  | "1.25"                        | "isn't in fleet.json"
  too_large      | "hue.3.csv"    | "1.2500000000000000000000000" | "large enough"
}

test "an unfit file is refused, and the saved edition stays as it was" {
  unfit = each(Unfit.all)
  var box = Inbox("results")
  drop_in("hue.2.csv", results)
  expect box.new_ids() == [hue(2)]

  drop_in(unfit.file_name, results.replace("9.25", unfit.score))
  expect box.new_ids().is_empty() and Log.lines.any(line => line.contains(unfit.reason))
  expect io.list_names("state/editions") == ["hue.2.csv", "hue.2.csv.sha256"]
  expect io.read_text("state/editions/hue.2.csv") == results
}

fn most_bytes_read() -> Int {
  Fs.read.calls.map(call => if call.result is :ok(bytes) { bytes.size } else { 0 }).max() else 0
}

test "a stray export in the folder isn't read" {
  var box = Inbox("results")
  drop_in("dump.csv", results.repeat(1000))
  expect box.new_ids().is_empty() and most_bytes_read() == 0
}

test "whatever a file is called, no more is read than a mirror could take" {
  (event, state) = (small_event(100), StateFolder.create("state"))
  var box = Inbox("results")
  drop_in("hue.2.csv", results)
  held = box.collect(event, state, Map())
  expect held.has(hue(2))

  drop_in(each(Unfit.all).file_name, results.repeat(each(2, 1000)))
  expect box.collect(event, state, held).is_empty() and most_bytes_read() <= 50
}
